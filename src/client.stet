// A command's side of the keeper: starts it, asks it to run the notes, and stops it.
import error
import exec { any_argument }
import net
import sockets { Sockets }
import streams { LineReader }
import tasks
import unix { Machine, ProcessControl }
import ./home { Home }
import ./protocol { Listing, Message, Request }
import ./results { Outcome }
import ./session { Progress }
import ./terminal { Limits }

// Returns none if no keeper is listening.
fn connect(home: Home) -> net.Conn? {
  match Net.connect(net.socket_at(home.socket()), 0) {
    :ok(connection) => connection
    :refused(_) => none
    else => fail error.other("can't connect to {home.socket()}")
  }
}

fn start_keeper(home: Home) -> net.Conn {
  // Its consoles run in the notes' folder. Being there also keeps that inode from being reused.
  options = exec.Start {
    group: :new_session,
    folder: home.notes_folder,
    error: :file(home.log(), :append),
  }

  command: Command = "/proc/self/exe keep -- {any_argument(home.notes_name)}"
  if exec.start_detached(command, options) is :started(keeper) {
    while not Exec.has_ended(keeper) and tasks.sleep(5ms) is :woke {
      // While it replaces the last keeper's socket, a connection may be denied and not refused.
      if (connect(home) catch _ { none }) is some(connection) { return connection }
    }
  }

  fail error.other("the keeper of the consoles didn't start: see {home.log()}")
}

fn follow(keeper: net.Conn, edit lines: LineReader, show: fn(Progress)) -> List<Outcome> {
  loop {
    message = protocol.receive<Message>(keeper, edit lines)
      else fail error.other("the keeper of the consoles ended during the run")
    match message {
      :progress(progress) => show(progress)
      :finished(outcomes) => return outcomes
    }
  }
}

// If the task is canceled, this interrupts the run, and still returns its outcomes.
pub fn run(home: Home, notes: Str, limits: Limits, show: fn(Progress)) -> List<Outcome> {
  keeper = connect(home) else start_keeper(home)
  protocol.send(keeper, Request.run(notes, limits))
  var lines = protocol.reader()
  follow(keeper, edit lines, show) catch e {
    if not tasks.is_canceled() { fail e }
    Net.shutdown(keeper)
    tasks.uncanceled(forever, () => follow(keeper, edit lines, show))
  }
}

// Returns what each console has been told. It starts no keeper.
pub fn list(home: Home) -> List<Listing> {
  keeper = connect(home) else return []
  protocol.send(keeper, Request.list)
  var lines = protocol.reader(), listings = List<Listing>()
  while protocol.receive<Listing>(keeper, edit lines) is some(listing) { listings.push(listing) }
  listings
}

// Ends the keeper and its consoles, even during a run. Returns false if there was none.
pub fn stop(home: Home) -> Bool {
  // The kernel says who is listening, though the keeper may be too busy to accept.
  connection = connect(home) else return false
  if Sockets.peer_credentials(connection) is :known(peer)
      and peer.process > 1
      and Machine.process(peer.process) is :ok(keeper)
      and keeper.start_time is some(started)
      and ProcessControl.signal_exact(peer.process, started, :term) is :done | :failed(:missing)
      and ProcessControl.wait_for_exit(peer.process, started) is :exited {
    return true
  }

  fail error.other("the keeper of the consoles couldn't be stopped")
}
