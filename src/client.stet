// A command's side of the keeper: starts it, has it run the notes or ask a console, and stops it.
import error
import exec { any_argument }
import net
import sockets { Sockets }
import streams { LineReader }
import tasks
import ./home { Home }
import ./keepers { Running }
import ./protocol { Listing, Message, Request, Response }
import ./results { Outcome }
import ./session { Progress }
import ./terminal { Limits }

// The longest wait between two calls to a keeper that has lost its socket.
const longest_pause = 1s

// Returns none if no keeper is listening.
fn connect(home: Home) -> net.Conn? {
  match Net.connect(net.socket_at(home.socket()), 0) {
    :ok(connection) => connection
    :refused(_) => none
    else => fail error.other("can't connect to {home.socket()}")
  }
}

// Returns none if there's no keeper. One that has lost its socket is called back, and comes once it
// has finished any run that it's in.
pub fn reach(home: Home, on_wait: fn()) -> net.Conn? {
  if connect(home) is some(connection) { return connection }
  found = keepers.of(home)
  var pause = 2ms
  while found.any(keeper => keeper.call()) {
    if tasks.sleep(pause) is not :woke { fail error.other("interrupted") }
    if (connect(home) catch _ { none }) is some(connection) { return connection }
    if pause < longest_pause <= pause * 2 { on_wait() }
    pause = min(pause * 2, longest_pause)
  }

  none
}

pub fn start_keeper(home: Home) -> net.Conn {
  // Its consoles run in the notes' folder. Being there also keeps that inode from being reused.
  options = exec.Start {
    group: :new_session,
    folder: home.notes_folder,
    error: :file(home.log(), :append),
  }

  // The last argument is only there for `keepers` to know it by.
  id = keepers.id_for(home)
  command: Command = "/proc/self/exe keep -- {any_argument(home.notes_name)} {any_argument(id)}"
  if exec.start_detached(command, options) is :started(keeper) {
    while not Exec.has_ended(keeper) and tasks.sleep(5ms) is :woke {
      // While it replaces the last keeper's socket, a connection may be denied and not refused.
      if (connect(home) catch _ { none }) is some(connection) { return connection }
    }
  }

  fail error.other("the keeper of the consoles didn't start: see {home.log()}")
}

fn follow(keeper: net.Conn, edit lines: LineReader, show: fn(Progress)) -> List<Outcome> {
  loop {
    message = protocol.receive<Message>(keeper, edit lines)
      else fail error.other("the keeper of the consoles ended during the run")
    match message {
      :progress(progress) => show(progress)
      :finished(outcomes) => return outcomes
    }
  }
}

// If the task is canceled, this interrupts the keeper's work, and listens again for how that ended.
fn hear_out<R, E>(keeper: net.Conn, listen: fn() -> R fails E) -> R {
  listen() catch e {
    if not tasks.is_canceled() { fail e }
    Net.shutdown(keeper)
    tasks.uncanceled(forever, listen)
  }
}

// If the task is canceled, this interrupts the run, and still returns its outcomes.
pub fn run(keeper: net.Conn, notes: Str, limits: Limits, show: fn(Progress)) -> List<Outcome> {
  protocol.send(keeper, Request.run(notes, limits))
  var lines = protocol.reader()
  hear_out(keeper, () => follow(keeper, edit lines, show))
}

pub fn ask(keeper: net.Conn, console: Str, question: Str, limits: Limits) -> Response {
  protocol.send(keeper, Request.ask(console, question, limits))
  var lines = protocol.reader()

  // A keeper from before `ask` just hangs up.
  hear_out(keeper, () => protocol.receive<Response>(keeper, edit lines)) else fail error.other(
    "the keeper of the consoles has ended, or is from an older livenotes and has to be stopped"
  )
}

// Returns what each console has been told.
pub fn list(keeper: net.Conn) -> List<Listing> {
  protocol.send(keeper, Request.list)
  var lines = protocol.reader(), listings = List<Listing>()
  while protocol.receive<Listing>(keeper, edit lines) is some(listing) { listings.push(listing) }
  listings
}

// Ends the keeper and its consoles, even during a run. Returns false if there was none.
pub fn stop(home: Home) -> Bool {
  var found = keepers.lost(home) + keepers.of(home)

  // The kernel says who is listening, though the keeper may be too busy to accept. That finds one
  // from an older version too.
  if connect(home) is some(connection) {
    :known(peer) = Sockets.peer_credentials(connection) else fail not_stopped()
    found.push(Running.of(peer.process) else fail not_stopped())
  }

  if found.count(keeper => not keeper.stop()) > 0 { fail not_stopped() }
  not found.is_empty()
}

fn not_stopped() -> error.Error {
  error.other("the keeper of the consoles couldn't be stopped")
}
