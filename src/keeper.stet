// The background process that keeps one file's consoles alive between commands. It serves one
// command at a time, and never reads or writes the notes itself.
import error
import file_details
import io
import json { Json }
import net
import sockets { SignalQueue }
import tasks
import unix { Metadata }
import ./home { Home }
import ./keepers
import ./living { Living }
import ./memory { Consoles }
import ./notes
import ./protocol { Listing, Message, Request, Response }
import ./session { Session }
import ./terminal { Limits }

type Keeper { session: Session, living: Living, lock: io.Lock? }

// A cancel would spoil the connection, and an interrupted run still has results to send.
fn tell<T: Json>(client: net.Conn, message: T) {
  // If the command has gone, the run is being canceled for that already.
  tasks.uncanceled(forever, () => protocol.send(client, message) catch _ {})
}

// Cancels `work` if the command closes its side of the connection.
fn until_hung_up<R: Any>(client: net.Conn, work: fn() -> R) -> R {
  tasks.cancel_when(work, () => {
    _ = client.next() catch _ { none }
  })
}

fn Keeper.run(edit self, client: net.Conn, text: Str, limits: Limits) {
  parsed = notes.parse(text) catch e { fail error.other("line {e.line}: {e.reason}") }
  @living.limits = limits
  outcomes = until_hung_up(client, () => with Consoles = edit @living {
    @session.run(parsed, progress => tell(client, Message.progress(progress)))
  })

  tell(client, Message.finished(outcomes))

  // The command hangs up once it has saved. So the next one waits for that, even if a logout has
  // removed the lock by which they take turns.
  _ = @living.tend_during(none, () => Net.wait_for_any([client.id()], []))
}

fn Keeper.ask(edit self, client: net.Conn, console: Str, question: Str, limits: Limits) {
  claim never uses files except [files.read]
  claim never uses Session.run
  claim never uses terminal.Terminal.start

  // The session gets the question as it came, once.
  claim Session.ask.calls.size <= 1
  claim before Session.ask(_, name, text) { name == console and text == question }

  @living.limits = limits
  answer =
    until_hung_up(client, () => with Consoles = edit @living { @session.ask(console, question) })

  tell(client, if answer is some(given) { Response.answered(given) } else { Response.not_running })
}

fn Keeper.list(edit self, client: net.Conn) {
  with Consoles = edit @living { @session.check_alive() }
  for name, known in @session.memories {
    told = known.told.map(exchange => copy exchange.input)
    protocol.send(client, Listing { name, is_trusted: known.state is :trusted, told })
  }
}

fn Keeper.serve(edit self, client: net.Conn) {
  var lines = protocol.reader()
  match protocol.receive<Request>(client, edit lines) else return {
    :run(text, limits) => @run(client, text, limits)
    :ask(console, question, limits) => @ask(client, console, question, limits)
    :list => @list(client)
  }
}

// An editor may take the notes away for an instant as it saves, so this looks twice.
fn is_gone(home: Home) -> Bool {
  path: Path = "{home.notes_folder}/{home.notes_name}"
  not io.exists(path) and tasks.sleep(1s) is :woke and not io.exists(path)
}

// `file` is the socket as it was made.
type Socket { listener: net.Conn, file: Metadata? }

fn Socket.open(home: Home) -> Socket {
  listener = net.listen_at(home.socket())
  Socket { listener, file: file_details.metadata(home.socket(), false) }
}

fn lock(home: Home, wait: Duration) -> io.Lock { io.lock("{home.folder}/keeper.lock", wait) }

// Makes the socket again if it has gone. It's only done when a command calls, since a keeper
// mustn't make the runtime folder while its user is logged out.
fn Keeper.come_back(edit self, place: Home, edit socket: Socket) {
  if file_details.metadata(place.socket(), false) is some(found)
      and socket.file?.is_same_file(found) == true {
    return
  }

  _ = home.make_folder(place.key)
  @lock = none
  @lock = lock(place, 0s)
  socket = Socket.open(place)
}

fn Keeper.listen(edit self, home: Home, calls: SignalQueue) {
  var socket = Socket.open(home)
  while not tasks.is_canceled() {
    (accepted, call) = @living.tend_during(
      none,
      () => tasks.race(
        () => tasks.limit_waits(1m, () => Net.accept(socket.listener)),
        () => calls.next(),
      ),
    )

    match accepted {
      :ok(client) => @serve(client) catch e { Log.line("a request failed: {e}") }
      :timed_out => if @session.memories.is_empty() or is_gone(home) { return }
      :canceled => {}
      :closed | :malformed => fail error.other("the socket broke")
    }

    // If this fails, the consoles are kept, and the command calls again.
    if call is not none {
      @come_back(home, edit socket) catch e { Log.line("there's no socket: {e}") }
    }
  }
}

// Runs until it's sent a signal to stop, or has nothing left to keep.
pub fn keep(home: Home) {
  // The last keeper may still be stopping its consoles.
  held = lock(home, 1m)
  var keeper = Keeper { session: Session.new(), living: Living.new(home.folder), lock: held }
  _ = sockets.until_signal([:term, :int, :hup], 30s, () => {
    sockets.receive_signals([keepers.call_back], calls => keeper.listen(home, calls))
    tasks.uncanceled(forever, () => keeper.living.stop_all())
  })
}
