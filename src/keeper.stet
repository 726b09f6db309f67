// The background process that keeps one file's consoles alive between commands. It serves one
// command at a time, and never reads or writes the notes itself.
import error
import io
import net
import sockets
import tasks
import ./home { Home }
import ./living { Living }
import ./memory { Consoles }
import ./notes
import ./protocol { Listing, Message, Request }
import ./session { Session }
import ./terminal { Limits }

type Keeper { session: Session, living: Living }

// A cancel would spoil the connection, and an interrupted run still has results to send.
fn tell(client: net.Conn, message: Message) {
  // If the command has gone, the run is being canceled for that already.
  tasks.uncanceled(forever, () => protocol.send(client, message) catch _ {})
}

fn Keeper.run(edit self, client: net.Conn, text: Str, limits: Limits) {
  parsed = notes.parse(text) catch e { fail error.other("line {e.line}: {e.reason}") }
  @living.limits = limits
  outcomes = tasks.cancel_when(
    () => with Consoles = edit @living {
      @session.run(parsed, progress => tell(client, :progress(progress)))
    },
    () => {
      _ = client.next() catch _ { none }
    },
  )

  tell(client, :finished(outcomes))
}

fn Keeper.list(edit self, client: net.Conn) {
  with Consoles = edit @living { @session.check_alive() }
  for name, known in @session.memories {
    told = known.told.map(exchange => copy exchange.input)
    protocol.send(client, Listing { name, is_trusted: known.is_trusted, told })
  }
}

fn Keeper.serve(edit self, client: net.Conn) {
  var lines = protocol.reader()
  match protocol.receive<Request>(client, edit lines) else return {
    :run(text, limits) => @run(client, text, limits)
    :list => @list(client)
  }
}

// An editor may take the notes away for an instant as it saves, so this looks twice.
fn is_gone(home: Home) -> Bool {
  path: Path = "{home.notes_folder}/{home.notes_name}"
  not io.exists(path) and tasks.sleep(1s) is :woke and not io.exists(path)
}

fn Keeper.listen(edit self, home: Home) {
  listener = net.listen_at(home.socket())
  while not tasks.is_canceled() {
    match @living.tend_during(none, () => tasks.limit_waits(1m, () => Net.accept(listener))) {
      :ok(client) => @serve(client) catch e { Log.line("a request failed: {e}") }
      :timed_out => if @session.memories.is_empty() or is_gone(home) { return }
      :canceled => {}
      :closed | :malformed => fail error.other("the socket broke")
    }
  }
}

// Runs until it's sent a signal, or has nothing left to keep.
pub fn keep(home: Home) {
  // The last keeper may still be stopping its consoles.
  _lock = io.lock("{home.folder}/keeper.lock", 1m)
  var keeper = Keeper { session: Session.new(), living: Living.new(home.folder) }
  _ = sockets.until_signal([:term, :int, :hup], 30s, () => {
    keeper.listen(home)
    tasks.uncanceled(forever, () => keeper.living.stop_all())
  })
}
