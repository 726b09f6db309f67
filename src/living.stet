// The real consoles, each on its own pseudo-terminal.
import file_details
import io
import tasks
import unix { Process }
import ./definition { Definition }
import ./drivers
import ./memory { Consoles }
import ./terminal { Limits, Terminal }

pub type Living {
  terminals: Map<Text, Terminal> = Map(),
  readline_settings: Text,
  readline_file: io.File,  // It's kept open, so that its name in /proc outlasts a logout.
  pub limits: Limits = Limits { timeout: none, max_reply_bytes: 0 },  // Each run sets its own.
}

// With these, a console that uses readline takes a snippet's tabs and UTF-8 as plain text.
const readline_settings = """
  set disable-completion on
  set enable-bracketed-paste off
  set input-meta on
  set convert-meta off

  """

// Returns a name for a file that this process has open, which works even once the file is removed.
fn lasting_name(path: Path) -> Text? {
  real = io.real_path(path)
  open: Path = "/proc/{Process.pid()}/fd"
  numbers = io.list_names(open) catch _ { return none }
  number = try numbers.first_where(each => {
    (file_details.link_target("{open}/{each}") catch _ { [] }) == real.bytes
  })

  "{open.display()}/{number}"
}

// `folder` is a private one, which the consoles can read.
pub fn Living.new(folder: Path) -> Living {
  path: Path = "{folder}/inputrc"
  io.save(path, readline_settings, durable: false)
  readline_file = io.open(path)
  Living { readline_settings: lasting_name(path) else path.display(), readline_file }
}

pub fn Living.stop_all(self) {
  for _, terminal in @terminals { _ = terminal.stop() }
}

// Does `work`, which may talk to the console named `busy`, and keeps the others' jobs going.
pub fn Living.tend_during<R: Any, E>(self, busy: Str?, work: fn() -> R fails E) -> R {
  tasks.cancel_when(work, () => terminal.discard_output(@terminals, busy))
}

pub Living is Consoles {
  fn start(edit self, name: Str, console: Definition) -> Consoles.start {
    started = @tend_during(
      none,
      () => drivers.start(console, @readline_settings, @limits),
    ) catch trouble {
      return :failed(trouble)
    }

    @terminals[name] = started

    :started
  }

  fn enter(edit self, name: Str, input: Str, expects_errors: Bool) -> Consoles.enter {
    claim drivers.enter.calls.size == 1
    claim result is :answered(answer)
      and drivers.enter(input: input, expects_errors: expects_errors) returned answer

    terminal = @terminals.get(name) else panic("a console is started before it's told anything")
    answer = @tend_during(name, () => drivers.enter(terminal, input, expects_errors, @limits))
    if answer is :failed(_) { _ = @terminals.swap_remove(name) }
    :answered(answer)
  }

  fn is_alive(self, name: Str) -> Bool { @terminals.get(name)?.is_alive() else false }

  fn stop(edit self, name: Str) -> Consoles.stop {
    if @terminals.swap_remove(name) is some(terminal) { _ = terminal.stop() }
    :stopped
  }
}
