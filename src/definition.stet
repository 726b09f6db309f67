// Says how to start a console, and how it shows that it's ready for more.
import ./bc
import ./python
import ./shell
import ./sqlite

// In every text here, {token} stands for a word that's made up each time the console starts.
pub data Definition {
  command: Text,
  signal: Signal,
  built_in: BuiltIn? = none,  // which one it is, if any. Only their errors are noticed.
  // The name by which it opens its terminal as a file, if it does. Its standard input is then a
  // pipe that never has anything in it.
  terminal_file: Text? = none,
}

pub type BuiltIn = python | sh | sqlite | bc

pub type Signal =
  | prompts(ready: Text, continuation: Text?)
  | probe(Text)  // For a console without prompts: a line that makes it print the token.
  // A built-in console whose prompts a Sieve can find. `origin` is its first stamp. That's given,
  // and not worked out from the command, so that a new way to show prompts leaves results current.
  // If it has a probe, that's what makes it show a prompt.
  | marked(origin: Text, probe: Text?)

// Returns the line to type after a snippet, if the console has no prompts of its own.
pub fn Signal.probe_line(self) -> Str? {
  match self {
    :probe(probe) | :marked(_, some(probe)) => probe
    :prompts(_, _) | :marked(_, none) => none
  }
}

pub const token_placeholder = `{token}`

// This isn't the built-in python, whose program is in python.stet. It's an ordinary prompt that's
// typed at a line at a time, from Python's `code` module, which has no line editor or history.
const python_at_a_prompt =
  `python3 -c "import sys; sys.ps1, sys.ps2 = '{token}>', '{token}+'; del sys; `
    + `__import__('code').InteractiveConsole(globals()).interact('')"`

const bc_command = "BC_LINE_LENGTH=0 bc -lq"
const sqlite_command = "sqlite3 -batch"

// Returns what `like` fills in for a console that has settings of its own. These can't be taken
// from `built_in`, whose command and prompts only work together: each of these still works when the
// notes replace the other. They're hashed into stamps, so any change makes saved results stale.
fn settings_like(name: Str) -> Definition? {
  prompts = Signal.prompts(`{token}>`, `{token}+`)
  match name {
    "python" => Definition { command: python_at_a_prompt, signal: prompts }
    "sh" => Definition { command: `ENV= PS1='{token}>' PS2='{token}+' sh -i +m`, signal: prompts }
    "bc" => Definition { command: bc_command, signal: :probe(bc.probe_printing(token_placeholder)) }
    "sqlite" => Definition { command: sqlite_command, signal: :probe(`.print {token}`) }
    else => none
  }
}

// bc reads its snippets as a file, so read(), which reads standard input, can't take their lines.
// Nor does it then take itself to be interactive, which would make it go on after SIGINT.
fn marked_bc() -> Definition {
  probe = bc.probe(token_placeholder)
  Definition {
    ..marked(:bc, "{bc_command} {bc.file}", "b3e0676ae2bb63af", probe),
    terminal_file: bc.file,
  }
}

fn marked(kind: BuiltIn, command: Str, origin: Str, probe: Text? = none) -> Definition {
  Definition { command, signal: :marked(origin, probe), built_in: kind }
}

pub fn built_in(name: Str) -> Definition? {
  match name {
    "python" => marked(:python, python.command(token_placeholder), "b3c88f96af913e58")
    "sh" => marked(:sh, shell.command(token_placeholder), "7d012ccbdd6b586b")
    "sqlite" => marked(:sqlite, sqlite_command, "e9cb65c07bf7d2d2", sqlite.probe(token_placeholder))
    "bc" => marked_bc()
    else => none
  }
}

pub data Invalid { reason: Text }

fn read_settings(body: Str) -> Map<Text, Text> {
  var settings = Map<Text, Text>()
  for line in body.lines() {
    if line.is_blank() { continue }
    (name, some(value)) = line.cut(':') else fail Invalid { reason: "expected SETTING: VALUE" }
    key = name.trim()
    if key is not "like" | "command" | "prompt" | "continuation" | "probe" {
      fail Invalid { reason: "there's no setting called {key}" }
    }

    if settings.has(key) { fail Invalid { reason: "{key} is set twice" } }
    if value.is_blank() { fail Invalid { reason: "{key} is empty" } }
    settings[key] = value.trim()
  }

  settings
}

// Returns none if the settings say nothing about it.
fn read_signal(settings: Map<Text, Text>) -> Signal? {
  match (settings.get("prompt"), settings.get("continuation"), settings.get("probe")) {
    (none, none, none) => none
    (some(ready), continuation, none) => {
      if continuation == ready { fail Invalid { reason: "the two prompts have to differ" } }
      :prompts(ready, continuation)
    }
    (none, none, some(probe)) => {
      if not probe.contains(token_placeholder) {
        fail Invalid { reason: "the probe has to print {token_placeholder}" }
      }

      :probe(probe)
    }
    (none, some(_), none) => fail Invalid { reason: "a continuation needs a prompt" }
    else => fail Invalid { reason: "a console has prompts or a probe, and not both" }
  }
}

// Reads the body of a `define` block.
pub fn parse(body: Str) -> Definition {
  settings = read_settings(body)
  signal = read_signal(settings)
  if settings.get("like") is some(name) {
    found = if settings.size == 1 { built_in(name) } else { settings_like(name) }
    base = found else fail Invalid { reason: "{name} isn't a built-in console" }
    return Definition {
      ..base,
      command: settings.get("command") else base.command,
      signal: signal else base.signal,
    }
  }

  Definition {
    command: settings.get("command") else fail Invalid { reason: "a console needs a command" },
    signal: signal else fail Invalid { reason: "a console needs a prompt or a probe" },
  }
}
