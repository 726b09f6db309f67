// Says which console a name stands for: a built-in one, or one with settings of its own.

// In every text here, {token} stands for a word that's made up each time the console starts.
pub type Definition =
  | built_in(BuiltIn)  // Only these have marked prompts, and only their errors are noticed.
  | custom(command: Text, signal: Signal)

// `origin` is the console's first stamp. That's given, and not worked out from a command, so that a
// new way to drive a console leaves its saved results current.
pub table BuiltIn | origin: Str {
  python          | "b3c88f96af913e58"
  sh              | "7d012ccbdd6b586b"
  sqlite          | "e9cb65c07bf7d2d2"
  bc              | "b3e0676ae2bb63af"
}

// How a custom console shows that it's ready for more.
pub type Signal =
  | prompts(ready: Text, continuation: Text?)
  | probe(Text)  // For a console without prompts: a line that makes it print the token.

pub const token_placeholder = `{token}`

pub fn built_in(name: Str) -> Definition? { :built_in(try BuiltIn.from_name(name)) }

pub fn Definition.with_token(self, token: Str) -> Definition {
  :custom(command, signal) = self else return self
  filled: Signal = match signal {
    :prompts(ready, continuation) => :prompts(
      ready.replace(token_placeholder, token),
      continuation.map(text => text.replace(token_placeholder, token)),
    )
    :probe(probe) => :probe(probe.replace(token_placeholder, token))
  }

  :custom(command.replace(token_placeholder, token), filled)
}

// This isn't the built-in python, whose program is in python.stet. It's an ordinary prompt that's
// typed at a line at a time, from Python's `code` module, which has no line editor or history.
const python_at_a_prompt =
  `python3 -c "import sys; sys.ps1, sys.ps2 = '{token}>', '{token}+'; del sys; `
    + `__import__('code').InteractiveConsole(globals()).interact('')"`

// Returns the command and the signal that `like` fills in for a custom console. A built-in
// console's own won't do, since they only work together, and the notes may replace either. These
// are also hashed into stamps, so any change to them makes saved results stale.
fn settings_like(model: BuiltIn) -> (Text, Signal) {
  prompts = Signal.prompts(`{token}>`, `{token}+`)
  match model {
    :python => (python_at_a_prompt, prompts)
    :sh => (`ENV= PS1='{token}>' PS2='{token}+' sh -i +m`, prompts)
    :sqlite => ("sqlite3 -batch", :probe(`.print {token}`))
    :bc => ("BC_LINE_LENGTH=0 bc -lq", :probe(`; print "{token}"`))
  }
}

pub data Invalid { reason: Text }

fn read_settings(body: Str) -> Map<Text, Text> {
  var settings = Map<Text, Text>()
  for line in body.lines() {
    if line.is_blank() { continue }
    (name, some(value)) = line.cut(':') else fail Invalid { reason: "expected SETTING: VALUE" }
    key = name.trim()
    if key is not "like" | "command" | "prompt" | "continuation" | "probe" {
      fail Invalid { reason: "there's no setting called {key}" }
    }

    if settings.has(key) { fail Invalid { reason: "{key} is set twice" } }
    if value.is_blank() { fail Invalid { reason: "{key} is empty" } }
    settings[key] = value.trim()
  }

  settings
}

// Returns none if the settings say nothing about it.
fn read_signal(settings: Map<Text, Text>) -> Signal? {
  match (settings.get("prompt"), settings.get("continuation"), settings.get("probe")) {
    (none, none, none) => none
    (some(ready), continuation, none) => {
      if continuation == ready { fail Invalid { reason: "the two prompts have to differ" } }
      :prompts(ready, continuation)
    }
    (none, none, some(probe)) => {
      if not probe.contains(token_placeholder) {
        fail Invalid { reason: "the probe has to print {token_placeholder}" }
      }

      :probe(probe)
    }
    (none, some(_), none) => fail Invalid { reason: "a continuation needs a prompt" }
    else => fail Invalid { reason: "a console has prompts or a probe, and not both" }
  }
}

// Reads the body of a `define` block.
pub fn parse(body: Str) -> Definition {
  settings = read_settings(body)
  signal = read_signal(settings)
  if settings.get("like") is some(name) {
    model = BuiltIn.from_name(name) else fail Invalid { reason: "{name} isn't a built-in console" }
    if settings.size == 1 { return :built_in(model) }
    (usual_command, usual_signal) = settings_like(model)
    return :custom(settings.get("command") else usual_command, signal else usual_signal)
  }

  :custom(
    settings.get("command") else fail Invalid { reason: "a console needs a command" },
    signal else fail Invalid { reason: "a console needs a prompt or a probe" },
  )
}
