// Gives each console the driver for its kind.
import codec
import ./bc { Bc }
import ./custom { Probed, Prompted }
import ./definition { Definition }
import ./memory { Answer }
import ./python { Python }
import ./shell { Shell }
import ./sqlite { Sqlite }
import ./terminal { Launch, Limits, Terminal }

pub fn start(defined: Definition, readline_settings: Str, limits: Limits) -> Terminal {
  token = "ln{codec.hex(Random.bytes(6))}"
  launch = Launch { console: defined.with_token(token), token, readline_settings, limits }
  match launch.console {
    :built_in(:python) => Terminal.start(Python { token }, launch)
    :built_in(:sh) => Terminal.start(Shell { token }, launch)
    :built_in(:sqlite) => Terminal.start(Sqlite.new(token), launch)
    :built_in(:bc) => Terminal.start(Bc.new(token), launch)
    :custom(line, :prompts(_, _)) => Terminal.start(Prompted { line }, launch)
    :custom(line, :probe(probe)) => Terminal.start(Probed { line, probe }, launch)
  }
}

// After any answer but a reply, the console is gone.
pub fn enter(terminal: Terminal, input: Str, expects_errors: Bool, limits: Limits) -> Answer {
  // There's only a reply if the whole snippet was typed in its console's way, and that finished.
  claim if result is :replied(_) {
    match terminal.console {
      :built_in(:python) =>
        Python.type_snippet(input: input, expects_errors: expects_errors) returned _
      :built_in(:sh) => Shell.type_snippet(input: input, expects_errors: expects_errors) returned _
      :built_in(:sqlite) =>
        Sqlite.type_snippet(input: input, expects_errors: expects_errors) returned _
      :built_in(:bc) => Bc.type_snippet(input: input, expects_errors: expects_errors) returned _
      :custom(_, :prompts(_, _)) => Prompted.type_snippet(input: input) returned _
      :custom(_, :probe(_)) => Probed.type_snippet(input: input) returned _
    }
  }

  // A snippet is typed in only one way, once.
  claim Python.type_snippet.calls.size
      + Shell.type_snippet.calls.size
      + Sqlite.type_snippet.calls.size
      + Bc.type_snippet.calls.size
      + Prompted.type_snippet.calls.size
      + Probed.type_snippet.calls.size
    == 1

  token = terminal.token
  match terminal.console {
    :built_in(:python) => terminal.enter(Python { token }, input, expects_errors, limits)
    :built_in(:sh) => terminal.enter(Shell { token }, input, expects_errors, limits)
    :built_in(:sqlite) => terminal.enter(Sqlite.new(token), input, expects_errors, limits)
    :built_in(:bc) => terminal.enter(Bc.new(token), input, expects_errors, limits)
    :custom(line, :prompts(_, _)) =>
      terminal.enter(Prompted { line }, input, expects_errors, limits)
    :custom(line, :probe(probe)) =>
      terminal.enter(Probed { line, probe }, input, expects_errors, limits)
  }
}
