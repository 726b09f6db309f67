// The livenotes command.
import cli

import io
import printf
import system
import ./freshness
import ./notes { Notes }

// Runs the calculations in Markdown notes, and tracks which results are out of date.
data Options { command: Action }

type Action =
  | status(notes: cli.File)  // list the results that aren't current

Options is cli.Cli { command as "COMMAND" }

const all_current: u8 = 0
const some_stale: u8 = 1
const unusable: u8 = 2

// Prints what isn't current, and returns the exit code for that.
fn report(path: Path, notes: Notes) -> u8 {
  findings = freshness.findings(notes)
  for finding in findings {
    Console.print(printable("{path}:{finding.line}: {finding.text}"))
  }

  current = freshness.current_replies(notes).count(reply => reply is not none)
  Console.print("{current} of {notes.snippets.size.with_noun("result", "results")} current")
  if findings.is_empty() { all_current } else { some_stale }
}

fn printable(text: Str) -> Text { printf.replace_control_chars(text) }

fn complain(code: u8, message: Str) -> u8 {
  io.report(code, "livenotes: {system.unquoted_line(message)}")
}

fn main() -> u8 {
  options = cli.read<Options>("livenotes") catch e { return cli.report(e) }
  :status(file) = options.command
  path = file.path()
  report(path, notes.parse(io.read_text(path))) catch e {
    match e {
      notes.Mistake(mistake) => complain(unusable, "{path}:{mistake.line}: {mistake.reason}")
      io.Error(cause) => complain(unusable, cause.unquoted())
    }
  }
}
