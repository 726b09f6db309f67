// The livenotes command.
import cli

import io
import printf
import system
import ./freshness
import ./notes { Notes }
import ./notes_file
import ./results

// Runs the calculations in Markdown notes, and tracks which results are out of date.
data Options { command: Action }

type Action =
  | status(notes: cli.File)  // list the results that aren't current
  | mark(notes: cli.File)    // bring the marks in the notes up to date, and run nothing

Options is cli.Cli { command as "COMMAND" }

const all_current: u8 = 0
const some_stale: u8 = 1
const unusable: u8 = 2
const edited_meanwhile: u8 = 3

// Prints what isn't current, and returns the exit code for that.
fn report(path: Path, notes: Notes) -> u8 {
  findings = freshness.findings(notes)
  for finding in findings {
    Console.print(printable("{path}:{finding.line}: {finding.text}"))
  }

  current = freshness.current_replies(notes).count(reply => reply is not none)
  Console.print("{current} of {notes.snippets.size.with_noun("result", "results")} current")
  if findings.is_empty() { all_current } else { some_stale }
}

fn printable(text: Str) -> Text { printf.replace_control_chars(text) }

fn complain(code: u8, message: Str) -> u8 {
  io.report(code, "livenotes: {system.unquoted_line(message)}")
}

// Replaces the notes with `text`, and reports on that.
fn save(path: Path, before: Notes, text: Str) -> u8 {
  if text != before.text { notes_file.replace_if_unchanged(path, before.text, text) }
  report(path, notes.parse(text))
}

fn status(path: Path) -> u8 { report(path, notes.parse(io.read_text(path))) }

fn mark(path: Path) -> u8 {
  before = notes.parse(io.read_text(path))
  save(path, before, results.marked(before))
}

fn perform(action: Action, path: Path) -> u8 {
  match action {
    :status(_) => status(path)
    :mark(_) => mark(path)
  }
}

// Turns each failure into a message and an exit code.
fn attempt(action: Action, path: Path) -> u8 {
  perform(action, path) catch e {
    match e {
      notes.Mistake(mistake) => complain(unusable, "{path}:{mistake.line}: {mistake.reason}")
      io.Error(cause) => complain(unusable, cause.unquoted())
      notes_file.Changed(_) =>
        complain(edited_meanwhile, "{path} changed meanwhile, so nothing was written")
      notes_file.SetAside(aside) => complain(
        edited_meanwhile,
        "{path} was edited as it was saved: compare it with {aside.path}",
      )
    }
  }
}

fn main() -> u8 {
  options = cli.read<Options>("livenotes") catch e { return cli.report(e) }
  file = match options.command {
    :status(named) | :mark(named) => named
  }

  attempt(options.command, file.path())
}
