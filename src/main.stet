// The livenotes command.
import cli
import error
import io
import net
import printf
import settings
import sockets
import system
import tasks
import ./client
import ./freshness
import ./home { Home }
import ./keeper
import ./living
import ./memory
import ./notes { Notes }
import ./notes_file
import ./protocol { Response }
import ./results
import ./session { Progress }
import ./terminal { Limits }

// No console is started or told anything behind its memory's back. Outside a pass of the notes, it
// can only be asked a question.
claim never uses memory.Consoles.enter except [memory.Memory.tell, memory.Memory.ask]
claim never uses memory.Consoles.start except [memory.Memory.start]
claim never uses memory.Memory.tell except [session.Session.answer]
claim never uses memory.Memory.start except [session.Session.answer]
claim never uses memory.Memory.ask except [session.Session.ask]

// Only a save writes the notes. The rest are for the keeper's private folder, and to start
// consoles.
claim never uses files except [
  files.read,
  notes_file.replace_if_unchanged,
  home.make_folder,
  Home.take_turn,
  client.start_keeper,
  living.Living.new,
  io.lock,
  net.listen_at,
  terminal.Terminal.start,
]

// A save goes to the file that this command read, once, and expects to find just what it read.
claim before notes_file.replace_if_unchanged(path, seen, _) {
  read_notes.calls.size == 1
    and any read_notes(from) returned read { from == path and read.text == seen }
}

// That's also the text that the consoles run, so the run can't have begun before it was read.
claim before client.run(_, text, _, _) {
  any read_notes(_) returned read { read.text == text }
}

// Whatever a command leaves in the notes has had every mark brought up to date.
claim before save(_, _, text) {
  any results.marked(_) returned fresh { fresh == text }
}

// Runs the calculations in Markdown notes, and tracks which results are out of date.
data Options { command: Action }

type Action =
  | run(notes: cli.File, RunOptions)  // run what has to be run, and write the results
  | status(notes: cli.File)           // list the results that aren't current
  | mark(notes: cli.File)             // bring the marks in the notes up to date, and run nothing
  | consoles(notes: cli.File)         // show what each living console has been told
  // give TEXT to a living console, and print its reply
  | ask(notes: cli.File, console: Text, text: cli.AnyText, RunOptions)
  | stop(notes: cli.File)             // end the notes' consoles
  | keep(notes: cli.File, id: Text?)  // keep the consoles alive (run starts this by itself)

data RunOptions {
  timeout: Timeout?,           // interrupt a snippet or TEXT that takes longer, such as 90s
  max_reply: Size = 16 << 20,  // interrupt a snippet or TEXT that prints more bytes
}

fn RunOptions.limits(self) -> Limits { Limits { timeout: @timeout, max_reply_bytes: @max_reply } }

type Timeout = Duration where it > 0s, "has to be more than 0s"

RunOptions is cli.Cli { max_reply as "--max-reply BYTES" }
Options is cli.Cli { command as "COMMAND" }

const all_current: u8 = 0
const some_stale: u8 = 1
const no_reply: u8 = 1
const unusable: u8 = 2
const edited_meanwhile: u8 = 3

// Prints what isn't current, and returns the exit code for that.
fn report(path: Path, notes: Notes) -> u8 {
  findings = freshness.findings(notes)
  for finding in findings {
    Console.print(printable("{path}:{finding.line}: {finding.text}"))
  }

  current = freshness.current_replies(notes).count(reply => reply is not none)
  Console.print(
    "{current.with_commas()} of {notes.snippets.size.with_noun("result", "results")} current"
  )
  if findings.is_empty() { all_current } else { some_stale }
}

fn printable(text: Str) -> Text { printf.replace_control_chars(text) }

fn complain(code: u8, message: Str) -> u8 {
  io.report(code, "livenotes: {system.unquoted_line(message)}")
}

fn read_notes(path: Path) -> Notes {
  claim if succeeds {
    any io.read_text(from, _) returned text { from == path and text == result.text }
  }

  notes.parse(io.read_text(path))
}

// Replaces the notes with `text`, and reports on that.
fn save(path: Path, before: Notes, text: Str) -> u8 {
  // That only result blocks were replaced is proved, but not that the new ones read back as such.
  claim before notes_file.replace_if_unchanged(_, _, saved) {
    last notes.parse(saved) returned after and after.without_results() == before.without_results()
  }

  // It succeeds only if the file has been given this text, or was found to have it already.
  claim if succeeds {
    notes_file.replace_if_unchanged(path, _, text) returned _
      or notes_file.check_unchanged(path, text) returned _
  }

  // What's reported on is the text that the file was last known to hold.
  claim before report(_, reported) {
    notes_file.replace_if_unchanged(path, _, reported.text) returned _
      or notes_file.check_unchanged(path, reported.text) returned _
  }

  after = notes.parse(text)
  if text == before.text {
    notes_file.check_unchanged(path, text)
  } else {
    if after.without_results() != before.without_results() { panic("more than results changed") }
    notes_file.replace_if_unchanged(path, before.text, text)
  }

  report(path, after)
}

fn status(path: Path) -> u8 { report(path, read_notes(path)) }

fn mark(path: Path) -> u8 {
  claim if succeeds { save(path: path) returned _ }

  before = read_notes(path)
  save(path, before, results.marked(before))
}

fn show_output(heading: Str, output: Str) {
  io.print_error(heading)
  for line in output.lines() { io.print_error("  | {line}") }
}

fn show(path: Path, progress: Progress) {
  show_output("{path}:{progress.line}: {progress.console}: {progress.text}", progress.output)
}

fn take_turn(place: Home, path: Path) -> io.Lock {
  place.take_turn(() => io.print_error("{path}: waiting for another run"))
}

fn reach_keeper(place: Home, path: Path) -> net.Conn? {
  client.reach(place, () => io.print_error("{path}: waiting for the keeper of the consoles"))
}

fn run(path: Path, options: RunOptions) -> u8 {
  claim if succeeds { save(path: path) returned _ }

  place = home.of(path)
  _turn = take_turn(place, path)

  // The keeper may be in a run from before a logout, whose results have to be read too. For the
  // next run's sake, this connection stays open until the save is done.
  found = reach_keeper(place, path)
  before = read_notes(path)
  keeper = found else client.start_keeper(place)
  outcomes = client.run(keeper, before.text, options.limits(), progress => show(path, progress))

  // A keeper from before `try` takes those snippets for prose.
  if outcomes.size != before.snippets.size { fail protocol.other_version() }
  code = tasks.uncanceled(forever, () => save(path, before, results.placed(before, outcomes)))

  // Old results can be current though their console didn't start, but then the run still failed.
  if outcomes.all(outcome => outcome is :replied(_, _)) { code } else { some_stale }
}

// Ctrl-C cancels `work`, which then has time to save. The program still ends by that signal.
fn until_interrupted<R, E>(work: fn() -> R fails E) -> R {
  (done, received) = sockets.until_signal([:int, :term, :hup], 30s, work)
  if received is some(signal) { Signals.exit_with_signal(signal) }
  done
}

// Asks in its turn. If the question fails, it says so here, since Ctrl-C then ends the program.
fn consult(path: Path, console: Str, question: Str, limits: Limits) -> Response {
  place = home.of(path)
  _turn = take_turn(place, path)
  keeper = reach_keeper(place, path) else return :not_running
  response = client.ask(keeper, console, question, limits)
  if response is :answered(:failed(trouble)) {
    show_output("{path}: {console}: {trouble.reason}", trouble.output)
  }

  response
}

fn ask(path: Path, console: Str, text: cli.AnyText, options: RunOptions) -> u8 {
  // It writes only in the keeper's private folder, starts no keeper, and asks for no run.
  claim never uses files except [files.read, home.make_folder, Home.take_turn]
  claim never uses client.start_keeper
  claim never uses client.run

  // No console is sent what it could take for a key, such as Ctrl-C.
  claim before client.ask(_, _, sent, _) {
    every byte in sent.bytes { byte is '\t' | '\n' | ' '..='~' | 0x80..=0xff }
  }

  question = system.raw_name_bytes(text.text()).into_text()
    else return complain(unusable, "TEXT has a character that a snippet can't have: it isn't UTF-8")
  if notes.has_control_character(question) {
    return complain(unusable, "TEXT has a control character, which a snippet can't have")
  }

  // The reply is printed once the turn is over, so that a slow reader holds up no run.
  match until_interrupted(() => consult(path, console, question, options.limits())) {
    :answered(:replied(reply)) => {
      if not reply.is_empty() { Console.print(reply) }
      0
    }
    :answered(:failed(_)) => no_reply
    :not_running => complain(unusable, "{path}: {console} isn't running")
  }
}

fn consoles(path: Path) -> u8 {
  place = home.of(path)
  _turn = take_turn(place, path)
  listings = if reach_keeper(place, path) is some(keeper) { client.list(keeper) } else { [] }
  if listings.is_empty() { Console.print("no consoles are running") }
  for listing in listings {
    state = if listing.is_trusted { "can carry on" } else { "has to restart" }
    Console.print(printable("{listing.name}: {state}"))
    for at, input in listing.told {
      for number, line in input.split('\n').list() {
        margin = if number == 0 { "{at + 1}" } else { "" }
        Console.print("{margin.pad_start(4)} | {printable(line.replace("\t", "    "))}")
      }
    }
  }

  0
}

fn stop(path: Path) -> u8 {
  was_running = client.stop(home.of(path))
  Console.print(if was_running { "stopped" } else { "no consoles are running" })
  0
}

fn perform(action: Action, path: Path) -> u8 {
  match action {
    :run(_, options) => until_interrupted(() => run(path, options))
    :status(_) => status(path)
    :mark(_) => mark(path)
    :consoles(_) => consoles(path)
    :ask(_, console, text, options) => ask(path, console, text, options)
    :stop(_) => stop(path)
    :keep(_, _) => {
      keeper.keep(home.of(path))
      0
    }
  }
}

// Turns each failure into a message and an exit code.
fn attempt(action: Action, path: Path) -> u8 {
  perform(action, path) catch e {
    match e {
      notes.Mistake(mistake) => complain(unusable, "{path}:{mistake.line}: {mistake.reason}")
      io.Error(cause) => complain(unusable, cause.unquoted())
      error.Error(_) | settings.Invalid(_) => complain(unusable, "{e}")
      notes_file.ReadOnly(_) => complain(unusable, "{path} is read-only, so nothing was written")
      notes_file.Changed(_) =>
        complain(edited_meanwhile, "{path} changed meanwhile, so nothing was written")
      notes_file.SetAside(aside) => complain(
        edited_meanwhile,
        "{path} was edited as it was saved: compare it with {aside.path}",
      )
    }
  }
}

fn main() -> u8 {
  options = cli.read<Options>("livenotes") catch e { return cli.report(e) }
  file = match options.command {
    :run(named, _)
      | :status(named)
      | :mark(named)
      | :consoles(named)
      | :ask(named, _, _, _)
      | :stop(named)
      | :keep(named, _) => named
  }

  attempt(options.command, file.path())
}
