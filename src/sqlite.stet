// The built-in sqlite. It stops at errors by its own `.bail on`, which makes it exit with 1.
//
// `.bail on` also stops at any earlier error from the same input, such as one in a `try` snippet.
// So sqlite reads snippets through `.read`, which has a count of its own, and starts a new one
// after each `try`. In there, `.quit` only ends the `.read`, and then the continuation prompt is
// shown.
//
// A failed `.open` doesn't stop it. So a line that may open a database is typed by itself, and what
// it prints is watched for the message.
import ./driver { Driver, exited }
import ./prompts
import ./terminal { Reading, Terminal }
import ./transcript { Transcript }
import ./typist { Typist, piece_bytes }

pub type Sqlite {
  token: Text,
  may_bail: Bool = false,  // whether it's in a snippet that would make it exit at an error
  watch: Watch? = none,    // during a line that may open a database
}

pub fn Sqlite.new(token: Str) -> Sqlite { Sqlite { token } }

pub Sqlite is Driver {
  fn command(self) -> Text { "sqlite3 -batch" }
  fn greeting(self) -> Text { start_reading(@token) }

  fn type_snippet(
    edit self,
    terminal: Terminal,
    input: Str,
    expects_errors: Bool,
    edit reading: Reading,
  ) {
    // It has only finished if its whole script has, and that had no line that exits.
    claim if succeeds {
      script(input, expects_errors).exit is none
        and Sqlite.type_part.calls.size == parts_of(input, expects_errors).leading.size
        and Terminal.type_probed<Sqlite>(lines: parts_of(input, expects_errors).rest) returned _
    }

    claim Terminal.type_probed<Sqlite>.calls.size <= 1

    // Its parts are typed once, in order, and nothing is typed after one that has failed.
    claim before Sqlite.type_part(_, _, part, _) {
      parts_of(input, expects_errors).leading.get(Sqlite.type_part.calls.size) == part
        and Sqlite.type_part never failed
        and Terminal.type_probed<Sqlite> never called
    }

    claim before Terminal.type_text<Sqlite>(_, _, _, _) { Sqlite.type_part never failed }

    whole = script(input, expects_errors)
    split = parts(whole.lines, expects_errors)
    @may_bail = not expects_errors
    for part in split.leading { @type_part(terminal, part, edit reading) }
    terminal.type_probed(edit self, split.rest, probe(@token), edit reading)
    @may_bail = false

    var aside = terminal.aside(reading)
    if whole.exit is some(line) {
      _ = terminal.type_text(edit self, "{line}\n", edit aside)
      _ = terminal.type_text(edit self, quit, edit aside)
      fail exited()
    }

    // A new `.read` knows nothing of this snippet's errors.
    if expects_errors {
      _ = terminal.type_text(edit self, quit, edit aside)
      _ = terminal.type_text(edit self, start_reading(@token), edit aside)
    }
  }

  // It shows no prompts between lines, so it gets each piece only when it has run the last.
  fn piece_size(self, unsent: Size) -> Size { min(unsent, piece_bytes) }

  fn pass(edit self, take printed: List<u8>) -> List<u8> {
    if edit @watch is some(watch) { watch.add(printed) }
    printed
  }

  // If it has left its `.read`, it would run the rest outside it.
  fn check(self, typist: Typist, reading: Reading) {
    if typist.is_more_due() and reading.sieve.cue == :continuation { fail exited() }
  }

  fn reply_in(self, transcript: Transcript) -> Text { without_echoes(transcript.text()) }

  fn is_error_exit(self, code: Int, printed: Str) -> Bool {
    @may_bail and code == 1 and not was_interrupted(printed)
  }
}

spec fn parts_of(input: Str, expects_errors: Bool) -> Parts {
  parts(script(input, expects_errors).lines, expects_errors)
}

fn Sqlite.type_part(edit self, terminal: Terminal, part: Part, edit reading: Reading) {
  // It's typed, and if it may open a database, it has passed the check.
  claim if succeeds {
    Terminal.feed<Sqlite>(text: part.text) returned _
      and (not part.may_open or Sqlite.check_opened returned _)
  }

  terminal.prepare()
  if part.may_open { @watch = Watch.new() }
  terminal.feed(edit self, part.text, edit reading)
  if part.may_open {
    watch = @watch.take() else panic("it was set above")
    @check_opened(terminal, watch, reading)
  }
}

// Makes sqlite stop at an error, if it has gone on in memory. A job, or a file that's read, can
// print the message too. So that has to name the database that's in use, which must have no file.
fn Sqlite.check_opened(edit self, terminal: Terminal, watch: Watch, reading: Reading) {
  if not watch.has_seen() { return }
  var aside = terminal.aside(reading)
  terminal.feed(edit self, list_connections, edit aside)
  listing = aside.flushed().text()
  if active_name(listing) is some(name) and not watch.has_seen(name) { return }
  terminal.feed(edit self, fail_if_in_memory, edit aside)
}

fn probe(token: Str) -> Text { prompt(token, ">") }

fn prompt(token: Str, ending: Str) -> Text { ".print \"{prompts.escaped_prompt(token)}{ending}\"" }

// Returns what starts a `.read`. sqlite takes it in whole, so the last line waits for that to end.
fn start_reading(token: Str) -> Text { "{probe(token)}\n.read /dev/tty\n{prompt(token, "+")}\n" }

const quit = ".quit\n"

// These are spelled so that their echo won't be taken for anything else.
const bail_on = `.bail "\157n"`
const bail_off = `.bail "\157ff"`

// Returns a reply without the added lines, which sqlite prints after `.echo on`.
fn without_echoes(reply: Str) -> Text {
  "{reply}\n".replace("{bail_on}\n", "").replace("{bail_off}\n", "").trim_end()
}

// Follows SQL far enough to know whether the next line can be a dot command.
data Scanner {
  closer: Str? = none,       // what ends the string, name or comment that's open
  is_pending: Bool = false,  // whether a statement has begun since the last semicolon
}

table closer_of(opener: u8) -> Str? {
  '\'' => "'"
  '"'  => "\""
  '`'  => "`"
  '['  => "]"
  else => none
}

fn Scanner.is_at_rest(self) -> Bool { @closer is none and not @is_pending }

fn Scanner.scan(edit self, line: [u8]) {
  var rest = line
  while rest.first() is some(byte) {
    if @closer is some(closer) {
      rest = rest.cut_bytes(closer).1 else return
      @closer = none
    } else if rest.starts_with("--") {
      return
    } else if rest.strip_prefix("/*") is some(comment) {
      @closer = "*/"
      rest = comment
    } else {
      @closer = closer_of(byte)
      if not byte.is_space() { @is_pending = byte != ';' }
      rest = rest[1..]
    }
  }
}

// Whether this line stands for a semicolon, as `go` and `/` do.
fn is_terminator(line: Str) -> Bool {
  text = line.trim_start().lower_ascii()
  rest = text.strip_prefix("go") else text.strip_prefix("/") else return false
  var after = Scanner {}
  after.scan(rest)
  after.is_at_rest()
}

// Takes the next line. Returns the name that it gives, if it's a dot command.
fn Scanner.command_in(edit self, line: Str) -> Str? {
  if @is_at_rest() and line.starts_with("#") { return none }
  if @is_at_rest() and line.strip_prefix(".") is some(written) {
    return (written.words().first() else "").trim_chars(quotes)
  }

  if @closer is none and is_terminator(line) { @is_pending = false } else { @scan(line) }
  none
}

const quotes = ascii_set(`"'`)

// A name may be cut short, or written with escapes.
fn may_set_bail(name: Str) -> Bool { name is "bai" | "bail" | "rea" | "read" or name.has('\\') }

fn is_exit(name: Str) -> Bool { name is "q" | "qu" | "qui" | "quit" | "ex" | "exi" | "exit" }

// A line that exits is kept apart, since `.exit 1` would pass for an error. None follows it.
data Script { lines: List<Text>, exit: Text? = none }

spec fn own_lines(lines: [[u8]]) -> [[u8]] {
  lines.filter(line => line != bail_on.bytes and line != bail_off.bytes)
}

// Returns what to type for a snippet. Its own `.bail` lasts no longer than the line that sets it.
fn script(input: Str, expects_errors: Bool) -> Script {
  // It starts by setting `.bail`. Unless it exits, the rest is the snippet's lines, once and in
  // order.
  claim result.lines.first() == if expects_errors { bail_off } else { bail_on }
  claim if result.exit is none {
    own_lines(result.lines.map(line => line.bytes))
      == own_lines(input.split('\n').list().map(line => line.bytes))
  }

  setting = if expects_errors { bail_off } else { bail_on }
  var lines: List<Text> = [setting], scanner = Scanner {}
  written = input.split('\n').list()
  for at, line in written {
    invariant lines.first() == setting
    invariant own_lines(lines.map(each => each.bytes))
      == own_lines(written[..at].map(each => each.bytes))

    name = scanner.command_in(line) else ""

    // The probe after these lines mustn't go to a file.
    if is_exit(name) { return Script { lines: lines + [".output"], exit: line } }
    lines.push(line)
    if may_set_bail(name) { lines.push(setting) }
  }

  Script { lines }
}

// The name is that of `.open`, or of a `.read` whose file may have one.
fn may_open(name: Str) -> Bool {
  name is "op" | "ope" | "open" | "rea" | "read" or name.has('\\')
}

// Whole lines, with their endings. One that may open a database has a part to itself.
data Part { text: Text, may_open: Bool }

data Parts { leading: List<Part>, rest: Text }

spec fn Parts.whole(self) -> [u8] { @leading.flat_map(part => part.text.bytes) + @rest.bytes }

// Splits a script's lines for typing. If errors are expected, there's nothing to stop for.
fn parts(lines: [Text], expects_errors: Bool) -> Parts {
  // No line is lost, added or moved.
  claim result.whole() == lines.flat_map(line => line.bytes + "\n".bytes)

  var split = Parts { leading: [], rest: "" }, scanner = Scanner {}
  for at, line in lines {
    invariant split.whole() == lines[..at].flat_map(each => each.bytes + "\n".bytes)

    if not expects_errors and may_open(scanner.command_in(line) else "") {
      above = replace(edit split.rest, "")
      if not above.is_empty() { split.leading.push(Part { text: above, may_open: false }) }
      split.leading.push(Part { text: line + "\n", may_open: true })
    } else {
      split.rest.add(line + "\n")
    }
  }

  split
}

const cannot_open = `Error: unable to open database "`

// Keeps what's printed from the first such message on. In a transcript, an escape sequence that's
// left open could hide it.
type Watch { kept: List<u8> = [] }

fn Watch.new() -> Watch { Watch {} }

fn Watch.add(edit self, printed: [u8]) {
  @kept.extend(printed)
  @kept.remove_range(0, @kept.find_bytes(cannot_open) else max(@kept.size - cannot_open.size, 0))
}

// Whether anything has said that a database can't be opened, whose name starts like this.
fn Watch.has_seen(self, name: Str = "") -> Bool { @kept.contains(cannot_open + name) }

// This prints to the terminal, wherever `.output` points.
const list_connections = ".connection\n"

// Returns the name that the database in use was opened by, even if that failed.
fn active_name(listing: Str) -> Str? {
  entry = try listing.cut_text("ACTIVE ").1
  entry.cut('\n').0.cut_text(": ").1
}

// If the database has no file, this overflows. Otherwise it has no rows. A file that's read may
// have turned `.bail` off.
const fail_if_in_memory = "{bail_on}\n"
  + "select abs(seq + (1 << 63)) from pragma_database_list where seq = 0 and file = '';\n"

// Whether these end with the message for a statement that SIGINT has stopped.
fn was_interrupted(printed: Str) -> Bool {
  heading = printed.strip_suffix(": interrupted (9)") else return false
  (start, number) = heading.cut_last(' ')
  start.ends_with(" error near line") and number?.to_int() is not none
}
