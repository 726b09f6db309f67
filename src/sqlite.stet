// Has the built-in sqlite stop at errors by its own `.bail on`, which makes it exit with 1.
//
// `.bail on` also stops at any earlier error from the same input, such as one in a `try` snippet.
// So sqlite reads snippets through `.read`, which has a count of its own, and starts a new one
// after each `try`. In there, `.quit` only ends the `.read`, and then the continuation prompt is
// shown.
//
// A failed `.open` doesn't stop it. So a line that may open a database is typed by itself, and what
// it prints is watched for the message.
import ./prompts

pub const command = "sqlite3 -batch"

pub fn probe(token: Str) -> Text { prompt(token, ">") }

fn prompt(token: Str, ending: Str) -> Text { ".print \"{prompts.escaped_prompt(token)}{ending}\"" }

// Returns what starts a `.read`. sqlite takes it in whole, so the last line waits for that to end.
pub fn opening(token: Str) -> Text { "{probe(token)}\n.read /dev/tty\n{prompt(token, "+")}\n" }

pub const quit = ".quit\n"

// These are spelled so that their echo won't be taken for anything else.
const bail_on = `.bail "\157n"`
const bail_off = `.bail "\157ff"`

// Returns a reply without the added lines, which sqlite prints after `.echo on`.
pub fn without_echoes(reply: Str) -> Text {
  "{reply}\n".replace("{bail_on}\n", "").replace("{bail_off}\n", "").trim_end()
}

// Follows SQL far enough to know whether the next line can be a dot command.
data Scanner {
  closer: Str? = none,       // what ends the string, name or comment that's open
  is_pending: Bool = false,  // whether a statement has begun since the last semicolon
}

table closer_of(opener: u8) -> Str? {
  '\'' => "'"
  '"'  => "\""
  '`'  => "`"
  '['  => "]"
  else => none
}

fn Scanner.is_at_rest(self) -> Bool { @closer is none and not @is_pending }

fn Scanner.scan(edit self, line: [u8]) {
  var rest = line
  while rest.first() is some(byte) {
    if @closer is some(closer) {
      rest = rest.cut_bytes(closer).1 else return
      @closer = none
    } else if rest.starts_with("--") {
      return
    } else if rest.strip_prefix("/*") is some(comment) {
      @closer = "*/"
      rest = comment
    } else {
      @closer = closer_of(byte)
      if not byte.is_space() { @is_pending = byte != ';' }
      rest = rest[1..]
    }
  }
}

// Whether this line stands for a semicolon, as `go` and `/` do.
fn is_terminator(line: Str) -> Bool {
  text = line.trim_start().lower_ascii()
  rest = text.strip_prefix("go") else text.strip_prefix("/") else return false
  var after = Scanner {}
  after.scan(rest)
  after.is_at_rest()
}

// Takes the next line. Returns the name that it gives, if it's a dot command.
fn Scanner.command_in(edit self, line: Str) -> Str? {
  if @is_at_rest() and line.starts_with("#") { return none }
  if @is_at_rest() and line.strip_prefix(".") is some(written) {
    return (written.words().first() else "").trim_chars(quotes)
  }

  if @closer is none and is_terminator(line) { @is_pending = false } else { @scan(line) }
  none
}

const quotes = ascii_set(`"'`)

// A name may be cut short, or written with escapes.
fn may_set_bail(name: Str) -> Bool { name is "bai" | "bail" | "rea" | "read" or name.has('\\') }

fn is_exit(name: Str) -> Bool { name is "q" | "qu" | "qui" | "quit" | "ex" | "exi" | "exit" }

// A line that exits is kept apart, since `.exit 1` would pass for an error. None follows it.
pub data Script { lines: List<Text>, exit: Text? = none }

spec fn own_lines(lines: [[u8]]) -> [[u8]] {
  lines.filter(line => line != bail_on.bytes and line != bail_off.bytes)
}

// Returns what to type for a snippet. Its own `.bail` lasts no longer than the line that sets it.
pub fn script(input: Str, expects_errors: Bool) -> Script {
  // It starts by setting `.bail`. Unless it exits, the rest is the snippet's lines, once and in
  // order.
  claim result.lines.first() == if expects_errors { bail_off } else { bail_on }
  claim if result.exit is none {
    own_lines(result.lines.map(line => line.bytes))
      == own_lines(input.split('\n').list().map(line => line.bytes))
  }

  setting = if expects_errors { bail_off } else { bail_on }
  var lines: List<Text> = [setting], scanner = Scanner {}
  written = input.split('\n').list()
  for at, line in written {
    invariant lines.first() == setting
    invariant own_lines(lines.map(each => each.bytes))
      == own_lines(written[..at].map(each => each.bytes))

    name = scanner.command_in(line) else ""

    // The probe after these lines mustn't go to a file.
    if is_exit(name) { return Script { lines: lines + [".output"], exit: line } }
    lines.push(line)
    if may_set_bail(name) { lines.push(setting) }
  }

  Script { lines }
}

// The name is that of `.open`, or of a `.read` whose file may have one.
fn may_open(name: Str) -> Bool {
  name is "op" | "ope" | "open" | "rea" | "read" or name.has('\\')
}

// Whole lines, with their endings. One that may open a database has a part to itself.
pub data Part { text: Text, may_open: Bool }

pub data Parts { leading: List<Part>, rest: Text }

pub spec fn Parts.whole(self) -> [u8] { @leading.flat_map(part => part.text.bytes) + @rest.bytes }

// Splits a script's lines for typing. If errors are expected, there's nothing to stop for.
pub fn parts(lines: [Text], expects_errors: Bool) -> Parts {
  // No line is lost, added or moved.
  claim result.whole() == lines.flat_map(line => line.bytes + "\n".bytes)

  var split = Parts { leading: [], rest: "" }, scanner = Scanner {}
  for at, line in lines {
    invariant split.whole() == lines[..at].flat_map(each => each.bytes + "\n".bytes)

    if not expects_errors and may_open(scanner.command_in(line) else "") {
      above = replace(edit split.rest, "")
      if not above.is_empty() { split.leading.push(Part { text: above, may_open: false }) }
      split.leading.push(Part { text: line + "\n", may_open: true })
    } else {
      split.rest.add(line + "\n")
    }
  }

  split
}

const cannot_open = `Error: unable to open database "`

// Keeps what's printed from the first such message on. In a transcript, an escape sequence that's
// left open could hide it.
pub type Watch { kept: List<u8> = [] }

pub fn Watch.new() -> Watch { Watch {} }

pub fn Watch.add(edit self, printed: [u8]) {
  @kept.extend(printed)
  @kept.remove_range(0, @kept.find_bytes(cannot_open) else max(@kept.size - cannot_open.size, 0))
}

// Whether anything has said that a database can't be opened, whose name starts like this.
pub fn Watch.has_seen(self, name: Str = "") -> Bool { @kept.contains(cannot_open + name) }

// This prints to the terminal, wherever `.output` points.
pub const list_connections = ".connection\n"

// Returns the name that the database in use was opened by, even if that failed.
pub fn active_name(listing: Str) -> Str? {
  entry = try listing.cut_text("ACTIVE ").1
  entry.cut('\n').0.cut_text(": ").1
}

// If the database has no file, this overflows. Otherwise it has no rows. A file that's read may
// have turned `.bail` off.
pub const fail_if_in_memory = "{bail_on}\n"
  + "select abs(seq + (1 << 63)) from pragma_database_list where seq = 0 and file = '';\n"

// Whether these end with the message for a statement that SIGINT has stopped.
pub fn was_interrupted(printed: Str) -> Bool {
  heading = printed.strip_suffix(": interrupted (9)") else return false
  (start, number) = heading.cut_last(' ')
  start.ends_with(" error near line") and number?.to_int() is not none
}
