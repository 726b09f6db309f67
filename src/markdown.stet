// Finds the fenced blocks in Markdown, and writes new ones.
//
// Quotes and lists aren't followed from line to line. So a fence only starts a Block if its own
// line shows that it's one, and the Block then runs to its closing fence. Any other is Hidden. That
// may be mere indented code, so it isn't trusted to take in the lines below it unless it's found
// closed.

// Why a fence isn't where a snippet, a definition or a result has to be.
pub type Misplacement = off_margin | below_comment(line: Int)

// A fenced block. The offsets count bytes from the start of the text.
pub data Block {
  line: Int,   // where the opening fence is, counting from 1
  info: Text,  // what follows the opening fence
  body: Text,  // its lines, with LF between them
  misplacement: Misplacement?,
  is_closed: Bool,
  // The first of its lines that opens a block like it. The two would share one closing fence.
  runs_into: Int?,
  start: Size,
  end: Size,      // just after the closing fence's line
  newline: Text,  // what ends the opening fence's line
}

// An opening fence that starts no Block, because it's indented too far, is in a block quote, or is
// below a comment that's never closed.
pub data Hidden { line: Int, info: Text, misplacement: Misplacement }

const spaces = ascii_set(" ")
const blanks = ascii_set(" \t")
const digits = ascii_set("0123456789")

fn width_of(margin: Str) -> Int {
  var width = 0
  for byte in margin.bytes {
    width += if byte == '\t' { 4 - width % 4 } else { 1 }
  }

  width
}

// Returns where a marker such as - or 1. ends, if there's one at `at`.
fn marker_end(line: Str, at: Size) -> Size? {
  last = line.skip(at, digits)
  symbol = try line.get(last)
  is_marker = if last == at { symbol is '-' | '+' | '*' } else { symbol is '.' | ')' }
  if is_marker { last + 1 } else { none }
}

// The block quotes and the indentation that something starts in. Columns count from the last >.
type Nest { quotes: Int = 0, column: Int = 0, least_indent: Int = 0 }

// Returns a later line's indent and its text, or none if it's outside the nest.
fn Nest.within(self, line: Str) -> (Int, Str)? {
  var rest = line
  for _ in 0..@quotes { rest = try rest.trim_start().strip_prefix(">") }
  at = rest.skip(0, blanks)
  indent = width_of(rest[..at])
  if at < rest.size and indent < @least_indent { none } else { (indent, rest[at..]) }
}

// A line, read as far as its text, which comes after any > and list markers.
type Start {
  nest: Nest,
  text: Str,
  is_item: Bool,
  // Whether it has no > or tab in front, and no indent so wide that it could be indented code.
  is_plain: Bool,
}

fn start_of(line: Str) -> Start {
  var quotes = 0, margin = line, at = line.skip(0, blanks), is_item = false, is_narrow = at <= 3
  loop {
    if margin[at..].strip_prefix(">") is some(quoted) {
      (quotes, margin, at, is_item) = (quotes + 1, quoted, quoted.skip(0, blanks), false)
    } else if marker_end(margin, at) is some(end) and margin.skip(end, blanks) > end {
      (at, is_item) = (margin.skip(end, blanks), true)
      is_narrow = is_narrow and at - end <= 4
    } else {
      break
    }
  }

  // Without a marker to show where the item's text starts, that may be three spaces further left.
  column = width_of(margin[..at])
  nest = Nest { quotes, column, least_indent: if is_item { column } else { column - 3 } }
  is_plain = is_narrow and quotes == 0 and not margin[..at].has('\t')
  Start { nest, text: margin[at..], is_item, is_plain }
}

type Fence { symbol: u8, width: Size, column: Int }

// Returns the fence that `text` starts with, and what follows it.
fn fence_in(text: Str, column: Int) -> (Fence, Str)? {
  symbol = try text.get(0)
  if symbol is not '`' | '~' { return none }
  width = if symbol == '`' { text.skip(0, "`") } else { text.skip(0, "~") }
  info = text[width..].trim()

  // A line with more backticks further on begins with inline code.
  if width < 3 or (symbol == '`' and info.has('`')) { return none }
  (Fence { symbol, width, column }, info)
}

// A later fence of the same kind, and at least as long. Unless it's bare, it opens another block.
type Match { width: Size, closes: Bool }

fn Fence.match_at(self, indent: Int, text: Str) -> Match? {
  if indent > @column + 3 { return none }
  (other, info) = try fence_in(text, indent)
  if other.symbol != @symbol or other.width < @width { return none }
  Match { width: other.width, closes: info.is_empty() }
}

// The same, for a line of a Block. As with its opening fence, only spaces may be in front. And as
// nothing but a fence ends a Block, there's no nest for the line to have left.
fn Fence.match_in_block(self, line: Str) -> Match? {
  indent = line.skip(0, spaces)
  @match_at(indent, line[indent..])
}

type Lines { text: Str, at: Size = 0, number: Int = 0 }

// Returns the next line without its ending.
fn Lines.next(edit self) -> Str? {
  if @at == @text.size { return none }
  (line, rest) = @text[@at..].cut('\n')
  @at += line.size + if rest is none { 0 } else { 1 }
  @number += 1
  line.trim_suffix("\r")
}

// Reads the rest of a block whose opening fence, at `start`, has just been read.
fn Lines.read_block(edit self, fence: Fence, info: Str, start: Size) -> Block {
  line = @number
  newline = if @text[..@at].ends_with("\r\n") { "\r\n" } else { "\n" }
  var body = List<Str>(), is_closed = false, runs_into: Int? = none
  while not is_closed and @next() is some(text) {
    if fence.match_in_block(text) is some(found) {
      is_closed = found.closes
      if not is_closed and runs_into is none { runs_into = @number }
    }

    if not is_closed { body.push(text) }
  }

  Block {
    line,
    info,
    body: body.join("\n"),
    misplacement: if fence.column > 0 { :off_margin } else { none },
    is_closed,
    runs_into,
    start,
    end: @at,
    newline,
  }
}

// What's open only makes text of the fences in it once it's closed. `first` is the first of those.
type OpenFence { nest: Nest, first: Size, fence: Fence }

type OpenComment {
  nest: Nest,
  first: Size,
  misplacement: Misplacement,  // that of the fences in it, if it's never closed
}

// Reads the lines between blocks.
type Prose { hidden: List<Hidden> = [], comment: OpenComment? = none, fence: OpenFence? = none }

fn Prose.is_comment(self, line: Str) -> Bool { @comment?.nest.within(line) is not none }

fn Prose.end_nests(edit self) { (@comment, @fence) = (none, none) }

// Ends what this line closes, or is outside of. Returns whether it has closed anything.
fn Prose.close(edit self, line: Str) -> Bool {
  if @comment is some(open) and line.contains("-->") {
    @hidden.truncate(open.first)
    @end_nests()
    return true
  }

  if not @is_comment(line) { @comment = none }
  open = @fence else return false
  (indent, text) = open.nest.within(line) else {
    @fence = none
    return false
  }

  found = open.fence.match_at(indent, text) else return false
  if found.closes { @hidden.truncate(open.first) }
  @fence = none
  found.closes
}

fn Prose.read(edit self, line: Str, start: Start, number: Int) {
  // A comment that plainly starts its line ends any nest above it, and no line is outside its own.
  is_comment = start.text.starts_with("<!--")
  is_outermost = is_comment and start.is_plain and not start.is_item
  if is_outermost and @comment?.misplacement is not some(:below_comment(_)) { @end_nests() }
  if @close(line) { return }

  if fence_in(start.text, start.nest.column) is some((fence, info)) {
    misplacement = @comment?.misplacement else :off_margin
    @hidden.push(Hidden { line: number, info, misplacement })
    if @fence is none {
      @fence = OpenFence { nest: start.nest, first: @hidden.size, fence }
    }
  } else if is_comment and @comment is none and @fence is none and not start.text.contains("-->") {
    @comment = OpenComment {
      nest: start.nest,
      first: @hidden.size,
      misplacement: if is_outermost { :below_comment(number) } else { :off_margin },
    }
  }
}

pub data Outline { blocks: List<Block>, hidden: List<Hidden> }

const byte_order_mark = "\u{feff}"

// Returns the fences in order, apart from those inside a closed HTML comment or another fence.
pub fn outline(text: Str) -> Outline {
  var lines = Lines { text, at: text.size - text.trim_prefix(byte_order_mark).size }
  var found = List<Block>(), prose = Prose {}
  loop {
    offset = lines.at
    line = lines.next() else return Outline { blocks: found, hidden: prose.hidden }
    start = start_of(line)
    if start.is_plain
        and not prose.is_comment(line)
        and fence_in(start.text, start.nest.column) is some((fence, info)) {
      found.push(lines.read_block(fence, info, offset))
      prose.end_nests()
    } else {
      prose.read(line, start, lines.number)
    }
  }
}

pub fn blocks(text: Str) -> List<Block> { outline(text).blocks }

// Writes a block, with a fence so long that no line of `body` can close it.
pub fn fenced(info: Str, body: Str, newline: Str) -> Text {
  var longest = Fence { symbol: '`', width: 3, column: 0 }
  for line in body.split('\n') {
    if longest.match_in_block(line) is some(inner) { longest.width = inner.width + 1 }
  }

  fence = "`".repeat(longest.width)
  lines = if body.is_empty() { "" } else { body.replace("\n", newline) + newline }
  "{fence}{info}{newline}{lines}{fence}{newline}"
}
