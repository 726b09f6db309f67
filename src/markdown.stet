// Finds the fenced blocks in Markdown, and writes new ones.

// A fenced block. The offsets count bytes from the start of the text.
pub data Block {
  line: Int,   // where the opening fence is, counting from 1
  info: Text,  // what follows the opening fence
  body: Text,  // its lines, with LF between them
  is_indented: Bool,
  is_closed: Bool,
  // The first of its lines that opens a block like it. The two would share one closing fence.
  runs_into: Int?,
  start: Size,
  end: Size,      // just after the closing fence's line
  newline: Text,  // what ends the opening fence's line
}

type Fence { symbol: u8, width: Size, indent: Size, info: Str }

const spaces = ascii_set(" ")
const digits = ascii_set("0123456789")

// Returns where a line's text starts, or none if it's so far past `margin` that it's indented code.
fn text_start(line: Str, margin: Size = 0) -> Size? {
  indent = line.skip(0, spaces)
  if indent > margin + 3 { none } else { indent }
}

// Returns where a marker such as - or 1. ends, if there's one at `at`.
fn marker_end(line: Str, at: Size) -> Size? {
  last = line.skip(at, digits)
  symbol = try line.get(last)
  is_marker = if last == at { symbol is '-' | '+' | '*' } else { symbol is '.' | ')' }
  if is_marker { last + 1 } else { none }
}

// Returns where a list item's text starts, if its marker is at `at`.
fn after_marker(line: Str, at: Size) -> Size? {
  gap = try marker_end(line, at)
  end = line.skip(gap, spaces)
  if 1 <= end - gap <= 4 { end } else { none }
}

fn fence_at(line: Str, indent: Size) -> Fence? {
  symbol = try line.get(indent)
  if symbol is not '`' | '~' { return none }
  end = if symbol == '`' { line.skip(indent, "`") } else { line.skip(indent, "~") }
  info = line[end..].trim()

  // A line with more backticks further on begins with inline code.
  if end - indent < 3 or (symbol == '`' and info.has('`')) { return none }
  Fence { symbol, width: end - indent, indent, info }
}

fn fence_of(line: Str, margin: Size = 0) -> Fence? { fence_at(line, try text_start(line, margin)) }

// A block may open on the same line as the list item that it's in.
fn opening_fence(line: Str) -> Fence? {
  var at = try text_start(line)
  while after_marker(line, at) is some(next) { at = next }
  fence_at(line, at)
}

fn opens_comment(line: Str) -> Bool {
  text_start(line) is some(at) and line[at..].starts_with("<!--")
}

// Returns the fence on this line, if it's of the same kind and at least as long.
fn Fence.match_on(self, line: Str) -> Fence? {
  other = try fence_of(line, @indent)
  if other.symbol == @symbol and other.width >= @width { other } else { none }
}

type Lines { text: Str, at: Size = 0, number: Int = 0 }

// Returns the next line without its ending.
fn Lines.next(edit self) -> Str? {
  if @at == @text.size { return none }
  (line, rest) = @text[@at..].cut('\n')
  @at += line.size + if rest is none { 0 } else { 1 }
  @number += 1
  line.trim_suffix("\r")
}

// Reads the rest of a block whose opening fence, at `start`, has just been read.
fn Lines.read_block(edit self, fence: Fence, start: Size) -> Block {
  line = @number
  newline = if @text[..@at].ends_with("\r\n") { "\r\n" } else { "\n" }
  var body = List<Str>(), is_closed = false, runs_into: Int? = none
  while not is_closed and @next() is some(text) {
    if fence.match_on(text) is some(other) {
      is_closed = other.info.is_empty()
      if not is_closed and runs_into is none { runs_into = @number }
    }

    if not is_closed { body.push(text) }
  }

  Block {
    line,
    info: fence.info,
    body: body.join("\n"),
    is_indented: fence.indent > 0,
    is_closed,
    runs_into,
    start,
    end: @at,
    newline,
  }
}

// An opening fence that starts no Block, because it's indented too far, is in a block quote, or is
// below a comment that's never closed.
pub data Hidden {
  line: Int,
  info: Text,
  comment: Int?,  // where that comment opens
}

const blanks = ascii_set(" \t")

fn width_of(margin: Str) -> Int {
  var width = 0
  for byte in margin.bytes {
    width += if byte == '\t' { 4 - width % 4 } else { 1 }
  }

  width
}

// The block quotes and the indentation that something starts in. Columns count from the last >.
type Nest { quotes: Int = 0, column: Int = 0, least_indent: Int = 0 }

// Returns a line's nest, and its text after any > and list markers.
fn nest_of(line: Str) -> (Nest, Str) {
  var quotes = 0, margin = line, at = line.skip(0, blanks), is_item = false
  loop {
    if margin[at..].strip_prefix(">") is some(quoted) {
      (quotes, margin, at, is_item) = (quotes + 1, quoted, quoted.skip(0, blanks), false)
    } else if marker_end(margin, at) is some(end) and margin.skip(end, blanks) > end {
      (at, is_item) = (margin.skip(end, blanks), true)
    } else {
      // Without a marker to show where the item's text starts, that may be three spaces further
      // left.
      column = width_of(margin[..at])
      return (
        Nest { quotes, column, least_indent: if is_item { column } else { column - 3 } },
        margin[at..],
      )
    }
  }
}

// Returns a later line's indent and its text, or none if it's outside the nest.
fn Nest.within(self, line: Str) -> (Int, Str)? {
  var rest = line
  for _ in 0..@quotes { rest = try rest.trim_start().strip_prefix(">") }
  at = rest.skip(0, blanks)
  indent = width_of(rest[..at])
  if at < rest.size and indent < @least_indent { none } else { (indent, rest[at..]) }
}

// What's open only makes text of the fences in it once it's closed. `first` is the first of those.
type OpenComment { nest: Nest, first: Size }
type OpenFence { nest: Nest, first: Size, symbol: u8, width: Size }

// Reads the lines between blocks.
type Prose { hidden: List<Hidden> = [], comment: OpenComment? = none, fence: OpenFence? = none }

fn Prose.is_comment(self, line: Str) -> Bool { @comment?.nest.within(line) is not none }

fn Prose.end_nests(edit self) { (@comment, @fence) = (none, none) }

fn Prose.read(edit self, line: Str, number: Int, comment: Int?) {
  if @comment is some(open) and line.contains("-->") {
    @hidden.truncate(open.first)
    return @end_nests()
  }

  if not @is_comment(line) { @comment = none }
  if @fence is some(open) {
    if open.nest.within(line) is some((indent, text)) {
      if indent <= open.nest.column + 3
          and fence_at(text, 0) is some(other)
          and other.symbol == open.symbol
          and other.width >= open.width {
        @fence = none
        if other.info.is_empty() { return @hidden.truncate(open.first) }
      }
    } else {
      @fence = none
    }
  }

  (nest, text) = nest_of(line)
  if fence_at(text, 0) is some(fence) {
    @hidden.push(Hidden { line: number, info: fence.info, comment })
    if @fence is none {
      @fence = OpenFence { nest, first: @hidden.size, symbol: fence.symbol, width: fence.width }
    }
  } else if @comment is none
      and @fence is none
      and text.starts_with("<!--")
      and not text.contains("-->") {
    @comment = OpenComment { nest, first: @hidden.size }
  }
}

pub data Outline { blocks: List<Block>, hidden: List<Hidden> }

const byte_order_mark = "\u{feff}"

// Returns the fences in order, apart from those inside a closed HTML comment or another fence.
pub fn outline(text: Str) -> Outline {
  var lines = Lines { text, at: text.size - text.trim_prefix(byte_order_mark).size }
  var found = List<Block>(), prose = Prose {}, comment: Int? = none
  loop {
    start = lines.at
    line = lines.next() else return Outline { blocks: found, hidden: prose.hidden }
    if comment is none and opens_comment(line) {
      comment = lines.number
      prose.end_nests()
    }

    if comment is none and not prose.is_comment(line) and opening_fence(line) is some(fence) {
      found.push(lines.read_block(fence, start))
      prose.end_nests()
    } else {
      prose.read(line, lines.number, comment)
      if line.contains("-->") { comment = none }
    }
  }
}

pub fn blocks(text: Str) -> List<Block> { outline(text).blocks }

// Writes a block, with a fence so long that no line of `body` can close it.
pub fn fenced(info: Str, body: Str, newline: Str) -> Text {
  var width = 3
  for line in body.split('\n') {
    if fence_of(line) is some(inner) and inner.symbol == '`' { width = max(width, inner.width + 1) }
  }

  fence = "`".repeat(width)
  lines = if body.is_empty() { "" } else { body.replace("\n", newline) + newline }
  "{fence}{info}{newline}{lines}{fence}{newline}"
}
