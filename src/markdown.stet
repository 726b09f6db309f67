// Finds the fenced blocks in Markdown, and writes new ones.

// A fenced block. The offsets count bytes from the start of the text.
pub data Block {
  line: Int,   // where the opening fence is, counting from 1
  info: Text,  // what follows the opening fence
  body: Text,  // its lines, with LF between them
  is_indented: Bool,
  is_closed: Bool,
  // The first of its lines that opens a block like it. The two would share one closing fence.
  runs_into: Int?,
  start: Size,
  end: Size,      // just after the closing fence's line
  newline: Text,  // what ends the opening fence's line
}

type Fence { symbol: u8, width: Size, indent: Size, info: Str }

const spaces = ascii_set(" ")
const digits = ascii_set("0123456789")

// Returns where a line's text starts, or none if it's so far past `margin` that it's indented code.
fn text_start(line: Str, margin: Size = 0) -> Size? {
  indent = line.skip(0, spaces)
  if indent > margin + 3 { none } else { indent }
}

// Returns where a list item's text starts, if a marker such as - or 1. is at `at`.
fn after_marker(line: Str, at: Size) -> Size? {
  last = line.skip(at, digits)
  symbol = try line.get(last)
  is_marker = if last == at { symbol is '-' | '+' | '*' } else { symbol is '.' | ')' }
  if not is_marker { return none }
  end = line.skip(last + 1, spaces)
  if 1 <= end - (last + 1) <= 4 { end } else { none }
}

fn fence_at(line: Str, indent: Size) -> Fence? {
  symbol = try line.get(indent)
  if symbol is not '`' | '~' { return none }
  end = if symbol == '`' { line.skip(indent, "`") } else { line.skip(indent, "~") }
  info = line[end..].trim()

  // A line with more backticks further on begins with inline code.
  if end - indent < 3 or (symbol == '`' and info.has('`')) { return none }
  Fence { symbol, width: end - indent, indent, info }
}

fn fence_of(line: Str, margin: Size = 0) -> Fence? { fence_at(line, try text_start(line, margin)) }

// A block may open on the same line as the list item that it's in.
fn opening_fence(line: Str) -> Fence? {
  var at = try text_start(line)
  while after_marker(line, at) is some(next) { at = next }
  fence_at(line, at)
}

fn opens_comment(line: Str) -> Bool {
  text_start(line) is some(at) and line[at..].starts_with("<!--")
}

// Returns the fence on this line, if it's of the same kind and at least as long.
fn Fence.match_on(self, line: Str) -> Fence? {
  other = try fence_of(line, @indent)
  if other.symbol == @symbol and other.width >= @width { other } else { none }
}

type Lines { text: Str, at: Size = 0, number: Int = 0 }

// Returns the next line without its ending.
fn Lines.next(edit self) -> Str? {
  if @at == @text.size { return none }
  (line, rest) = @text[@at..].cut('\n')
  @at += line.size + if rest is none { 0 } else { 1 }
  @number += 1
  line.trim_suffix("\r")
}

// Reads the rest of a block whose opening fence, at `start`, has just been read.
fn Lines.read_block(edit self, fence: Fence, start: Size) -> Block {
  line = @number
  newline = if @text[..@at].ends_with("\r\n") { "\r\n" } else { "\n" }
  var body = List<Str>(), is_closed = false, runs_into: Int? = none
  while not is_closed and @next() is some(text) {
    if fence.match_on(text) is some(other) {
      is_closed = other.info.is_empty()
      if not is_closed and runs_into is none { runs_into = @number }
    }

    if not is_closed { body.push(text) }
  }

  Block {
    line,
    info: fence.info,
    body: body.join("\n"),
    is_indented: fence.indent > 0,
    is_closed,
    runs_into,
    start,
    end: @at,
    newline,
  }
}

const byte_order_mark = "\u{feff}"

// Returns the blocks in order, apart from those that are inside an HTML comment.
pub fn blocks(text: Str) -> List<Block> {
  var lines = Lines { text, at: text.size - text.trim_prefix(byte_order_mark).size }
  var found = List<Block>(), is_in_comment = false
  loop {
    start = lines.at
    line = lines.next() else return found
    if is_in_comment or opens_comment(line) {
      is_in_comment = not line.contains("-->")
    } else if opening_fence(line) is some(fence) {
      found.push(lines.read_block(fence, start))
    }
  }
}

// Writes a block, with a fence so long that no line of `body` can close it.
pub fn fenced(info: Str, body: Str, newline: Str) -> Text {
  var width = 3
  for line in body.split('\n') {
    if fence_of(line) is some(inner) and inner.symbol == '`' { width = max(width, inner.width + 1) }
  }

  fence = "`".repeat(width)
  lines = if body.is_empty() { "" } else { body.replace("\n", newline) + newline }
  "{fence}{info}{newline}{lines}{fence}{newline}"
}
