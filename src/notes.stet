// Reads the snippets, results and console definitions out of a researcher's notes.
import ./definition { Definition }
import ./markdown { Block, Hidden, Misplacement }

pub type Notes {
  pub readonly text: Text,
  pub readonly consoles: Map<Text, Definition>,  // those that have snippets
  pub readonly snippets: List<Snippet>,
  pub readonly orphans: List<Pasted>,  // results that no longer have a snippet directly above them
}
  // A snippet's parts are its block's text, split at every quote.
  claim every snippet in @snippets {
    written(snippet.parts) == snippet.block.body
      and misses_no_quote(snippet.block.body, snippet.parts)
  }

  // A quote leads to the snippet above that has its label, and nowhere only if there's none.
  claim every at, snippet in @snippets {
    every part in snippet.parts {
      if part is :quote(label, source) {
        (source is not some(quoted) or quoted < at)
          and every above in 0..at { (source == above) == (@snippets[above].label == label) }
      }
    }
  }

pub data Snippet {
  block: Block,
  console: Text,
  expects_errors: Bool,  // whether it says `try`, to a console whose errors are noticed
  label: Text?,
  parts: List<Part>,
  pasted: Pasted?,
}

// A quote's `source` is the index of the snippet above that has its label, if there is one.
pub type Part = text(Text) | quote(label: Text, source: Size?)

// A result block, as it stands in the notes.
pub data Pasted { block: Block, mark: Mark, stamp: Text? }

pub type Mark = current | stale | interrupted | unfinished | exited | error

pub fn Mark.is_failure(self) -> Bool { self is not :current | :stale }

// Returns the index of the nearest snippet above that's for the same console.
pub fn Notes.previous(self, at: Size) -> Size? {
  require at < @snippets.size
  claim if result is some(found) {
    found < at and @snippets[found].console == @snippets[at].console
  }

  claim every between in 0..at {
    if @snippets[between].console == @snippets[at].console {
      result is some(found) and between <= found
    }
  }

  @snippets[..at].find_last_where(other => other.console == @snippets[at].console)
}

// Returns the text without its result blocks. A result can only go on a new line, so a snippet at
// the very end counts as having its line ending.
pub fn Notes.without_results(self) -> Text {
  results = @snippets.filter_map(snippet => snippet.pasted) + @orphans
  var rest = "", at = 0
  for pasted in results.sorted_by(each => each.block.start) {
    rest.add(@text[at..pasted.block.start])
    at = pasted.block.end
  }

  rest.add(@text[at..])
  if @snippets.last()?.block is some(last)
      and last.end == @text.size
      and not @text.ends_with("\n") {
    rest.add(last.newline)
  }

  rest
}

pub data Mistake { line: Int, reason: Text }

fn mistake(block: Block, reason: Str) -> Mistake { Mistake { line: block.line, reason } }

spec fn spells_label(word: [u8]) -> Bool {
  word.size > 0 and every c in word { c is 'a'..='z' | 'A'..='Z' | '0'..='9' | '_' | '-' }
}

fn is_label(word: Str) -> Bool {
  claim result == spells_label(word)

  not word.is_empty() and word.bytes.all(c => c.is_letter() or c.is_digit() or c is '_' | '-')
}

// How these parts are written in the notes.
spec fn written(parts: [Part]) -> [u8] {
  parts.flat_map(part => match part {
    :text(text) => text.bytes
    :quote(label, _) => `{{=`.bytes + label.bytes + `}}`.bytes
  })
}

// Whether a {{=LABEL}} starts at `at`.
spec fn has_quote_at(body: [u8], at: Int) -> Bool {
  appears_at(body, `{{=`, at) and any end in at + 3..body.size {
    spells_label(body[at + 3..end]) and appears_at(body, `}}`, end)
  }
}

// Whether each {{=LABEL}} that starts within these parts of `body` is a quote, and not text.
spec fn misses_no_quote(body: [u8], parts: [Part]) -> Bool {
  last = parts.last() else return true
  earlier = parts[..parts.size - 1]
  misses_no_quote(body, earlier)
    and (last is :quote(_, _)
      or every at in written(earlier).size..written(parts).size { not has_quote_at(body, at) })
}

// Splits a snippet at each {{=LABEL}}.
fn parts_of(body: Str, labels: Map<Text, Size>) -> List<Part> {
  // Nothing is lost, added or moved, and no quote is left as text.
  claim written(result) == body
  claim misses_no_quote(body, result)

  // Each quote names a label, and leads to the snippet that has it.
  claim every part in result {
    if part is :quote(label, source) { spells_label(label) and source == labels.get(label) }
  }

  var parts = List<Part>(), rest = body
  while rest.cut_text(`{{=`) is (before, some(after)) {
    invariant written(parts) + rest == body
    invariant misses_no_quote(body, parts)

    spec start = body.size - rest.size
    prove rest == body[start..]
    prove every at in 0..before.size { not appears_at(rest, `{{=`, at) }

    parts.push(:text(before))
    if after.cut_text(`}}`) is (label, some(tail)) and is_label(label) {
      parts.push(:quote(label, labels.get(label)))
      rest = tail
    } else {
      // A label has no }, so if the first }} doesn't end one, no later one does.
      spec open = start + before.size

      prove every end in open + 3..body.size {
        not (spells_label(body[open + 3..end]) and appears_at(body, `}}`, end))
      }

      parts.push(:text(`{{=`))
      rest = after
    }
  }

  prove every at in 0..rest.size { not appears_at(rest, `{{=`, at) }

  parts.push(:text(rest))
  parts
}

// Returns the reply that a part quotes. `replies` has one entry for each snippet above.
fn quoted(source: Size?, replies: [Text?]) -> Str? { try replies.get(try source) }

// Returns the label of the first quote that has no reply.
pub fn Snippet.missing_quote(self, replies: [Text?]) -> Text? {
  for part in @parts {
    if part is :quote(label, source) and quoted(source, replies) is none { return label }
  }

  none
}

// What a part stands for, if anything.
spec fn meaning(part: Part, replies: [Text?]) -> Text? {
  match part {
    :text(text) => text
    :quote(_, some(source)) if source < replies.size => replies[source]
    :quote(_, _) => none
  }
}

pub spec fn Snippet.can_be_filled(self, replies: [Text?]) -> Bool {
  opaque
  every part in @parts { meaning(part, replies) is not none }
}

// The snippet's own text, with the whole reply in place of each quote.
pub spec fn Snippet.filled(self, replies: [Text?]) -> [u8] {
  opaque
  @parts.flat_map(part => (meaning(part, replies) else "").bytes)
}

// Returns what the console is to be told, or none if a quote has no reply.
pub fn Snippet.input(self, replies: [Text?]) -> Text? {
  claim (result is not none) == @can_be_filled(replies)
  claim if result is some(input) { input == @filled(replies) }

  var input = ""
  for part in @parts {
    match part {
      :text(text) => input.add(text)
      :quote(_, source) => input.add(try quoted(source, replies))
    }
  }

  input
}

type Reader {
  notes: Notes,
  defined: Map<Text, Definition> = Map(),
  labels: Map<Text, Size> = Map(),
}
  claim every label, at in @labels {
    at < @notes.snippets.size and @notes.snippets[at].label == label
  }

  claim every at, snippet in @notes.snippets {
    if snippet.label is some(label) { @labels.get(label) == at }
  }

// After a missing fence, prose would pass for part of a result or a snippet, and snippets for
// prose.
fn check_closed(block: Block) {
  if block.runs_into is some(line) {
    fail mistake(block, "this block isn't closed before the fence on line {line}")
  }

  if not block.is_closed { fail mistake(block, "this block is never closed") }
}

// Any fence may be misplaced, but it's only a mistake in one that would be used.
fn check_place(line: Int, misplacement: Misplacement?) {
  reason = match misplacement else return {
    :off_margin => "this block has to start at the left margin"
    :below_comment(start) => "this block is below the <!-- on line {start}, which is never closed"
  }

  fail Mistake { line, reason }
}

spec fn names_console(words: [[u8]]) -> Bool {
  words.size >= 2
    and words[0] != "result"
    and (words[1] == "run" or words[1] == "try" or words[1] == "define")
}

// Whether this would start a snippet or a definition, if it weren't hidden. A hidden result is
// only text, since it's never read or written.
fn is_left_out(fence: Hidden) -> Bool {
  claim result == names_console(fence.info.word_list())

  fence.info.words().list() is [name, "run" | "try" | "define", ..] and name != "result"
}

// A terminal would take these as keys such as Ctrl-C, and not as text.
pub fn has_control_character(text: Str) -> Bool {
  text.bytes.any(c => (c < ' ' and c is not '\n' | '\t') or c == 0x7f)
}

fn Reader.add_definition(edit self, block: Block, name: Str) {
  check_place(block.line, block.misplacement)
  if @defined.has(name) or @notes.consoles.has(name) {
    fail mistake(block, "{name} is already defined or used above")
  }

  @defined[name] = definition.parse(block.body) catch e { fail mistake(block, e.reason) }
}

fn Reader.add_snippet(edit self, block: Block, console: Str, is_try: Bool, label: Str?) {
  claim @notes.text == old @notes.text and @notes.orphans == old @notes.orphans
  claim if succeeds {
    @notes.snippets.last() is some(new)
      and @notes.snippets == old @notes.snippets + [new]
      and new.block == block
      and new.console == console
      and new.expects_errors == (is_try and @notes.consoles.get(console) is some(:built_in(_)))
      and new.label == label
      and new.pasted is none
  }

  check_place(block.line, block.misplacement)
  if has_control_character(block.body) {
    fail mistake(block, "this snippet has a control character")
  }

  if not @notes.consoles.has(console) {
    @notes.consoles[console] = @defined.get(console)
      else definition.built_in(console)
      else fail mistake(block, "{console} isn't built in or defined above")
  }

  parts = parts_of(block.body, @labels)
  if label is some(name) {
    if not is_label(name) {
      fail mistake(block, "a label has only letters, digits, _ and -")
    }

    if @labels.has(name) {
      fail mistake(block, "the label {name} is already used above")
    }

    @labels[name] = @notes.snippets.size
  }

  expects_errors = is_try and @notes.consoles.get(console) is some(:built_in(_))
  @notes.snippets.push(Snippet { block, console, expects_errors, label, parts, pasted: none })
}

fn Reader.add_result(edit self, block: Block, mark: Mark?, word: Str?) {
  claim @notes.text == old @notes.text and @notes.snippets.size == old @notes.snippets.size
  claim every at, snippet in @notes.snippets {
    snippet == Snippet { ..old @notes.snippets[at], pasted: snippet.pasted }
  }

  claim every other: Block {
    if @notes.has_result(other) { (old @notes).has_result(other) or other == block }
  }

  stamp = if word is some(hex) and hex.bytes.all(c => c.to_digit(16) is not none) {
    word
  } else {
    none
  }

  pasted = Pasted { block, mark: mark else :stale, stamp }
  if edit @notes.snippets.last() is some(snippet)
      and @notes.text[snippet.block.end..block.start].is_blank() {
    check_place(block.line, block.misplacement)
    snippet.pasted = pasted
  } else if mark is not none {
    check_place(block.line, block.misplacement)
    @notes.orphans.push(pasted)
  }
}

// The word at `at` after a block's opening fence, or nothing.
spec fn word_of(block: Block, at: Int) -> [u8] { block.info.word_list().get(at) else [] }

spec fn is_snippet(block: Block) -> Bool {
  (word_of(block, 1) == "run" or word_of(block, 1) == "try") and word_of(block, 0) != "result"
}

// Whether the snippets are those among `blocks`, in order, each for the console that it names. Only
// one that says `try` may expect errors.
spec fn has_snippets_of(notes: Notes, blocks: [Block]) -> Bool {
  notes.snippets.map(snippet => snippet.block) == blocks.filter(is_snippet)
    and every snippet in notes.snippets {
      snippet.console == word_of(snippet.block, 0)
        and (snippet.label else "") == word_of(snippet.block, 2)
        and (not snippet.expects_errors or word_of(snippet.block, 1) == "try")
    }
}

// Whether this block is one of the notes' results.
pub spec fn Notes.has_result(self, block: Block) -> Bool {
  (any orphan in @orphans { orphan.block == block })
    or any snippet in @snippets { snippet.pasted?.block == block }
}

pub fn parse(text: Str) -> Notes {
  claim if succeeds {
    result.text == text and has_snippets_of(result, markdown.blocks(text))
  }

  // Every block has a closing fence of its own.
  claim if succeeds {
    every block in markdown.blocks(text) { block.is_closed and block.runs_into is none }
  }

  // No snippet or definition is left out without a word.
  claim if succeeds {
    every fence in markdown.outline(text).hidden { not names_console(fence.info.word_list()) }
  }

  // Nothing is taken for a result but a closed block that says it's one.
  claim every block: Block {
    if succeeds and result.has_result(block) {
      markdown.blocks(text).has(block) and block.is_closed and word_of(block, 0) == "result"
    }
  }

  var reader = Reader { notes: Notes { text, consoles: Map(), snippets: [], orphans: [] } }
  outline = markdown.outline(text)
  blocks = outline.blocks
  left_out = outline.hidden.first_where(is_left_out)
  for at, block in blocks {
    invariant reader.notes.text == text and has_snippets_of(reader.notes, blocks[..at])
    invariant every other: Block {
      if reader.notes.has_result(other) {
        blocks.has(other) and other.is_closed and word_of(other, 0) == "result"
      }
    }

    // The first mistake is the one that's named.
    if left_out is some(fence) and fence.line < block.line {
      check_place(fence.line, fence.misplacement)
    }

    check_closed(block)
    words = block.info.words().list()
    prove words.size == block.info.word_list().size
    prove every i in 0..words.size { words[i] == word_of(block, i) }
    prove blocks[..at + 1].filter(is_snippet)
      == blocks[..at].filter(is_snippet) + if is_snippet(block) { [block] } else { [] }
    match words {
      ["result"] => reader.add_result(block, none, none)
      ["result", mark, ..] => reader.add_result(block, Mark.from_name(mark), words.get(2))
      [name, "define"] => reader.add_definition(block, name)
      [console, "run" | "try"] | [console, "run" | "try", _] =>
        reader.add_snippet(block, console, words[1] == "try", words.get(2))
      [_, "run" | "try" | "define", ..] =>
        fail mistake(block, "there are too many words after the fence")
      else => {}
    }
  }

  if left_out is some(fence) { check_place(fence.line, fence.misplacement) }
  reader.notes
}
