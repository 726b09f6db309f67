import ./definition
import ./samples { block, finished }
import ./stamps

fn reply_to(input: Str, reply: Str) -> Outcome {
  origin = stamps.origin(definition.built_in("bc") else panic("bc is built in"))
  :replied(reply, stamps.after(origin, input, reply))
}

test "marks follow an edit, and come back when it's undone" {
  edited = marked(notes.parse(finished().replace("2 + 3", "2 + 4")))
  expect edited == finished().replace("2 + 3", "2 + 4").replace("current", "stale")
  expect marked(notes.parse(edited.replace("2 + 4", "2 + 3"))) == finished()
}

test "a result without a snippet is marked stale, and kept" {
  expect marked(notes.parse(block("result current ab", "5"))) == block("result stale ab", "5")
}

test "a stamp that isn't one can't break the fence" {
  expect marked(notes.parse("~~~result current `\n5\n~~~\n")) == block("result stale", "5")
}

test "a reply goes beneath its snippet, with the same line endings" {
  :replied(_, stamp) = reply_to("1", "a\nb") else panic("expected a reply")
  expect placed(notes.parse("```bc run\r\n1\r\n```"), [reply_to("1", "a\nb")])
    == "```bc run\r\n1\r\n```\r\n```result current {stamp}\r\na\r\nb\r\n```\r\n"
}

test "a reply to other text isn't marked current" {
  expect placed(notes.parse(block("bc run", "2")), [reply_to("1", "1")]).contains("result stale")
}

test "a failure keeps the old text, and makes what follows it stale" {
  after = notes.parse(placed(notes.parse(finished()), [:failed(:interrupted), :not_run, :not_run]))
  expect after.snippets.map(snippet => snippet.pasted?.mark) == [:interrupted, :stale, :stale]
  expect after.snippets[0].pasted?.block.body == "5"
}

test "an error's text replaces the old text, and its mark stays through an edit" {
  text = placed(notes.parse(finished()), [:failed(:error("1\n```\noops")), :not_run, :not_run])
  after = notes.parse(text)
  expect after.snippets.map(snippet => snippet.pasted?.mark) == [:error, :stale, :stale]
  expect after.snippets[0].pasted?.block.body == "1\n```\noops"
  expect marked(notes.parse(text.replace("2 + 3", "5"))) == text.replace("2 + 3", "5")
}

table Line | text: Str {
  prose    | "prose"
  blank    | ""
  fence    | "```"
  tildes   | "~~~"
  snippet  | "```bc run\n1\n```"
  opening  | "```bc run"
  pasted   | "```result current 00\nold\n```"
  comment  | "<!--"
  end      | "-->"
  wide     | "````"
  unmarked | "~~~result\n```\n~~~"
  padded   | " ``` "
  accented | "é"
}

fn without_results(text: Str) -> Text {
  var rest = "", at = 0
  for found in markdown.blocks(text) {
    if found.info.starts_with("result") {
      rest.add(text[at..found.start])
      at = found.end
    }
  }

  rest + text[at..]
}

test "only results change, whatever the notes and the replies hold" (lines: [Line], said: [Line]) {
  text = lines.map(line => "{line.text}\n").join("")
  before = notes.parse(text) catch _ { return }
  reply = said.map(line => line.text).join("\n")
  after = placed(before, before.snippets.map(_ => reply_to("1", reply)))
  expect without_results(after) == without_results(text)
  expect notes.parse(after).snippets.all(snippet => snippet.pasted?.block.body == reply)
  expect marked(notes.parse(after)) == after
}

table Prose | text: Str {
  nothing   | ""
  spaces    | "é \t\r\r\n\n"
  example   | "````\n```result current 00\n```\n````\n"
  comment   | "<!--\n```result current 00\n```\n-->\n"
  unmarked  | "so\n```result\n```\n"
}

// This builds the notes, so it knows what's not a result without reading any Markdown.
test "any outcomes leave the rest of the notes byte for byte" (
  slots: [(Prose, Bool, Outcome)],
  is_crlf: Bool,
  ends_with_snippet: Bool,
) {
  newline = if is_crlf { "\r\n" } else { "\n" }
  snippet = block("bc run", "1").replace("\n", newline)
  var text = "\u{feff}", kept = "\u{feff}", outcomes = List<Outcome>()
  for (prose, has_result, outcome) in slots {
    kept.add(prose.text + snippet)
    text.add(prose.text + snippet + if has_result { block("result current 00", "old") } else { "" })
    outcomes.push(if outcome is :replied(reply, _) { reply_to("1", reply) } else { outcome })
  }

  if ends_with_snippet {
    kept.add(snippet)
    text.add(snippet.trim_end())
    outcomes.push(reply_to("1", "1"))
  }

  before = notes.parse(text)
  expect before.without_results() == kept
  expect notes.parse(placed(before, outcomes)).without_results() == kept
}
