import ./samples { block }

test "only blocks that say run or try are snippets" {
  notes = parse(
    "prose\n"
      + block("python", "no")
      + block("bc run", "1 + 1")
      + block("sh run x", ":")
      + block("bc try", "2")
  )
  expect notes.snippets.map(snippet => (snippet.block.line, copy snippet.console))
    == [(5, "bc"), (8, "sh"), (11, "bc")]
  expect notes.consoles.keys() == ["bc", "sh"]
}

test "try is the same as run in a console that has settings of its own" {
  defined = block("like define", "like: sh") + block("own define", "like: sh\ncommand: ksh")
  infos: List<Str> = ["sh run", "sh try", "like try x", "own try y"]
  notes = parse(defined + infos.map(info => block(info, ":")).join(""))
  expect notes.snippets.map(snippet => snippet.expects_errors) == [false, true, true, false]
  expect notes.snippets[2].label == "x"
}

test "a console can be defined, even in place of a built-in one" {
  notes = parse(block("bc define", "command: mine\nprompt: >") + block("bc run", "1"))
  expect notes.consoles.get("bc") is some(:custom("mine", _))
}

test "a result belongs to the snippet directly above it" {
  result = block("result current abc", "2")
  notes =
    parse(block("bc run", "1") + "\n" + result + result + block("bc run", "2") + "so\n" + result)
  pasted = notes.snippets[0].pasted else panic("expected a result")
  expect pasted.mark == :current and pasted.stamp == "abc" and pasted.block.body == "2"
  expect notes.snippets[1].pasted is none
  expect notes.orphans.map(orphan => orphan.block.line) == [8, 15]
}

test "without their results, notes keep all else" {
  kept = ["\u{feff}a\r\n" + block("bc run", "1") + "\n", "b\n", block("result", "prose") + "c"]
  expect parse(kept.join(block("result current 0", "2"))).without_results() == kept.join("")
  expect parse("```bc run\r\n1\r\n```").without_results() == "```bc run\r\n1\r\n```\r\n"
}

test "an unmarked result is stale under a snippet, and prose anywhere else" {
  notes = parse(block("bc run", "1") + block("result", "1") + block("result", "2"))
  expect notes.snippets[0].pasted?.mark == :stale
  expect notes.orphans.is_empty()
}

test "a quote is replaced by the reply, which isn't searched for more quotes" {
  notes = parse(block("bc run a", "1") + block("sh run", `{{a}} {{= a}} {{={{=a}}!`))
  expect notes.snippets[1].input([`{{=a}}`]) == `{{a}} {{= a}} {{={{=a}}!`
  expect notes.snippets[1].input(["7"]) == `{{a}} {{= a}} {{=7!`
  expect notes.snippets[1].input([none]) is none
  expect notes.snippets[1].missing_quote([none]) == "a"
}

table Scrap | text: Str {
  quote     | `{{=a}}`
  opening   | `{{=`
  closing   | `}}`
  left      | `{`
  right     | `}`
  equals    | "="
  letter    | "a"
  newline   | "\n"
}

test "each quote is filled in, whatever is around it" (scraps: List<Scrap>) {
  body = scraps.map(scrap => scrap.text).join("")
  input = parse(block("bc run a", "1") + block("sh run", body)).snippets[1].input(["é"])
  has_other_label = body.split_text(`{{=aa`)
    .list()[1..]
    .any(rest => { rest[rest.skip(0, "a")..].starts_with(`}}`) })

  expect input == if has_other_label { none } else { body.replace(`{{=a}}`, "é") }
}

test "a snippet can't quote itself or one below" {
  notes = parse(block("bc run a", `{{=a}}`) + block("bc run", `{{=b}}`) + block("bc run b", "1"))
  expect notes.snippets[0].input(["1", "2", "3"]) is none
  expect notes.snippets[1].input(["1", "2", "3"]) is none
}

fn refusal(text: Str) -> Text {
  _ = parse(text) catch e { return "{e.line}: {e.reason}" }
  "accepted"
}

test "a mistake in the notes is named, with its line" {
  one = block("bc run a", "1")
  expect refusal(one + "```bc run\n1") == "4: this block is never closed"
  expect refusal(one + "```result\nprose") == "4: this block is never closed"
  expect refusal(" " + one) == "1: this block has to start at the left margin"
  expect refusal("- ```bc run\n  1\n  ```") == "1: this block has to start at the left margin"
  expect refusal(one + one) == "4: the label a is already used above"
  expect refusal(block("bc run a.b", "1")) == "1: a label has only letters, digits, _ and -"
  expect refusal(block("bc run a b", "1")) == "1: there are too many words after the fence"
  expect refusal(block("bc try a b", "1")) == "1: there are too many words after the fence"
  expect refusal(block("abacus run", "1")) == "1: abacus isn't built in or defined above"
  expect refusal(block("bc run", "1\u{3}")) == "1: this snippet has a control character"
  expect refusal(one + block("bc define", "like: sh")) == "4: bc is already defined or used above"
  expect refusal(block("x define", "prompt: >")) == "1: a console needs a command"
}

test "code in a list, or an example of a comment, hides no snippet" {
  prose = each("- ```text\n  hi\n  ```\n\n", "\n    <!-- opens a comment\n\n")
  notes = parse(block("bc run", "x = 1") + prose + block("bc run", "x = 2") + "a --> b\n")
  expect notes.snippets.map(snippet => copy snippet.block.body) == ["x = 1", "x = 2"]
}

// Each is whole by itself in CommonMark, and shows no snippet.
table Passage      | text: Str {
  words            | "1. a --> b"
  code             | "```c\n- ```\n<!--\n```"
  example          | "````\n```bc run\n0\n```\n````"
  indented_fence   | "    ```"
  indented_comment | "    <!--"
  tabbed_comment   | "\t<!--"
  comment          | "  <!--\n```bc run\n0\n```\n-->"
  quotation        | "> ```c\n> 0\n> ```"
  under_item       | "- a\n  ```c\n  0\n  ```"
  loosely_closed   | "- a\n  ```c\n  0\n    ```"
  bullet           | "- ```c\n  0\n  ```"
  star             | " * ~~~\n   0\n   ~~~"
  numbered         | "1. ```c\n   0\n   ```"
  wide_number      | "10)  ```c\n     0\n     ```"
  nested           | "+ 1. ```c\n     0\n     ```"
  not_an_item      | "-```c"
}

test "the snippets are just those that a reader sees" (between: [(Passage, Passage)]) {
  var text = ""
  for at, (first, second) in between {
    text.add("{first.text}\n\nso\n\n{second.text}\n\n" + block("bc run", "{at + 1}") + "\n")
  }

  expect parse(text).snippets.map(snippet => copy snippet.block.body)
    == List.filled_by(between.size, at => "{at + 1}")
}

test "a result that has lost its closing fence doesn't take in what follows" {
  text = block("bc run", "1") + "```result current 00\n1\n\nMy prose.\n\n" + block("bc run", "2")
  expect refusal(text) == "4: this block isn't closed before the fence on line 9"
}

table Fenced | opening: Str           | closing: Str {
  snippet    | "```bc run"            | "```"
  pasted     | "```result current 00" | "```"
  wide       | "````result stale"     | "````"
  code       | "```c"                 | "```"
  bare       | "```"                  | "```"
  tildes     | "~~~c"                 | "~~~"
}

test "notes that have lost any one closing fence are refused" (
  above: [Fenced],
  damaged: Fenced,
  below: [Fenced],
) {
  [before, after] = [above, below].map(kinds => {
    kinds.map(kind => "{kind.opening}\n1\n{kind.closing}\nprose\n").join("")
  }) else panic("expected two texts")

  expect refusal("{before}{damaged.opening}\n1\n{damaged.closing}\nprose\n{after}") == "accepted"
  expect refusal("{before}{damaged.opening}\n1\nprose\n{after}") != "accepted"
}

test "a snippet isn't left out for being in a list, in a quote or below an open comment" {
  (middle, expected): (Str, Str) = each(
    (
      "1. Then:\n\n    ```python run\n    x=2\n    ```",
      "7: this block has to start at the left margin",
    ),
    ("> ```python run\n> x=2\n> ```", "5: this block has to start at the left margin"),
    (
      "<!-- to do\n\n```python run\nx=2\n```",
      "7: this block is below the <!-- on line 5, which is never closed",
    ),
  )

  expect refusal(block("python run", "x=1") + "\n{middle}\n\n" + block("python run", "x"))
    == expected
}

// What's in front of a block's first line, and of its others.
table Margin | first: Str | rest: Str {
  one        | " "        | " "
  four       | "    "     | "    "
  tab        | "\t"       | "\t"
  quote      | "> "       | "> "
  tight      | ">"        | ">"
  bullet     | "- "       | "  "
  tabbed     | "*\t"      | " \t"
  numbered   | "10. "     | "    "
  wide       | "+     "   | "      "
}

fn inside(margins: [Margin], text: Str) -> Text {
  (first, rest) = (margins.map(margin => margin.first), margins.map(margin => margin.rest))
  first.join("") + text.replace("\n", "\n" + rest.join(""))
}

table Runnable | text: Str {
  snippet      | "```bc run\n2\n```"
  labeled      | "~~~~ bc try x\n\n2\n~~~~"
  definition   | "```calc define\nlike: bc\n```"
}

// Returns notes with a snippet at each end, and the line where `middle` starts.
fn around(above: [Passage], middle: Str) -> (Text, Int) {
  start = block("bc run", "1") + above.map(passage => "{passage.text}\n\nso\n\n").join("")
  ("{start}{middle}\n\n" + block("bc run", "3"), start.count("\n") + 1)
}

test "wherever a snippet or a definition is, it's used or its line is named" (
  above: [Passage],
  margins: [Margin],
  runnable: Runnable,
  is_crlf: Bool,
) {
  // An example that's just above, in the same place, hides nothing.
  example = each("", "````\n```bc run\n````\n", "<!--\n```\n-->\n", "```c\n```\n")
  (text, line) = around(above, inside(margins, example + runnable.text))
  said = refusal(if is_crlf { text.replace("\n", "\r\n") } else { text })
  if margins.is_empty() {
    expect said == "accepted"
  } else {
    expect said == "{line + example.count("\n")}: this block has to start at the left margin"
  }
}

test "nor is one hidden by a comment that's never closed" (
  above: [Passage],
  margins: [Margin],
  runnable: Runnable,
) {
  prose = each("", "```c\n```\n", "````\n```bc run\n````\n", "<!-- again\n", "`````\n")
  (text, line) = around(above, "<!--\n{prose}" + inside(margins, runnable.text))
  expect refusal(text).starts_with("{line + 1 + prose.count("\n")}: ")
}

test "inside a closed comment or a longer fence, it's only text" (
  above: [Passage],
  outer: [Margin],
  inner: [Margin],
  runnable: Runnable,
) {
  (opening, closing): (Str, Str) =
    each(("<!-- a", "b -->"), ("`````md", "`````"), ("~~~~~", "~~~~~"))
  (text, _) = around(above, inside(outer, "{opening}\n{inside(inner, runnable.text)}\n{closing}"))
  expect parse(text).snippets.map(snippet => copy snippet.block.body) == ["1", "3"]
}
