fn summary(text: Str) -> List<Text> {
  blocks(text).map(block => "{block.line} {block.info}: {block.body}")
}

test "blocks are found among prose" {
  expect summary("a\n```sh run\nb\nc\n```\nd\n~~~ e \n~~~\n") == ["2 sh run: b\nc", "7 e: "]
}

test "only a bare fence of the same kind, and at least as long, closes a block" {
  expect summary("````a\n```\n~~~~\n```` b\n`````\n") == ["1 a: ```\n~~~~\n```` b"]
}

test "inline code, indented code and comments hold no blocks" {
  expect summary("```a``` b\n    ```c\n<!--\n```d\n```\n-->\n<!-- e -->\n```f\n```") == ["8 f: "]
}

test "a fence starts a block only if its line plainly shows that, and is otherwise hidden" {
  expect blocks(each("   ```", "-    ```", "1. + ```"))[0].misplacement == :off_margin
  expect outline(each("    ```", "\t```", "> ```", "-     ```", "-\t```")).hidden
    == [Hidden { line: 1, info: "", misplacement: :off_margin }]
  expect outline("<!--\n  <!--\n```").hidden[0].misplacement == :below_comment(1)
}

test "neither a tab before a fence nor a line outside its list item ends a block" {
  expect summary("- ```a\n\t```\nb\n```\n") == ["1 a: \t```\nb"]
}

test "a block knows its place and its line ending" {
  text = "\u{feff}```a\r\nb\r\n```\r\nrest"
  [block] = blocks(text) else panic("expected one block")
  expect text[block.start..block.end] == "```a\r\nb\r\n```\r\n"
  expect block.body == "b" and block.newline == "\r\n"
}

test "a block without a closing fence runs to the end" {
  [block] = blocks("```a\nb") else panic("expected one block")
  expect not block.is_closed and block.body == "b"
}

table Awkward | text: Str {
  word        | "x"
  newline     | "\n"
  space       | " "
  backticks   | "```"
  backtick    | "`"
  tildes      | "~~~"
  comment     | "<!--"
}

test "whatever is put in a block reads back" (pieces: List<Awkward>, is_crlf: Bool) {
  body = pieces.map(piece => piece.text).join("")
  text = fenced("result", body, if is_crlf { "\r\n" } else { "\n" })
  [block] = blocks(text + "prose") else panic("expected one block")
  expect block.body == body and block.end == text.size and block.runs_into is none
}

test "any text can be read" (text: Text) { _ = blocks(text) }
