fn seen(printed: [u8]) -> Transcript {
  var transcript = Transcript.new()
  transcript.add(printed)
  transcript
}

test "colors, titles and other controls are left out" {
  expect seen("\u{1b}[1;31mred\u{1b}[0m\u{1b}(B\u{7}\u{0}\t!").text() == "red\t!"
  expect seen("\u{1b}]0;title\u{7}a\u{1b}]8;;link\u{1b}\\b").text() == "ab"
  expect seen("\u{1b}]never ended\nnext").text() == "\nnext"
}

test "a line that's drawn again keeps its last form" {
  expect seen("a\r\n10%\r50%\r\u{1b}[K100%\r\n").text() == "a\n100%"
  expect seen("a\né\u{8}\u{8}b").text() == "a\nb"
}

test "spaces go from the ends of lines, and bad bytes are replaced" {
  expect seen(concat(["  a \n\n", [0xff], " \n\n"])).text() == "  a\n\n\u{fffd}"
}

test "a prompt has to be on the last line, and may follow output there" {
  expect not seen(">>> \n").ends_with_prompt(">>>")
  var transcript = seen("1\n2>>> \u{1b}[0m")
  expect transcript.ends_with_prompt(">>>")
  transcript.remove(">>>")
  expect transcript.text() == "1\n2"
}

test "any output gives plain text, wherever it's cut" (first: List<u8>, second: List<u8>) {
  var transcript = seen(first)
  transcript.add(second)
  expect transcript.text() == seen(first + second).text()
  expect transcript.text().bytes.all(c => (c >= ' ' and c != 0x7f) or c is '\n' | '\t')
}
