test "a snippet's own .bail is overruled at once" {
  line = each(".bail off", ".bai 0", `. "bail" no`, `.\142ail off`, ".read a.sql")
  expect script("select 1;\n{line}\nselect 2;", false)
    == Script { lines: [bail_on, "select 1;", line, bail_on, "select 2;"] }
  expect script(line, true) == Script { lines: [bail_off, line, bail_off] }
}

test "a line that exits is kept apart, and ends the script" {
  above =
    each("", "select ';\n';", "# don't", ".print it's", "-- it's", "select 1\n GO -- on", "/*\n*/")
  line = each(".exit 1", ".ex", ".q")
  expect script("{above}\n{line}\nselect 2;", false).exit == line
  expect script("{above}\n{line}\nselect 2;", false).lines.join("\n")
    == "{bail_on}\n{above}\n.output"
}

test "nothing within a statement is taken for a command" {
  above = each(
    "select t",
    "select ';",
    "select 1 as [a;",
    "select \"a;",
    "select 1; /*/",
    "select 1 -- ;",
    "select '\ngo",
  )
  input = "{above}\n.read\n.quit"
  expect script(input, false) == Script { lines: [bail_on] + input.lines().map(line => copy line) }
}

test "an interruption is told from an error that names one" {
  expect was_interrupted("1\nRuntime error near line 12: interrupted (9)")
  expect not was_interrupted("Parse error near line 2: no such table: interrupted (9)")
  expect not was_interrupted("Runtime error near line 2: interrupted (9) (19)")
}

test "only a command that may open a database has a part to itself, and not in a try" {
  line = each(".open a.db", ".op", `."\157pen" a.db`, ".read a.sql")
  lines: List<Text> = ["select '", ".open", "';", line, ".output"]
  above = Part { text: "select '\n.open\n';\n", may_open: false }
  expect parts(lines, false)
    == Parts { leading: [above, Part { text: "{line}\n", may_open: true }], rest: ".output\n" }
  expect parts(lines, true).leading.is_empty()
}

test "the message is seen however it's cut, and whatever is around it" (
  before: List<u8>,
  after: List<u8>,
  chunk_size: u8,
) {
  var watch = Watch.new()
  printed = concat([before, `Error: unable to open database "a.db": no`, after])
  for chunk in printed.chunks(Int(chunk_size) + 1) { watch.add(chunk) }
  expect watch.has_seen("a.db")
  expect watch.has_seen("b.db") == printed.contains(cannot_open + "b.db")
}

test "the active connection is found among the others" {
  expect active_name(".connection\n       0: a.db\nACTIVE 1: b: c.db\n       2: d.db") == "b: c.db"
}
