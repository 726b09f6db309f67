import ./notes
import ./samples { block, finished }

fn freshness_of(text: Str) -> List<Bool> {
  current_replies(notes.parse(text)).map(reply => reply is not none)
}

test "prose, labels, marks and line endings make no difference" {
  text = each(
    finished(),
    "# Title\n" + finished().replace("```sh", "Prose.\n```sh"),
    finished().replace("five", "sum"),
    finished().replace("current", "stale"),
    finished().replace("\n", "\r\n"),
  )

  expect freshness_of(text) == [true, true, true]
}

test "an edit makes stale what follows it on that console, and what quotes it" {
  expect freshness_of(finished().replace("2 + 3", "3 + 2")) == [false, false, false]
  expect freshness_of(finished().replace("last * 2", "last * 3")) == [true, false, true]
  expect freshness_of(finished().replace("echo", "printf")) == [true, true, false]
}

test "so does changing run to try" {
  expect freshness_of(finished().replace("bc run\n", "bc try\n")) == [true, false, true]
}

test "a result that was edited by hand is stale" {
  expect freshness_of(finished().replace("\n10\n", "\n11\n")) == [true, false, true]
  expect freshness_of(finished().replace("\n5\n", "\n6\n")) == [false, false, false]
}

test "a new, removed or repeated snippet makes the later ones stale" {
  first = finished().lines()[..6].join("\n") + "\n"
  expect freshness_of(block("bc run", "scale = 2") + finished()) == [false, false, false, false]
  expect freshness_of(finished().trim_prefix(first)) == [false, false]
  expect freshness_of(first.replace(" five", "") + finished()) == [true, false, false, false]
}

test "a new definition makes its console's results stale" {
  expect freshness_of(block("sh define", "like: sh\ncommand: bash") + finished())
    == [true, true, false]
}

test "a failure's mark outweighs a matching stamp" {
  mark = each("interrupted", "unfinished", "exited", "error")
  expect freshness_of(finished().replace("current", mark)) == [false, false, false]
}
