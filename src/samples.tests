// Helpers that write notes for the tests.
import ./definition
import ./stamps

// Writes a fenced block.
pub fn block(info: Str, body: Str) -> Text { "```{info}\n{body}\n```\n" }

// Notes with current results. The sh console quotes the first of bc's.
pub fn finished() -> Text {
  first = stamps.after(origin_of("bc"), "2 + 3", "5")
  [
    block("bc run five", "2 + 3"),
    block("result current {first}", "5"),
    block("bc run", "last * 2"),
    block("result current {stamps.after(first, "last * 2", "10")}", "10"),
    block("sh run", `echo is {{=five}}`),
    block("result current {stamps.after(origin_of("sh"), "echo is 5", "is 5")}", "is 5"),
  ].join("")
}

fn origin_of(console: Str) -> Text {
  stamps.origin(definition.built_in(console) else panic("expected a built-in console"))
}
