// Helpers that write notes for the tests.

// Writes a fenced block.
pub fn block(info: Str, body: Str) -> Text { "```{info}\n{body}\n```\n" }
