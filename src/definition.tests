test "a definition gives prompts or a probe" {
  expect parse("command: calc -x: y\n\nprompt: > \ncontinuation: ...")
    == :custom("calc -x: y", :prompts(">", "..."))
  expect parse("command: dc\nprobe: [\{token}]P") == :custom("dc", :probe(`[{token}]P`))
}

test "a definition can start from a built-in one" {
  name = each("bc", "python", "sh", "sqlite")
  expect parse("like: {name}") == built_in(name)
  expect parse("like: sqlite\ncommand: sqlite3 -batch my.db")
    == :custom("sqlite3 -batch my.db", :probe(`.print {token}`))
}

// What's proved about prompts is about the built-in consoles' marked ones.
test "each of the four names stands for its built-in console" {
  name = each("bc", "python", "sh", "sqlite")
  expect built_in(name) is some(:built_in(console)) and console.name == name
}

test "sh's own prompts go only with its own command" {
  expect parse("like: sh") == built_in("sh")
  expect parse("like: sh\ncommand: ksh") == :custom("ksh", :prompts(`{token}>`, `{token}+`))
  expect parse("like: sh\nprompt: >")
    == :custom(`ENV= PS1='{token}>' PS2='{token}+' sh -i +m`, :prompts(">", none))
}

fn refusal(body: Str) -> Text {
  _ = parse(body) catch e { return e.reason }
  "accepted"
}

test "a mistake in a definition is named" {
  expect refusal("calc") == "expected SETTING: VALUE"
  expect refusal("promt: >") == "there's no setting called promt"
  expect refusal("prompt: >\nprompt: $") == "prompt is set twice"
  expect refusal("prompt: ") == "prompt is empty"
  expect refusal("prompt: >") == "a console needs a command"
  expect refusal("command: a") == "a console needs a prompt or a probe"
  expect refusal("prompt: >\ncontinuation: >") == "the two prompts have to differ"
  expect refusal("continuation: >") == "a continuation needs a prompt"
  expect refusal("prompt: >\nprobe: p") == "a console has prompts or a probe, and not both"
  expect refusal("probe: p") == `the probe has to print {token}`
  expect refusal("like: abacus") == "abacus isn't a built-in console"
}
