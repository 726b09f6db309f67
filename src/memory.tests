import ./definition
import ./fake_consoles { FakeConsoles }

with Consoles = FakeConsoles.new()

fn told_a_and_b() -> Memory {
  var memory = Memory.start("bc", definition.parse("like: bc"))
  for input in ["a", "b"] {
    if memory.state is :trusted { expect memory.tell(input, false) is none }
  }

  memory
}

test "a console recalls what it was told, and carries on only from the end" {
  memory = told_a_and_b()
  expect memory.told.map(exchange => copy exchange.reply) == ["<a>", "<a,b>"]
  expect memory.step(1, "b", false) == :recall
  expect memory.step(1, "c", false) == :restart
  expect memory.step(1, "b", true) == :restart
  expect memory.step(2, "c", false) == :tell
}

test "after an interruption or a death, it only recalls" {
  var memory = told_a_and_b()
  if each(true, false) {
    Consoles.enter.answer_next(each(:canceled, :timed_out, :answered(:failed(interrupted()))))
    if memory.state is :trusted { expect memory.tell("c", false) is not none }
  } else {
    _ = Consoles.stop("bc")
    memory.check_alive()
  }

  expect memory.step(1, "b", false) == :recall
  expect memory.step(2, "c", false) == :restart
}
