// Returns the patience that's left after `count` turns like this one, which are `gap` apart.
fn after_turns(count: Int, gap: Duration, turn: Turn) -> Patience {
  start = Clock.monotonic()
  var patience = Patience.new(start)
  for number in 1..=count { patience.note(turn, start + gap * number) }
  patience
}

const reading = Sight { wants_input: true }

test "a prompt is believed at once if the console wants input, and otherwise after a quiet spell" {
  expect after_turns(1, 1ms, Turn { sight: reading }).believes_prompt()
  expect not after_turns(49, 1ms, Turn {}).believes_prompt()
  expect after_turns(50, 1ms, Turn {}).believes_prompt()
}

test "a console that works, prints or is typed at is neither at its prompt nor stuck" {
  turn = each(
    Turn { sight: Sight { may_have_worked: true } },
    Turn { sight: reading, has_read: true },
    Turn { sight: reading, has_typed: true },
  )

  patience = after_turns(100, 100ms, turn)
  expect not patience.believes_prompt() and not patience.has_run_out()
}

test "a console is stuck after it's seen to want input for a second, whatever its jobs print" {
  turn = Turn { sight: Sight { ..reading, only_jobs_print: true }, has_read: each(false, true) }
  expect not after_turns(9, 100ms, turn).has_run_out()
  expect after_turns(10, 100ms, turn).has_run_out()

  // The keeper was held up between these turns, and saw little.
  expect not after_turns(9, 1h, turn).has_run_out()
}
