// These play scripted consoles. There's no /proc here, so test/ tries the rest on real ones.
import exec { Script, ScriptStep }
import server/scenarios
import ./driver { trouble }
import ./memory { Trouble }

const usual = Limits { timeout: 1m, max_reply_bytes: 100 }

fn idle() -> u8 { 0 }

fn on_a_machine(scene: fn()) { scenarios.run(idle, autostart: false, scene) }

with scenarios

fn answer_to(input: Str, steps: List<ScriptStep>) -> Answer {
  opening: List<ScriptStep> = [:stdout("Welcome\n> "), :read_until("\n")]
  Exec.register_once("sh", Script { steps: opening + steps, code: 7 })
  console = Definition.custom("calc", :prompts(">", ">>"))
  enter(start(console, "", usual), input, false, usual)
}

test "a reply leaves out the banner and the prompts" {
  on_a_machine(() => {
    steps: List<ScriptStep> = [:stdout("1\n>> "), :read_until("b\n"), :stdout("2\n> "), :sleep(1h)]
    expect answer_to("a\nb", steps) == :replied("1\n2")
  })
}

test "a prompt that more output follows is part of the reply" {
  on_a_machine(() => {
    expect answer_to("a", [:stdout("> "), :sleep(10ms), :stdout("1\n> "), :sleep(1h)])
      == :replied("> 1")
  })
}

test "one empty line may finish a snippet" {
  on_a_machine(() => {
    opened: List<ScriptStep> = [:stdout(">> "), :read_until("\n")]
    expect answer_to("a", opened + [:stdout("1\n> "), :sleep(1h)]) == :replied("1")
    expect answer_to("a", opened + [:stdout(">> "), :sleep(1h)])
      is :failed(Trouble { failure: :unfinished, .. })
  })
}

test "a console that exits, hangs or floods gives no reply" {
  on_a_machine(() => {
    expect answer_to("a", [:stdout("bye")]) == :failed(Trouble {
      failure: :exited,
      reason: "the console exited with code 7",
      output: "bye",
    })

    expect answer_to("a", [:sleep(1h)])
      == :failed(trouble(:interrupted, "interrupted: it ran past --timeout"))
    expect answer_to("a", [:stdout("y\n".repeat(100) + "> "), :sleep(1h)])
      is :failed(Trouble { reason: "interrupted: it printed more than --max-reply", .. })
  })
}
