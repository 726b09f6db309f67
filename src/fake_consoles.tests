// Consoles whose every reply gives away all that they've been told, so that a test can see a
// snippet that was skipped, repeated or run out of order.
import ./definition { Definition }
import ./memory { Consoles, Trouble }

pub shared type FakeConsoles {
  pub heard: Map<Text, List<Text>> = Map(),
  pub log: List<Text> = [],
  pub rolls: Int = 0,
  pub hangs: Bool = true,  // whether the snippet "hang" is interrupted
}

pub fn FakeConsoles.new() -> FakeConsoles { FakeConsoles {} }

pub FakeConsoles is Consoles {
  fn start(edit self, name: Str, console: Definition) -> Consoles.start {
    if console is :custom("missing", _) {
      return :failed(Trouble { failure: :exited, reason: "it exited" })
    }

    @log.push("start {name}")
    @heard[name] = []
    :started
  }

  // The snippet "roll" has a different reply each time, and "slip" has an error.
  fn enter(edit self, name: Str, input: Str, expects_errors: Bool) -> Consoles.enter {
    @log.push(if expects_errors { "{name} try {input}" } else { "{name} {input}" })
    edit heard = @heard.get(name) else panic("{name} isn't running")
    if heard.has("interrupted") { panic("{name} was told more after an interruption") }
    if input == "hang" and @hangs {
      heard.push("interrupted")
      return :answered(:failed(Trouble { failure: :interrupted, reason: "interrupted" }))
    }

    if input == "slip" and not expects_errors {
      _ = @heard.swap_remove(name)
      return :answered(:failed(Trouble { failure: :error("oops"), reason: "error" }))
    }

    if input == "roll" { @rolls += 1 }
    heard.push(if input == "roll" { "roll{@rolls}" } else { input })
    :answered(:replied("<{heard.join(",")}>"))
  }

  fn is_alive(self, name: Str) -> Bool { @heard.has(name) }

  fn stop(edit self, name: Str) -> Consoles.stop {
    _ = @heard.swap_remove(name)
    :stopped
  }
}
