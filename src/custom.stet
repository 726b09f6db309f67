// Drives the consoles that have settings of their own. Nothing is known of their errors.
import ./driver { Driver, left_at_continuation }
import ./prompts { Cue }
import ./terminal { Reading, Terminal }

// One that shows a prompt after each line. `line` starts it.
pub data Prompted { line: Text }

pub Prompted is Driver {
  fn command(self) -> Text { @line }

  fn type_snippet(edit self, terminal: Terminal, input: Str, _: Bool, edit reading: Reading) {
    // Each line is typed once, in order, and all that may follow is one empty line.
    claim before Terminal.type_text<Prompted>(_, _, text, _) {
      done = Terminal.type_text<Prompted>.calls.size
      done <= input.lines().size and text == "{input.lines().get(done) else ""}\n"
    }

    // A snippet has only finished if none was left out, and it didn't end at a continuation prompt.
    claim if succeeds {
      Terminal.type_text<Prompted> never failed
        and Terminal.type_text<Prompted>.calls.size >= input.lines().size
        and (input.lines().is_empty()
          or last Terminal.type_text<Prompted> returned :ready | :failed(_))
    }

    var cue = Cue.ready
    for line in input.lines() {
      cue = terminal.type_text(edit self, "{line}\n", edit reading)
    }

    // An empty line ends a block in Python, so the console gets one, as it would from a person.
    if cue is :continuation { cue = terminal.type_text(edit self, "\n", edit reading) }
    if cue is :continuation { fail left_at_continuation() }
  }
}

// One that shows no prompts, and is given a probe after each snippet.
pub data Probed { line: Text, probe: Text }

pub Probed is Driver {
  fn command(self) -> Text { @line }
  fn greeting(self) -> Text { "{@probe}\n" }

  fn type_snippet(edit self, terminal: Terminal, input: Str, _: Bool, edit reading: Reading) {
    claim Terminal.type_probed<Probed>.calls.size == 1
    claim if succeeds { Terminal.type_probed<Probed>(lines: "{input}\n") returned _ }

    terminal.type_probed(edit self, "{input}\n", @probe, edit reading)
  }
}
