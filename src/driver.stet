// What a Terminal has to be told about the console that it runs. Each kind of console answers all
// of this in its own file, and drivers.stet picks among them.
import ./memory { Trouble }
import ./results { Failure }
import ./terminal { Reading, Terminal }
import ./transcript { Transcript }
import ./typist { Typist }

// A new driver is made for a console's start, and for each snippet.
pub trait Driver: Owned {
  // Returns the shell line that starts the console.
  command(self) -> Text

  // Whether it opens its terminal as a file. Its standard input is then a pipe that stays empty.
  opens_terminal(self) -> Bool { false }

  // Returns what to type once it has started, so that it shows its first prompt.
  greeting(self) -> Text { "" }

  // Types a snippet, and returns only if that has finished. The reply is then in `reading`.
  type_snippet(
    edit self,
    terminal: Terminal,
    input: Str,
    expects_errors: Bool,
    edit reading: Reading,
  ) fails Trouble

  // Returns how much of a text to type at once, when `unsent` bytes of it are left.
  piece_size(self, unsent: Size) -> Size { unsent }

  // Whether what's typed may be meant for a program that the console has started.
  may_nest(self) -> Bool { false }

  // Is given all that's printed, and returns what's to be read in its place.
  pass(edit self, take printed: List<u8>) -> List<u8> {
    claim old @rewrites_output() or result == old printed

    printed
  }

  spec rewrites_output(self) -> Bool { false }

  // Is called after each read, and fails if the snippet can't go on.
  check(self, _typist: Typist, _reading: Reading) fails Trouble {
    claim if succeeds { not @has_seen_error() }
  }

  spec has_seen_error(self) -> Bool { false }

  // Returns the text of a result, which doesn't depend on how its snippet got to the console.
  reply_in(self, transcript: Transcript) -> Text { transcript.text() }

  // Whether it was an error that made the console exit with this code, after printing this.
  is_error_exit(self, _code: Int, _printed: Str) -> Bool { false }
}

// `printed` is what the snippet printed down to its error, and no more.
pub fn Driver.error_after(self, printed: Transcript, reason: Str = "error") -> Trouble {
  trouble(:error(@reply_in(printed)), reason)
}

pub fn trouble(failure: Failure, reason: Str) -> Trouble { Trouble { failure, reason } }

pub fn exited() -> Trouble { trouble(:exited, "the console exited") }

pub fn stops_short() -> Trouble {
  trouble(:unfinished, "unfinished: it ends in the middle of a statement")
}

pub fn left_at_continuation() -> Trouble {
  trouble(:unfinished, "unfinished: the console still shows its continuation prompt")
}
