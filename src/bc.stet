// The built-in bc. It's given a snippet and then a probe, and its output is watched for errors.
//
// A snippet can print any text, and a second stream for messages would lose their order. But each
// message has a colon, which is legal only in strings and comments. So bc is given a control
// character in place of every colon, and any colon that it prints is its own.
import ./driver { Driver, stops_short }
import ./prompts
import ./terminal { Reading, Terminal }
import ./transcript { Transcript }
import ./typist { Typist, piece_bytes }

// bc reads its snippets as this file. It's spelled so that nothing else will be taken for it.
const file = "/dev/./tty"

pub type Bc {
  probe: Text,
  watch: Watch? = none,  // for a snippet, and not for what bc prints as it starts
}

pub fn Bc.new(token: Str) -> Bc { Bc { probe: probe_for(token) } }

pub Bc is Driver {
  fn command(self) -> Text { "BC_LINE_LENGTH=0 bc -lq {file}" }

  // So read(), which reads standard input, can't take a snippet's lines. Nor does bc then take
  // itself to be interactive, which would make it go on after SIGINT.
  fn opens_terminal(self) -> Bool { true }

  fn greeting(self) -> Text { "{@probe}\n" }

  fn type_snippet(
    edit self,
    terminal: Terminal,
    input: Str,
    expects_errors: Bool,
    edit reading: Reading,
  ) {
    // The snippet is typed once, and has only finished if no error has been seen.
    claim Terminal.type_probed<Bc>.calls.size == 1
    claim if succeeds {
      Terminal.type_probed<Bc>(lines: "{disguised(input)}\n") returned _ and not @has_seen_error()
    }

    // Its output is always watched.
    claim before Terminal.type_probed<Bc>(_, watched, _, _, _) {
      watched.watch == Watch.new(expects_errors)
    }

    @watch = Watch.new(expects_errors)
    terminal.type_probed(edit self, "{disguised(input)}\n", @probe, edit reading)
  }

  // The probe's line is a piece of its own, so that an error in it can be told from the snippet's.
  fn piece_size(self, unsent: Size) -> Size {
    before_probe = unsent - (@probe.size + 1)
    if before_probe > 0 { min(before_probe, piece_bytes) } else { unsent }
  }

  fn pass(edit self, take printed: List<u8>) -> List<u8> {
    claim if old @watch is not none { last Watch.pass(printed: old printed) returned result }

    if edit @watch is some(watch) { watch.pass(printed) } else { printed }
  }

  spec fn rewrites_output(self) -> Bool { @watch is not none }

  // bc only finds fault with the probe if the snippet has left a statement open. But where /proc
  // can't follow bc, the probe is typed without waiting, and a later error may still be the
  // snippet's.
  fn check(self, typist: Typist, reading: Reading) {
    if @watch?.has_stopped != true { return }
    is_in_probe = typist.has_typed_all() and typist.is_followed
    fail if is_in_probe { stops_short() } else { @error_after(reading.flushed()) }
  }

  spec fn has_seen_error(self) -> Bool { @watch?.has_stopped == true }

  // bc's errors name the file that it's reading, so they're worded as if that were standard input.
  fn reply_in(self, transcript: Transcript) -> Text {
    transcript.text().replace("{file} ", "(standard_in) ")
  }
}

// Returns the line that shows the ready prompt. The semicolon keeps it from becoming the body of an
// unfinished `if` or loop. bc's `print` has no octal escapes to keep the mark out of this line, but
// nor can a snippet print what bc was told.
fn probe_for(token: Str) -> Text {
  mark = "<{prompts.mark_word(token)}"
  `; print "` + mark + `\q\q` + mark + `>"`
}

// No snippet or reply has this in it.
const stand_in: u8 = 1

// Returns what to type for a snippet.
fn disguised(input: Str) -> Text {
  claim result.bytes == input.bytes.map(byte => if byte == ':' { stand_in } else { byte })

  input.bytes.map(byte => if byte == ':' { stand_in } else { byte }).into_text()
    else panic("both are ASCII")
}

// Reads what bc prints for one snippet.
type Watch {
  expects_errors: Bool,
  line: List<u8> = [],        // what has come since the last control character
  message: List<u8>? = none,  // what may be an error's message so far, from its colon on
  has_stopped: Bool = false,  // whether there's been an error that wasn't expected
}

fn Watch.new(expects_errors: Bool) -> Watch { Watch { expects_errors } }

// Whether a colon after this ends the heading of a runtime error, or of a message about a line.
fn is_heading(line: [u8]) -> Bool {
  if line.last() is some(last) and last.is_digit() {
    line.cut_last(' ').0.ends_with(file)
  } else {
    // A function's name has no capitals.
    line.find_last('R') is some(at) and line[at..].starts_with("Runtime error (func=")
  }
}

// Returns what bc would have printed for the snippet as it was written. Nothing is returned from
// after the message of an error that wasn't expected.
fn Watch.pass(edit self, printed: [u8]) -> List<u8> {
  // What has no colon, as all that a snippet prints, is never an error, and none of it is lost.
  claim if old @message is none and not old @has_stopped and not printed.has(':') {
    @message is none
      and not @has_stopped
      and result == printed.map(byte => if byte == stand_in { ':' } else { byte })
  }

  // Nothing comes after an error, and an expected one stops nothing.
  claim if old @has_stopped { @has_stopped and result.is_empty() }
  claim if @expects_errors { @has_stopped == old @has_stopped }

  var shown = List<u8>()
  for byte in printed {
    if @has_stopped { break }
    if edit @message is some(message) {
      message.push(byte)
      if byte != '\n' { continue }
      @has_stopped = not @expects_errors and not message.starts_with(": (Warning)")
      shown.extend(message.replace("character: ^A", "character: :"))
      @message = none
    } else if byte == ':' and is_heading(@line) {
      @message = [byte]
    } else {
      shown.push(if byte == stand_in { ':' } else { byte })
    }

    if byte < ' ' { @line.clear() } else { @line.push(byte) }
  }

  shown
}
