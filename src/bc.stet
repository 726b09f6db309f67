// Finds the built-in bc's error messages among what it prints.
//
// A snippet can print any text, and a second stream for messages would lose their order. But each
// message has a colon, which is legal only in strings and comments. So bc is given a control
// character in place of every colon, and any colon that it prints is its own.
import ./prompts

// bc reads its snippets as this file. It's spelled so that nothing else will be taken for it.
pub const file = "/dev/./tty"

// As that's not its standard input, read() can't take their lines. Nor does bc then take itself to
// be interactive, which would make it go on after SIGINT.
pub const command = "BC_LINE_LENGTH=0 bc -lq {file}"

// Returns the line that shows the ready prompt. The semicolon keeps it from becoming the body of an
// unfinished `if` or loop. bc's `print` has no octal escapes to keep the mark out of this line, but
// nor can a snippet print what bc was told.
pub fn probe(token: Str) -> Text {
  mark = "<{prompts.mark_word(token)}"
  `; print "` + mark + `\q\q` + mark + `>"`
}

// No snippet or reply has this in it.
const stand_in: u8 = 1

// Returns what to type for a snippet.
pub fn disguised(input: Str) -> Text {
  claim result.bytes == input.bytes.map(byte => if byte == ':' { stand_in } else { byte })

  input.bytes.map(byte => if byte == ':' { stand_in } else { byte }).into_text()
    else panic("both are ASCII")
}

// Reads what bc prints for one snippet.
pub type Watch {
  expects_errors: Bool,
  line: List<u8> = [],  // what has come since the last control character
  message: List<u8>? = none,  // what may be an error's message so far, from its colon on
  pub readonly has_stopped: Bool = false,  // whether there's been an error that wasn't expected
}

pub fn Watch.new(expects_errors: Bool) -> Watch { Watch { expects_errors } }

// Whether a colon after this ends the heading of a runtime error, or of a message about a line.
fn is_heading(line: [u8]) -> Bool {
  if line.last() is some(last) and last.is_digit() {
    line.cut_last(' ').0.ends_with(file)
  } else {
    // A function's name has no capitals.
    line.find_last('R') is some(at) and line[at..].starts_with("Runtime error (func=")
  }
}

// Returns what bc would have printed for the snippet as it was written. Nothing is returned from
// after the message of an error that wasn't expected.
pub fn Watch.pass(edit self, printed: [u8]) -> List<u8> {
  // What has no colon, as all that a snippet prints, is never an error, and none of it is lost.
  claim if old @message is none and not old @has_stopped and not printed.has(':') {
    @message is none
      and not @has_stopped
      and result == printed.map(byte => if byte == stand_in { ':' } else { byte })
  }

  // Nothing comes after an error, and an expected one stops nothing.
  claim if old @has_stopped { @has_stopped and result.is_empty() }
  claim if @expects_errors { @has_stopped == old @has_stopped }

  var shown = List<u8>()
  for byte in printed {
    if @has_stopped { break }
    if edit @message is some(message) {
      message.push(byte)
      if byte != '\n' { continue }
      @has_stopped = not @expects_errors and not message.starts_with(": (Warning)")
      shown.extend(message.replace("character: ^A", "character: :"))
      @message = none
    } else if byte == ':' and is_heading(@line) {
      @message = [byte]
    } else {
      shown.push(if byte == stand_in { ':' } else { byte })
    }

    if byte < ' ' { @line.clear() } else { @line.push(byte) }
  }

  shown
}
