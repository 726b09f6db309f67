// Turns what a console prints into the plain text that a person would see, a piece at a time.

type State =
  | text
  | escape   // after ESC
  | control  // inside a sequence such as ESC [ 1 m, which ends at a letter
  | string   // inside one such as a window title, which ends at BEL or ESC \

pub type Transcript {
  bytes: List<u8> = [],
  line_start: Size = 0,
  state: State = :text,
  is_returned: Bool = false,  // whether there's been a carriage return since the last text
  pub readonly given: ProofOnly<List<u8>> = proof_only([]),  // all the bytes that were added
} where line_start <= bytes.size

pub fn Transcript.new() -> Transcript { Transcript {} }

pub fn Transcript.size(self) -> Size { @bytes.size }

const escape: u8 = 0x1b
const bell: u8 = 7
const backspace: u8 = 8

fn Transcript.erase_character(edit self) {
  while @bytes.size > @line_start {
    is_first_byte = (@bytes[@bytes.size - 1] & 0xc0) != 0x80
    @bytes.truncate(@bytes.size - 1)
    if is_first_byte { return }
  }
}

fn Transcript.add_text(edit self, byte: u8) {
  if byte == escape {
    @state = :escape
  } else if byte == '\n' {
    @bytes.push(byte)
    @line_start = @bytes.size
    @is_returned = false
  } else if byte == '\r' {
    @is_returned = true
  } else if byte == backspace {
    @erase_character()
  } else if byte == '\t' or (byte >= ' ' and byte != 0x7f) {
    // A progress bar draws its line again and again, and only the last one counts.
    if @is_returned { @bytes.truncate(@line_start) }
    @is_returned = false
    @bytes.push(byte)
  }
}

spec fn is_plain(byte: u8) -> Bool { byte is '\t' | '\n' | ' '..='~' | 0x80..=0xff }

// Whether the next byte is neither in a sequence nor drawn over its line.
spec fn Transcript.is_at_rest(self) -> Bool { @state is :text and not @is_returned }

pub fn Transcript.add(edit self, printed: [u8]) {
  claim @given == old @given + printed

  // Text without controls is kept as it is.
  claim if (old self).is_at_rest() and every byte in printed { is_plain(byte) } {
    @is_at_rest() and @bytes == old @bytes + printed
  }

  @given = proof_only(@given + printed)
  for byte in printed {
    // A sequence that's never ended can't hide more than its own line.
    if byte == '\n' { @state = :text }
    match (@state, byte) {
      (:text, _) => @add_text(byte)
      (:escape, '[') => @state = :control
      (:escape, ']' | 'P' | '_') => @state = :string
      (:escape, ' '..='/') | (:control, ' '..='?') => {}
      (:escape | :control, _) => @state = :text
      (:string, _) => @state = if byte == escape {
        :escape
      } else if byte == bell {
        :text
      } else {
        :string
      }
    }
  }
}

// This is asked after every read, so it looks back no further than a few screen lines of padding.
// Otherwise a long run of blanks would take quadratic time.
fn ends_with_padded(bytes: [u8], word: Str) -> Bool {
  bytes.last_items(word.size + 1000).trim_end().ends_with(word)
}

// Whether the last line ends with `prompt`, apart from spaces.
pub fn Transcript.ends_with_prompt(self, prompt: Str) -> Bool {
  ends_with_padded(@bytes[@line_start..], prompt)
}

// Whether `word` is the last thing printed, apart from spaces and line breaks.
pub fn Transcript.ends_with(self, word: Str) -> Bool { ends_with_padded(@bytes, word) }

// Removes a last word or prompt, and the spaces after it.
pub fn Transcript.remove(edit self, word: Str) {
  require @ends_with(word)
  claim (old @bytes).starts_with(@bytes + word)
  claim every byte in (old @bytes)[@bytes.size + word.size..] { byte.is_space() }

  size = @bytes.trim_end().size - word.size
  @line_start = if @bytes[..size].find_last('\n') is some(at) { at + 1 } else { 0 }
  @bytes.truncate(size)
}

// Editors strip spaces from the ends of lines, which would make a result stale, so there are none.
pub fn Transcript.text(self) -> Text {
  @bytes.utf8_lossy().trim_end().split('\n').map(line => line.trim_end()).join("\n")
}
