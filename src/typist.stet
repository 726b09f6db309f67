// Types one text at a console, a piece at a time. Lines that wait in the terminal could be taken by
// a program that an earlier one has started, so each piece waits until the last has been dealt
// with.
import net
import ./activity { Observer, ReadCount, read_count_of }

// sqlite and dash take this much from their terminal in one read.
pub const piece_bytes = 1000

pub type Typist {
  pub readonly unsent: [u8],
  has_sequel: Bool,  // whether another text is to follow this one, with no prompt between them
  // Whether /proc could follow the reader of the latest piece that had something to come after it.
  pub readonly is_followed: Bool = false,
  awaited: Piece? = none,  // that piece, until its reader wants more
}

type Piece { read_before: ReadCount, typed_at: MonotonicTime }

// For a text that ends at a prompt.
pub fn Typist.whole(text: Str) -> Typist { Typist { unsent: text.bytes, has_sequel: false } }

// For a text that more will follow.
pub fn Typist.leading(text: Str) -> Typist { Typist { unsent: text.bytes, has_sequel: true } }

pub fn Typist.has_typed_all(self) -> Bool { @unsent.is_empty() }
pub fn Typist.is_more_due(self) -> Bool { @has_sequel or not @has_typed_all() }
pub fn Typist.may_type(self) -> Bool { not @has_typed_all() and @awaited is none }

// Whether the reader was seen to deal with all of a leading text, and to come back for more.
pub fn Typist.is_all_taken(self) -> Bool { @has_typed_all() and @is_followed and @awaited is none }

// A piece is usually taken in sooner than the shortest wait would end.
pub fn Typist.is_piece_fresh(self) -> Bool {
  @awaited is some(piece) and Clock.monotonic() - piece.typed_at < 1ms
}

// All that the terminal has taken so far.
pub spec fn typed() -> [u8] {
  Net.write_some.calls.flat_map(call => {
    if call.result is some(:sent(count)) and 0 <= count <= call.args.bytes.size {
      call.args.bytes[..count]
    } else {
      []
    }
  })
}

// Types up to `size` bytes, and returns whether the terminal took any. `reader` finds the process
// that's to read them, if /proc shows one.
pub fn Typist.type_piece(edit self, master: net.ConnId, size: Size, reader: fn() -> Int?) -> Bool {
  claim typed() + @unsent == old @unsent

  piece = @unsent.first_items(size)
  is_last = not @has_sequel and piece.size == @unsent.size
  read_before = if not is_last and reader() is some(pid) { read_count_of(pid) } else { none }
  :sent(count) = Net.write_some(master, piece) else return false
  if count <= 0 { return false }
  @unsent = @unsent[count..]
  @awaited = read_before.map(bytes => Piece { read_before: bytes, typed_at: Clock.monotonic() })
  if not is_last { @is_followed = read_before is not none }
  true
}

// Notices when the latest piece has been dealt with.
pub fn Typist.follow(edit self, observer: Observer) {
  if @awaited is some(piece) and observer.wants_more(piece.read_before) { @awaited = none }
}
