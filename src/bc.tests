// These play bc's side. test/ tries the real one.

table Piece | text: Str                                   | is_error: Bool {
  number    | "12"                                        | false
  newline   | "\n"                                        | false
  warning   | "Runtime warning (func=f, adr=9): non-zero scale in exponent\n" | false
  extension | "/dev/./tty 3: (Warning) print statement\n" | false
  runtime   | "Runtime error (func=(main), adr=3): Divide by zero\n" | true
  syntax    | "/dev/./tty 12: syntax error\n"             | true
}

// bc prints a piece of its own accord, or the start of one comes from a snippet's string.
type Source = own(Piece) | copied(Piece, size: u8)

test "only bc's own errors count, and nothing follows the first" (
  sources: List<Source>,
  expects_errors: Bool,
  chunk_size: u8,
) {
  var printed = "", expected = "", has_stopped = false
  for source in sources {
    (text, is_own, is_error) = match source {
      :own(piece) => (piece.text, true, piece.is_error)
      :copied(piece, size) => (piece.text.first_bytes(Int(size)), false, false)
    }

    printed.add(if is_own { text } else { disguised(text) })
    if not has_stopped { expected.add(text) }
    has_stopped = has_stopped or (is_error and not expects_errors)
  }

  var watch = Watch.new(expects_errors), shown = List<u8>()
  for chunk in printed.bytes.chunks(Int(chunk_size) + 1) { shown.extend(watch.pass(chunk)) }
  expect shown.utf8() == expected and watch.has_stopped == has_stopped
}

test "a colon outside a string is named as it was written" {
  var watch = Watch.new(true)
  expect watch.pass("/dev/./tty 1: illegal character: ^A\ncharacter\u{1} ^A").utf8()
    == "/dev/./tty 1: illegal character: :\ncharacter: ^A"
}
