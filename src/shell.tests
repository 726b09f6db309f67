// These play the shell's side. test/ tries the prompts on a real one.
import codec
import sha256

type Front = nothing | copied(from_jobs: List<u8>, text: List<u8>) | unknown(List<u8>)

fn prompt(token: Str, front: Front, ending: Str) -> List<u8> {
  mark = "<{token}$$"
  opening: List<u8> = match front {
    :nothing => concat([mark, `""`])
    :copied(from_jobs, text) => concat([mark, "(", from_jobs, text, mark, `""?=`, text, "."])
    :unknown(text) => concat([mark, "(", text, mark, `""?*`])
  }

  concat([opening, mark, ending])
}

fn sift(token: Str, printed: [u8], chunk_size: Int = 1) -> (Text, Cue?) {
  var sieve = Sieve.new(token), transcript = Transcript.new()
  for chunk in printed.chunks(chunk_size) { sieve.add(chunk, edit transcript) }
  (transcript.text(), sieve.cue)
}

test "all the output is kept and no prompt is, wherever they're cut" (
  lines: List<(List<u8>, Front)>,
  chunk_size: u8,
) {
  // As with a real token, no snippet can know it in advance.
  token = codec.hex(sha256.sha256("{lines}")[..6])
  var printed = prompt(token, :nothing, ">"), expected = Transcript.new()
  for (output, front) in lines {
    printed.extend(concat([output, prompt(token, front, ">")]))
    expected.add(output)
    if front is :copied(from_jobs, _) { expected.add(from_jobs) }
  }

  expect sift(token, printed, Int(chunk_size) + 1) == (expected.text(), :ready)
}

test "only spaces and colors may follow a prompt" {
  expect sift("t", `a<t$$""<t$$+ ` + "\u{1b}[0m") == ("a", :continuation)
  expect sift("t", `<t$$""<t$$>` + each(" x", "\n", "<")).1 is none
}

test "a prompt that doesn't account for its front is refused" {
  start = each(`<t$$(a<t$$""?=b.`, `<t$$(a<t$$""?*oops`, `a<t$$""?`, `a<t$$""?*`)
  expect sift("t", start + "<t$$>") fails Garbled {}
}

test "so is one that has the mark in front" {
  expect sift("t", prompt("t", :copied([], copy "<t$$".bytes), ">")) fails Garbled {}
  expect sift("t", `<t$$(output<t$$(a<t$$""?*<t$$>`) fails Garbled {}
}
