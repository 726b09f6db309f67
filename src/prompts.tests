// These play the console's side. test/ tries the prompts on real ones.
import codec
import sha256

type Front = nothing | copied(from_jobs: List<u8>, text: List<u8>) | unknown(List<u8>)

table Back | text: Str {
  nothing  | ""
  space    | " "
  color    | "\u{1b}[0m\t"
}

fn prompt(token: Str, front: Front, ending: Str, back: Back = :nothing) -> List<u8> {
  mark = "<{token}$$"
  intro = if back is :nothing { `""?` } else { `""?` + ".,{back.text}:\n" }
  opening: List<u8> = match front {
    :nothing if back is :nothing => concat([mark, `""`])
    :nothing => concat([mark, "(", mark, intro, "=."])
    :copied(from_jobs, text) => concat([mark, "(", from_jobs, text, mark, intro, "=", text, "."])
    :unknown(text) => concat([mark, "(", text, mark, intro, "*"])
  }

  concat([opening, mark, ending, back.text])
}

fn sift(token: Str, printed: [u8], chunk_size: Int = 1) -> (Text, Cue?) {
  var sieve = Sieve.new(token), transcript = Transcript.new()
  for chunk in printed.chunks(chunk_size) { sieve.add(chunk, edit transcript) }
  (transcript.text(), sieve.cue)
}

test "all the output is kept and no prompt is, wherever they're cut" (
  lines: List<(List<u8>, Front, Back)>,
  after_the_last: List<u8>,
  chunk_size: u8,
) {
  // As with a real token, no snippet can know it in advance.
  token = codec.hex(sha256.sha256("{lines}")[..6])
  var printed = prompt(token, :nothing, ">"), expected = Transcript.new()
  for (output, front, back) in lines {
    printed.extend(concat([output, prompt(token, front, ">", back)]))
    expected.add(output)
    if front is :copied(from_jobs, _) { expected.add(from_jobs) }
  }

  printed.extend(after_the_last)
  expect sift(token, printed, Int(chunk_size) + 1) == (expected.text(), :ready)
}

test "only spaces and colors may be a prompt's own ending, and they have to come" {
  expect sift("t", concat(["a", prompt("t", :nothing, "+", :color)])) == ("a", :continuation)
  back = each(" x", "\n", "<", ".")
  expect sift("t", `<t$$(<t$$""?.,` + "{back}:\n=.<t$$>{back}") fails Garbled {}
  expect sift("t", `<t$$(<t$$""?., ` + ":\n=.<t$$>").1 is none
  expect sift("t", `<t$$(<t$$""?., ` + ":\n=.<t$$>x") fails Garbled {}
}

test "what a job prints at a prompt is kept if another line is typed" {
  var sieve = Sieve.new("t"), transcript = Transcript.new()
  sieve.add(`a<t$$""<t$$> a job's long text`, edit transcript)
  expect (transcript.text(), sieve.cue) == ("a", :ready)
  sieve.accept_cue()
  sieve.add(`!<t$$""<t$$+late`, edit transcript)
  expect (transcript.text(), sieve.cue) == ("a a job's long text!", :continuation)
}

test "a ready prompt says how the last command ended" {
  expect sift("t", `a<t$$"0"<t$$>`) == ("a", :ready)
  expect sift("t", `a<t$$"127"<t$$>`) == ("a", :failed(127))
  expect sift("t", `a<t$$(b<t$$"1"?=b.<t$$>`) == ("a", :failed(1))
  expect sift("t", `a<t$$"1"<t$$+`) == ("a", :continuation)
  expect sift("t", `a<t$$"$?"<t$$>`) fails Garbled {}
}

test "the prompt of a shell that isn't reading the terminal is no cue" {
  inner = `<t$$(<t$$""?~=.<t$$>`
  expect sift("t", "a{inner}").1 is none
  expect sift("t", "a{inner}b" + `<t$$""<t$$+` + inner) == ("ab", :continuation)
}

test "a prompt that doesn't account for its front is refused" {
  start = each(`<t$$(a<t$$""?=b.`, `<t$$(a<t$$""?*oops`, `a<t$$""?`, `a<t$$""?*`)
  expect sift("t", start + "<t$$>") fails Garbled {}
}

test "so is one that has the mark in front" {
  expect sift("t", prompt("t", :copied([], copy "<t$$".bytes), ">")) fails Garbled {}
  expect sift("t", `<t$$(output<t$$(a<t$$""?*<t$$>`) fails Garbled {}
}
