// The marked prompts that all four built-in consoles show, and the Sieve that takes them out of
// what those print. Only sh needs more than the first form.
//
// A snippet can put text in front of a prompt, and on a terminal that looks just like output. So
// each prompt says what's in front of it. With M for the mark, the ready prompt is one of these:
//
//   M""M>                 Nothing is in front.
//   M(TEXT M""?=COPY.M>   COPY is in front. Any more of TEXT came from a background job.
//   M(TEXT M""?*M>        All of TEXT is in front.
//
// The status of the last command may be between the quotes. If there's none, it counts as 0.
//
// The continuation prompt ends with + instead. Two more things may come straight after the ?:
//
//   ~                     This shell isn't reading the terminal, so its prompt asks nothing of us.
//   .,BACK:NEWLINE        BACK follows the prompt. Anything after that came from a background job.
import ./transcript { Transcript }

// The mark is < and this.
pub fn mark_word(token: Str) -> Text { "{token}$$" }

// Returns M""M, for a double-quoted string that takes octal escapes. With those, the mark isn't in
// any text that a snippet could print, such as the console's command line.
pub fn escaped_prompt(token: Str, status: Str = "") -> Text {
  mark = `\074` + mark_word(token)
  mark + `\042` + status + `\042` + mark
}

// `failed` is the ready prompt, after a status other than 0.
pub type Cue = ready | failed(status: Int) | continuation

// A prompt that doesn't say how much of the text around it is its own.
pub data Garbled {}

// Whether these are a few spaces or colors, as may follow a prompt.
fn is_padding(bytes: [u8]) -> Bool {
  if bytes.size > 1000 or bytes.has('\n') { return false }
  var seen = Transcript.new()
  seen.add(bytes)
  seen.text().is_empty()
}

// What a prompt says about itself. `front` is none if all the text in its opening is in front.
data Description { is_asking: Bool, back: [u8], front: [u8]? }

// Whether these bytes, from a prompt's ? to its last mark, say this.
spec fn describes(bytes: [u8], is_asking: Bool, back: [u8], front: [u8]?) -> Bool {
  head = if is_asking { "?".bytes } else { "?~".bytes }
  tail = if front is some(text) { "=".bytes + text + ".".bytes } else { "*".bytes }
  if bytes.size < head.size + tail.size { return false }
  middle = bytes[head.size..bytes.size - tail.size]
  bytes == head + middle + tail
    and if middle.is_empty() {
      back.is_empty()
    } else {
      middle[0] == '.' and middle.ends_with(",".bytes + back + ":\n".bytes)
    }
}

fn read_description(bytes: [u8]) -> Description? {
  claim if result is some(said) { describes(bytes, said.is_asking, said.back, said.front) }

  body = try bytes.strip_prefix("?")
  is_asking = not body.starts_with("~")
  var rest = body.strip_prefix("~") else body, back = bytes[..0]
  if rest.starts_with(".") {
    (traced, after) = rest.cut_bytes(":\n")
    back = try traced.cut(',').1
    rest = try after
  }

  if not is_padding(back) { return none }
  if rest == "*".bytes { return Description { is_asking, back, front: none } }
  Description { is_asking, back, front: try (try rest.strip_prefix("=")).strip_suffix(".") }
}

// Returns the part of a prompt's opening that background jobs printed, or none if there's no
// telling.
fn printed_by_jobs(opening: [u8], front: [u8]?, mark: Str) -> [u8]? {
  claim if result is some(from_jobs) {
    opening.starts_with(mark.bytes + "(".bytes)
      and not opening[mark.size + 1..].contains(mark)
      and match front {
        some(text) => opening[mark.size + 1..] == from_jobs + text
        none => from_jobs.is_empty()
      }
  }

  text = try opening.strip_prefix("{mark}(")

  // A snippet that expands a prompt itself, as by eval, prints an opening of its own.
  if text.contains(mark) { return none }
  text.strip_suffix(front else text)
}

// The parts of a prompt, as the top of this file gives them.
spec data Form {
  from_jobs: [u8] = [],
  front: [u8] = [],
  is_copied: Bool = false,
  status: [u8] = [],
  description: [u8] = [],
  is_asking: Bool = true,
  ending: u8,
  back: [u8] = [],
}

spec fn Form.is_valid(self, mark: [u8]) -> Bool {
  opaque
  @ending is '>' | '+'
    and (@status.is_empty() or @status.parse_digits(10) is not none)
    and (@is_copied or @from_jobs.is_empty())
    and not (@from_jobs + @front).contains(mark)
    and not @description.contains(mark)
    and if @description.is_empty() {
      @is_asking and @from_jobs.is_empty() and @front.is_empty() and @back.is_empty()
    } else {
      describes(@description, @is_asking, @back, if @is_copied { @front } else { none })
    }
}

// What the terminal shows for it.
spec fn Form.printed(self, mark: [u8]) -> [u8] {
  opaque
  opening: [u8] = if @description.is_empty() { [] } else { mark + "(".bytes + @from_jobs + @front }
  opening + mark + `"`.bytes + @status + `"`.bytes + @description + mark + [@ending] + @back
}

spec fn Form.cue(self) -> Cue? {
  if not @is_asking { return none }
  if @ending != '>' { return :continuation }
  if @status.parse_digits(10) is some(status) and status != 0 { :failed(status) } else { :ready }
}

data Prompt { from_jobs: [u8], cue: Cue?, rest: [u8], form: ProofOnly<Form> }

// `bytes` starts with the mark. Returns none if the prompt hasn't all arrived.
fn read_prompt(bytes: [u8], mark: Str) -> Prompt? {
  proved require mark.size > 0
  claim if succeeds and result is some(prompt) {
    prompt.form.is_valid(mark)
      and bytes == prompt.form.printed(mark) + prompt.rest
      and prompt.from_jobs == prompt.form.from_jobs
      and prompt.cue == prompt.form.cue()
  }

  (opening, some(quoted)) = bytes.cut_bytes(mark + `"`) else return none
  (digits, some(tail)) = quoted.cut('"') else return none
  status = if digits.is_empty() { 0 } else { digits.parse_digits(10) else fail Garbled {} }
  (description, some(end)) = tail.cut_bytes(mark) else return none
  cue: Cue = match try end.first() {
    '>' => if status == 0 { :ready } else { :failed(status) }
    '+' => :continuation
    else => fail Garbled {}
  }

  after = end[1..]
  if opening.is_empty() and description.is_empty() {
    return Prompt {
      from_jobs: opening,
      cue,
      rest: after,
      form: proof_only(Form { status: digits, ending: end[0] }),
    }
  }

  said = read_description(description) else fail Garbled {}
  from_jobs = printed_by_jobs(opening, said.front, mark) else fail Garbled {}
  if after.size < said.back.size and said.back.starts_with(after) { return none }
  rest = after.strip_prefix(said.back) else fail Garbled {}
  spec form = Form {
    from_jobs,
    front: opening[mark.size + 1 + from_jobs.size..],
    is_copied: said.front is not none,
    status: digits,
    description,
    is_asking: said.is_asking,
    ending: end[0],
    back: said.back,
  }

  Prompt { from_jobs, cue: if said.is_asking { cue } else { none }, rest, form: proof_only(form) }
}

// A prompt, and the output between it and the one before.
spec data Stretch { output: [u8], prompt: Form }

spec fn printed_in(stretches: [Stretch], mark: [u8]) -> [u8] {
  stretches.flat_map(stretch => stretch.output + stretch.prompt.printed(mark))
}

spec fn output_in(stretches: [Stretch]) -> [u8] {
  stretches.flat_map(stretch => stretch.output + stretch.prompt.from_jobs)
}

// Keeps prompts out of a transcript altogether, since a carriage return in one could erase output.
pub type Sieve {
  mark: Text,
  held: List<u8> = [],            // what may yet turn out to belong to a prompt
  pub readonly cue: Cue? = none,  // the latest prompt, until it's accepted
  // What jobs have printed since that prompt. It's only the snippet's if another prompt follows.
  late: List<u8> = [],
  stretches: ProofOnly<List<Stretch>> = proof_only([]),
  since: ProofOnly<List<u8>> = proof_only([]),  // the output between the last prompt and `held`
}
  claim @mark.size > 0

  // Only whole prompts are taken out, and no prompt starts in what's taken for output.
  claim every stretch in @stretches {
    stretch.prompt.is_valid(@mark) and not stretch.output.contains(@mark)
  }

  claim every at in 0..@since.size { not appears_at(@since + @held, @mark, at) }
  claim @since.is_empty() or @held.size >= @mark.size

// All that the console has printed.
pub spec fn Sieve.printed(self) -> [u8] { printed_in(@stretches, @mark) + @since + @held }

// Whether the transcript was given all of that but the prompts, in order, apart from what's waiting
// here. Nothing is waiting from before a prompt that asks for input.
pub spec fn Sieve.has_filled(self, transcript: Transcript) -> Bool {
  transcript.given + @late == output_in(@stretches) + @since and every at, stretch in @stretches {
    if stretch.prompt.is_asking { output_in(@stretches[..=at]).size <= transcript.given.size }
  }
}

pub fn Sieve.new(token: Str) -> Sieve {
  claim result.printed().is_empty() and result.has_filled(Transcript.new())

  Sieve { mark: "<{mark_word(token)}" }
}

pub fn Sieve.size(self) -> Int { @held.size + @late.size }

fn Sieve.release(edit self, edit transcript: Transcript) {
  transcript.add(@late)
  @late.clear()
}

fn Sieve.pass(edit self, count: Size, edit transcript: Transcript) {
  proved require count == 0 or count + @mark.size <= @held.size
  proved require every at in 0..count { not appears_at(@held, @mark, at) }
  claim @printed() == (old self).printed() and @held == (old @held)[count..]
  claim if (old self).has_filled(old transcript) { @has_filled(transcript) }

  spec waiting = @since + @held
  prove every at in @since.size..@since.size + count { not appears_at(waiting, @mark, at) }

  @since = proof_only(@since + @held[..count])
  @late.extend(@held[..count])
  @held.remove_range(0, count)
  if @cue is none { @release(edit transcript) }
}

pub fn Sieve.add(edit self, printed: [u8], edit transcript: Transcript) {
  // Every byte is accounted for, however the output is cut into pieces.
  claim @printed() == (old self).printed() + printed
  claim if (old self).has_filled(old transcript) { @has_filled(transcript) }

  // The cue only changes to what a prompt has asked for.
  claim @cue == old @cue
    or any stretch in @stretches[(old @stretches).size..] { stretch.prompt.cue() == @cue }

  @held.extend(printed)
  while @held.find_bytes(@mark) is some(start) {
    invariant @printed() == (old self).printed() + printed
    invariant if (old self).has_filled(old transcript) { @has_filled(transcript) }

    @pass(start, edit transcript)
    prompt = read_prompt(@held, @mark) else return
    prove not @since.contains(@mark)
    @stretches = proof_only(@stretches + [Stretch { output: @since, prompt: prompt.form }])
    @since = proof_only([])
    @late.extend(prompt.from_jobs)
    cue = prompt.cue
    @held = copy prompt.rest
    if cue is none { continue }
    @release(edit transcript)
    @cue = cue
  }

  @pass(max(@held.size - @mark.size, 0), edit transcript)
}

// Call this once the console is known to be waiting at `cue`.
pub fn Sieve.accept_cue(edit self) { @cue = none }

// Passes on all that's left, when no prompt is coming.
pub fn Sieve.flush(self, edit transcript: Transcript) {
  transcript.add(@late)
  transcript.add(@held)
}
