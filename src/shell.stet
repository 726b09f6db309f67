// Gives the built-in sh its prompts, and sifts them out of what it prints. The other built-in
// consoles borrow their plainest form.
//
// A snippet can put text in front of a prompt, and on a terminal that looks just like output. So
// each prompt says what's in front of it. With M for the mark, the ready prompt is one of these:
//
//   M""M>                 Nothing is in front.
//   M(TEXT M""?=COPY.M>   COPY is in front. Any more of TEXT came from a background job.
//   M(TEXT M""?*M>        All of TEXT is in front.
//
// The status of the last command may be between the quotes. If there's none, it counts as 0.
//
// The continuation prompt ends with + instead. Two more things may come straight after the ?:
//
//   ~                     This shell isn't reading the terminal, so its prompt asks nothing of us.
//   .,BACK:NEWLINE        BACK follows the prompt. Anything after that came from a background job.
//
// A prompt that a snippet has expanded and then saved can't describe its front any more, so it
// mustn't be recognized. That's why it has quotes, which eval removes, and $$ in its mark, which
// the next expansion replaces.
import ./transcript { Transcript }

const backtick = "\\`"

// The shell expands all of a prompt before it prints any, so this runs first, in a subshell. Its
// arguments are $?, the prompt, and our own part of that. Descriptor 3 is the terminal.
const describe_prompt = [
  `set +euv`,
  // It says nothing if the prompts have been mixed or doubled, or if a command follows our part.
  `case ${PS1%"$livenotes_ps1"*}${PS2%"$livenotes_ps2"*} in *\$livenotes_mark*) exit;; esac`,
  `case ${2#*"$3"} in *\$\(* | *` + backtick + `*) exit;; esac`,
  // An inner shell may be reading a pipe or a file.
  `[ -t 0 ] || command printf \~`,
  // A trace of : expands the text after our part just as a prompt does. bash repeats the dot.
  `case $2 in *"$3") ;; *) (set +x; exec 2>&1; PS4=.,${2#*"$3"}`,
  `{ set -x; (exit "$1"); } 2>/dev/null; :);; esac`,
  `set -- "$1" "${2%"$3"*}"`,
  `command printf "<%s(" "$livenotes_mark" >&3`,
  // Plain text is its own copy. In bash, \ and ! aren't plain.
  `case $2 in *[\$\\!` + backtick + `]*) ;; *) command printf =%s. "$2"; exit;; esac`,
  // Other text may never expand the same way twice, so it's only copied if a job could be printing.
  `if [ "$!" ]; then command printf =; exec 3>&1; else command printf \*; exec 3>/dev/null; fi`,
  // It's expanded again either way. Errors from that have already been printed once, before the
  // first mark, so here they spoil the description.
  `set -- "$1" "$(command printf "<<%s 2>/dev/null\n%s.\n%s" livenotes_end "$2" livenotes_end)"`,
  `(exit "$1")`,
  `eval "{ command -p cat >&3; } $2" 2>&1`,
].join("; ")

// In bash, a command in front of a prompt changes $? for the rest of it. So bash first saves that,
// plus 1, and a prompt uses what's saved only once. Other shells ignore PROMPT_COMMAND.
const save_status =
  `livenotes_saved=0 PROMPT_COMMAND='{ livenotes_saved=$(($? + 1)); } 2>/dev/null'`

const last_status = `$(((livenotes_saved ? livenotes_saved - 1 : $?) + (livenotes_saved = 0)))`

// Returns the settings for PS1 or PS2, and for a copy of it that snippets leave alone.
fn prompt_settings(number: Int, ending: Str) -> Text {
  // With # in place of ##, the match would take quadratic time.
  changes = `${PS1##"$livenotes_ps1"}${PS2##"$livenotes_ps2"}${livenotes_pid#$$}`

  // This only gives the mark. But on the way it notices a changed prompt or an inner shell, and
  // until there has been one, no subshell is needed.
  watchful_mark = `${livenotes_mark#".${livenotes_changed:=` + changes + `}"}`
  subshell =
    "(set -- \"$?\" \"$PS{number}\" \"$livenotes_ps{number}\"; eval \"$livenotes_describe\")"
  description = "$\{livenotes_changed:+?$( {subshell} 3>&2 2>/dev/null)}"
  prompt = "<{watchful_mark}\"{last_status}\"{description}<$livenotes_mark{ending}"
  "PS{number}='{prompt}' livenotes_ps{number}='{prompt}'"
}

// The mark is < and this.
fn mark_word(token: Str) -> Text { "{token}$$" }

// Returns M""M, for a double-quoted string that takes octal escapes. With those, the mark isn't in
// any text that a snippet could print, such as the console's command line.
pub fn escaped_prompt(token: Str, status: Str = "") -> Text {
  mark = `\074` + mark_word(token)
  mark + `\042` + status + `\042` + mark
}

// The same, for bc's `print`, which has no octal escapes. Nor can bc print what it was told.
pub fn prompt_for_bc(token: Str) -> Text { "<{mark_word(token)}" + `\q\q` + "<{mark_word(token)}" }

// The shell reads this from descriptor 3 as it starts. Without it, SIGINT would bring it back to
// its prompt, and a snippet that someone else interrupted would look finished.
const startup = "trap 'exit 130' INT; ENV=; exec 3<&-"

// As in a script, bash takes ! and ^ as they are, and keeps no line that another could bring back.
// These are variables, and not options, so that they reach a bash that a snippet starts.
const no_history = "histchars= HISTIGNORE='*'"

// Returns the command that starts the shell.
pub fn command(token: Str) -> Text {
  [
    "ENV=/proc/self/fd/3 livenotes_changed= livenotes_pid=$$ livenotes_mark='{mark_word(token)}'",
    "livenotes_describe='{describe_prompt}'",
    save_status,
    no_history,
    prompt_settings(1, ">"),
    prompt_settings(2, "+"),
    "exec sh -i +m 3<<'end'\n{startup}\nend",
  ].join(" ")
}

// Whether the shell has nothing to run for this line, so that it leaves $? as it was.
pub fn is_no_command(line: Str) -> Bool {
  text = line.trim_start()
  text is "" | "\\" or text.starts_with("#")
}

// `failed` is the ready prompt, after a status other than 0.
pub type Cue = ready | failed(status: Int) | continuation

// What dash shows after a syntax error, without waiting for the end of the line.
pub const syntax_error = Cue.failed(2)

// A prompt that doesn't say how much of the text around it is its own.
pub data Garbled {}

// Whether these are a few spaces or colors, as may follow a prompt.
fn is_padding(bytes: [u8]) -> Bool {
  if bytes.size > 1000 or bytes.has('\n') { return false }
  var seen = Transcript.new()
  seen.add(bytes)
  seen.text().is_empty()
}

// What a prompt says about itself. `front` is none if all the text in its opening is in front.
data Description { is_asking: Bool, back: [u8], front: [u8]? }

// Whether these bytes, from a prompt's ? to its last mark, say this.
spec fn describes(bytes: [u8], is_asking: Bool, back: [u8], front: [u8]?) -> Bool {
  head = if is_asking { "?".bytes } else { "?~".bytes }
  tail = if front is some(text) { "=".bytes + text + ".".bytes } else { "*".bytes }
  if bytes.size < head.size + tail.size { return false }
  middle = bytes[head.size..bytes.size - tail.size]
  bytes == head + middle + tail
    and if middle.is_empty() {
      back.is_empty()
    } else {
      middle[0] == '.' and middle.ends_with(",".bytes + back + ":\n".bytes)
    }
}

fn read_description(bytes: [u8]) -> Description? {
  claim if result is some(said) { describes(bytes, said.is_asking, said.back, said.front) }

  body = try bytes.strip_prefix("?")
  is_asking = not body.starts_with("~")
  var rest = body.strip_prefix("~") else body, back = bytes[..0]
  if rest.starts_with(".") {
    (traced, after) = rest.cut_bytes(":\n")
    back = try traced.cut(',').1
    rest = try after
  }

  if not is_padding(back) { return none }
  if rest == "*".bytes { return Description { is_asking, back, front: none } }
  Description { is_asking, back, front: try (try rest.strip_prefix("=")).strip_suffix(".") }
}

// Returns the part of a prompt's opening that background jobs printed, or none if there's no
// telling.
fn printed_by_jobs(opening: [u8], front: [u8]?, mark: Str) -> [u8]? {
  claim if result is some(from_jobs) {
    opening.starts_with(mark.bytes + "(".bytes)
      and not opening[mark.size + 1..].contains(mark)
      and match front {
        some(text) => opening[mark.size + 1..] == from_jobs + text
        none => from_jobs.is_empty()
      }
  }

  text = try opening.strip_prefix("{mark}(")

  // A snippet that expands a prompt itself, as by eval, prints an opening of its own.
  if text.contains(mark) { return none }
  text.strip_suffix(front else text)
}

// The parts of a prompt, as the top of this file gives them.
spec data Form {
  from_jobs: [u8] = [],
  front: [u8] = [],
  is_copied: Bool = false,
  status: [u8] = [],
  description: [u8] = [],
  is_asking: Bool = true,
  ending: u8,
  back: [u8] = [],
}

spec fn Form.is_valid(self, mark: [u8]) -> Bool {
  opaque
  @ending is '>' | '+'
    and (@status.is_empty() or @status.parse_digits(10) is not none)
    and (@is_copied or @from_jobs.is_empty())
    and not (@from_jobs + @front).contains(mark)
    and not @description.contains(mark)
    and if @description.is_empty() {
      @is_asking and @from_jobs.is_empty() and @front.is_empty() and @back.is_empty()
    } else {
      describes(@description, @is_asking, @back, if @is_copied { @front } else { none })
    }
}

// What the terminal shows for it.
spec fn Form.printed(self, mark: [u8]) -> [u8] {
  opaque
  opening: [u8] = if @description.is_empty() { [] } else { mark + "(".bytes + @from_jobs + @front }
  opening + mark + `"`.bytes + @status + `"`.bytes + @description + mark + [@ending] + @back
}

spec fn Form.cue(self) -> Cue? {
  if not @is_asking { return none }
  if @ending != '>' { return :continuation }
  if @status.parse_digits(10) is some(status) and status != 0 { :failed(status) } else { :ready }
}

data Prompt { from_jobs: [u8], cue: Cue?, rest: [u8], form: ProofOnly<Form> }

// `bytes` starts with the mark. Returns none if the prompt hasn't all arrived.
fn read_prompt(bytes: [u8], mark: Str) -> Prompt? {
  proved require mark.size > 0
  claim if succeeds and result is some(prompt) {
    prompt.form.is_valid(mark)
      and bytes == prompt.form.printed(mark) + prompt.rest
      and prompt.from_jobs == prompt.form.from_jobs
      and prompt.cue == prompt.form.cue()
  }

  (opening, some(quoted)) = bytes.cut_bytes(mark + `"`) else return none
  (digits, some(tail)) = quoted.cut('"') else return none
  status = if digits.is_empty() { 0 } else { digits.parse_digits(10) else fail Garbled {} }
  (description, some(end)) = tail.cut_bytes(mark) else return none
  cue: Cue = match try end.first() {
    '>' => if status == 0 { :ready } else { :failed(status) }
    '+' => :continuation
    else => fail Garbled {}
  }

  after = end[1..]
  if opening.is_empty() and description.is_empty() {
    return Prompt {
      from_jobs: opening,
      cue,
      rest: after,
      form: proof_only(Form { status: digits, ending: end[0] }),
    }
  }

  said = read_description(description) else fail Garbled {}
  from_jobs = printed_by_jobs(opening, said.front, mark) else fail Garbled {}
  if after.size < said.back.size and said.back.starts_with(after) { return none }
  rest = after.strip_prefix(said.back) else fail Garbled {}
  spec form = Form {
    from_jobs,
    front: opening[mark.size + 1 + from_jobs.size..],
    is_copied: said.front is not none,
    status: digits,
    description,
    is_asking: said.is_asking,
    ending: end[0],
    back: said.back,
  }

  Prompt { from_jobs, cue: if said.is_asking { cue } else { none }, rest, form: proof_only(form) }
}

// A prompt, and the output between it and the one before.
spec data Stretch { output: [u8], prompt: Form }

spec fn printed_in(stretches: [Stretch], mark: [u8]) -> [u8] {
  stretches.flat_map(stretch => stretch.output + stretch.prompt.printed(mark))
}

spec fn output_in(stretches: [Stretch]) -> [u8] {
  stretches.flat_map(stretch => stretch.output + stretch.prompt.from_jobs)
}

// Keeps prompts out of a transcript altogether, since a carriage return in one could erase output.
pub type Sieve {
  mark: Text,
  held: List<u8> = [],            // what may yet turn out to belong to a prompt
  pub readonly cue: Cue? = none,  // the latest prompt, until it's accepted
  // What jobs have printed since that prompt. It's only the snippet's if another prompt follows.
  late: List<u8> = [],
  stretches: ProofOnly<List<Stretch>> = proof_only([]),
  since: ProofOnly<List<u8>> = proof_only([]),  // the output between the last prompt and `held`
}
  claim @mark.size > 0

  // Only whole prompts are taken out, and no prompt starts in what's taken for output.
  claim every stretch in @stretches {
    stretch.prompt.is_valid(@mark) and not stretch.output.contains(@mark)
  }

  claim every at in 0..@since.size { not appears_at(@since + @held, @mark, at) }
  claim @since.is_empty() or @held.size >= @mark.size

// All that the console has printed.
pub spec fn Sieve.printed(self) -> [u8] { printed_in(@stretches, @mark) + @since + @held }

// Whether the transcript was given all of that but the prompts, in order, apart from what's waiting
// here. Nothing is waiting from before a prompt that asks for input.
pub spec fn Sieve.has_filled(self, transcript: Transcript) -> Bool {
  transcript.given + @late == output_in(@stretches) + @since and every at, stretch in @stretches {
    if stretch.prompt.is_asking { output_in(@stretches[..=at]).size <= transcript.given.size }
  }
}

pub fn Sieve.new(token: Str) -> Sieve {
  claim result.printed().is_empty() and result.has_filled(Transcript.new())

  Sieve { mark: "<{mark_word(token)}" }
}

pub fn Sieve.size(self) -> Int { @held.size + @late.size }

fn Sieve.release(edit self, edit transcript: Transcript) {
  transcript.add(@late)
  @late.clear()
}

fn Sieve.pass(edit self, count: Size, edit transcript: Transcript) {
  proved require count == 0 or count + @mark.size <= @held.size
  proved require every at in 0..count { not appears_at(@held, @mark, at) }
  claim @printed() == (old self).printed() and @held == (old @held)[count..]
  claim if (old self).has_filled(old transcript) { @has_filled(transcript) }

  spec waiting = @since + @held
  prove every at in @since.size..@since.size + count { not appears_at(waiting, @mark, at) }

  @since = proof_only(@since + @held[..count])
  @late.extend(@held[..count])
  @held.remove_range(0, count)
  if @cue is none { @release(edit transcript) }
}

pub fn Sieve.add(edit self, printed: [u8], edit transcript: Transcript) {
  // Every byte is accounted for, however the output is cut into pieces.
  claim @printed() == (old self).printed() + printed
  claim if (old self).has_filled(old transcript) { @has_filled(transcript) }

  // The cue only changes to what a prompt has asked for.
  claim @cue == old @cue
    or any stretch in @stretches[(old @stretches).size..] { stretch.prompt.cue() == @cue }

  @held.extend(printed)
  while @held.find_bytes(@mark) is some(start) {
    invariant @printed() == (old self).printed() + printed
    invariant if (old self).has_filled(old transcript) { @has_filled(transcript) }

    @pass(start, edit transcript)
    prompt = read_prompt(@held, @mark) else return
    prove not @since.contains(@mark)
    @stretches = proof_only(@stretches + [Stretch { output: @since, prompt: prompt.form }])
    @since = proof_only([])
    @late.extend(prompt.from_jobs)
    cue = prompt.cue
    @held = copy prompt.rest
    if cue is none { continue }
    @release(edit transcript)
    @cue = cue
  }

  @pass(max(@held.size - @mark.size, 0), edit transcript)
}

// Call this once the console is known to be waiting at `cue`.
pub fn Sieve.accept_cue(edit self) { @cue = none }

// Passes on all that's left, when no prompt is coming.
pub fn Sieve.flush(self, edit transcript: Transcript) {
  transcript.add(@late)
  transcript.add(@held)
}
