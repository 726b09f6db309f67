// Runs one console on a pseudo-terminal: types snippets at it, and works out where each reply ends.
import codec
import exec
import net
import tasks
import time
import ./activity { Observer }
import ./bc
import ./definition { Definition }
import ./lookout { Lookout, Patience, Turn }
import ./memory { Answer, Trouble, interrupted }
import ./prompts { Cue, Sieve }
import ./python
import ./results { Failure }
import ./shell
import ./sqlite
import ./transcript { Transcript }
import ./typist { Typist, piece_bytes, typed }

// These apply to each snippet, and to a console's start.
pub data Limits { timeout: time.Milliseconds?, max_reply_bytes: Int }

const chunk_bytes = 1 << 16

pub type Terminal {
  child: exec.Child,
  master: net.ConnId,
  observer: Observer,
  console: Definition,  // with the token filled in
  token: Text,
}

// One snippet's output so far, and the limits on the rest.
type Reading {
  transcript: Transcript,
  sieve: Sieve,
  watch: bc.Watch? = none,        // for a snippet of the built-in bc
  opening: sqlite.Watch? = none,  // for a line of the built-in sqlite that may open a database
  may_bail: Bool = false,         // whether it's sqlite, and would exit with 1 at an error
  deadline: MonotonicTime?,
  limits: Limits,
}

fn Reading.new(token: Str, limits: Limits) -> Reading {
  deadline = limits.timeout.map(timeout => Clock.monotonic() + timeout)
  Reading { transcript: Transcript.new(), sieve: Sieve.new(token), deadline, limits }
}

// Returns all that was printed, when no prompt is coming.
fn Reading.flushed(self) -> Transcript {
  var all = copy @transcript
  @sieve.flush(edit all)
  all
}

fn trouble(failure: Failure, reason: Str) -> Trouble { Trouble { failure, reason } }

fn exited() -> Trouble { trouble(:exited, "the console exited") }

fn stops_short() -> Trouble {
  trouble(:unfinished, "unfinished: it ends in the middle of a statement")
}

fn Reading.check_limits(self) {
  if not tasks.yield_now() { fail interrupted() }
  if @deadline is some(deadline) and Clock.monotonic() >= deadline {
    fail trouble(:interrupted, "interrupted: it ran past --timeout")
  }

  if @transcript.size() + @sieve.size() > @limits.max_reply_bytes {
    fail trouble(:interrupted, "interrupted: it printed more than --max-reply")
  }
}

// A terminal that edits lines would cut them at 4,095 bytes, and its echo would end up in the
// reply.
fn make_plain(edit modes: exec.TerminalModes) {
  modes.set([:echo, :icanon, :iexten, :ixon, :opost], false)
}

// `readline_settings` names a file that keeps a tab from being taken as a request for completions.
pub fn Terminal.start(defined: Definition, readline_settings: Str, limits: Limits) -> Terminal {
  token = "ln{codec.hex(Random.bytes(6))}"
  console = defined.with_token(token)
  var modes = exec.TerminalModes {}
  make_plain(edit modes)
  options = exec.Start {
    input: if console is not :built_in(:bc) { :terminal } else { :pipe },
    output: :terminal,
    error: :terminal,
    group: :tree(0s),
    rows: 10_000,
    columns: 200,
    terminal_modes: modes,
    env: [
      exec.Variable { name: "TERM", value: "dumb" },
      exec.Variable { name: "PAGER", value: "cat" },
      exec.Variable { name: "MANPAGER", value: "cat" },  // These two outrank PAGER.
      exec.Variable { name: "GIT_PAGER", value: "cat" },
      exec.Variable { name: "INPUTRC", value: readline_settings },
      // bash then has no history file, and doesn't cut one that a snippet names.
      exec.Variable { name: "HISTFILE", value: "" },
      exec.Variable { name: "HISTFILESIZE", value: "" },
    ],
  }

  line: Text = match console {
    :built_in(:python) => python.command(token)
    :built_in(:sh) => shell.command(token)
    :built_in(:sqlite) => sqlite.command
    :built_in(:bc) => bc.command
    :custom(given, _) => given
  }

  command = exec.any_program("sh", ["-c", line])
  child = match exec.start(command, options) {
    :started(started) => started
    :not_runnable => fail trouble(:exited, "sh can't be run")
    :failed(cause) => fail trouble(:exited, "sh can't be run: {cause}")
  }

  master = Exec.stream(child, if console is not :built_in(:bc) { :input } else { :output })
    else panic("that stream is a terminal")
  observer = Observer.new(Exec.pid(child))
  var terminal = Terminal { child, master, observer, console, token }

  var banner = Reading.new(token, limits)
  opening = match terminal.console {
    :built_in(:sqlite) => sqlite.opening(token)
    :built_in(:bc) => "{bc.probe(token)}\n"
    :custom(_, :probe(probe)) => "{probe}\n"
    else => ""
  }

  _ = terminal.converse(opening, edit banner) catch e { fail terminal.abandon(e, banner) }
  terminal.observer.note_own_threads()
  if terminal.console is :built_in(_) { terminal.observer.find_console() }
  terminal
}

// Returns all the output that had arrived, or none if the console has gone. A job may keep adding
// to it, so this stops at a chunk, which is more than a terminal holds.
fn Terminal.drain(self) -> List<u8>? {
  var printed = List<u8>()
  while printed.size < chunk_bytes {
    match Net.read_some(@master, edit printed, chunk_bytes) {
      :ok(1..) => {}
      :closed | :broken if printed.is_empty() => return none
      else => break
    }
  }

  printed
}

// Adds the output that has arrived. Returns whether there was any, or none if the console has gone.
fn Terminal.read(self, edit reading: Reading) -> Bool? {
  // All that a built-in console prints goes through the sieve, and nothing goes round it.
  claim if @console is :built_in(_) and (old reading.sieve).has_filled(old reading.transcript) {
    reading.sieve.has_filled(reading.transcript)
  }

  claim every Terminal.drain returned drained {
    if @console is :built_in(_) and old reading.watch is none {
      reading.sieve.printed() == (old reading.sieve).printed() + (drained else [])
    }
  }

  // In bc, it has been through the watch first.
  claim before bc.Watch.pass(_, printed) {
    last Terminal.drain returned some(drained) and drained == printed
  }

  claim if succeeds
      and result is not none
      and @console is :built_in(_)
      and old reading.watch is not none {
    last bc.Watch.pass returned shown
      and reading.sieve.printed() == (old reading.sieve).printed() + shown
  }

  printed = try @drain()
  if edit reading.opening is some(opening) { opening.add(printed) }
  if @console is :built_in(_) {
    shown = if edit reading.watch is some(watch) { watch.pass(printed) } else { copy printed }
    reading.sieve.add(shown, edit reading.transcript) catch _ {
      fail trouble(:unfinished, "unfinished: its prompt can't be told from its output")
    }
  } else {
    reading.transcript.add(printed)
  }

  not printed.is_empty()
}

// Returns the cue that the console seems to be at, and its text if that's in the transcript. Unless
// it's marked, it has to be the last thing printed.
fn Terminal.cue(self, reading: Reading) -> (Cue, Text?)? {
  transcript = reading.transcript
  match @console {
    :built_in(_) => (try reading.sieve.cue, none)
    // A snippet that copies its input prints the whole probe, and that's no answer to it.
    :custom(_, :probe(probe)) => {
      is_copy = probe != @token and transcript.ends_with(probe)
      if transcript.ends_with(@token) and not is_copy { (:ready, @token) } else { none }
    }
    :custom(_, :prompts(ready, continuation)) => {
      is_ready = transcript.ends_with_prompt(ready)

      // If one prompt ends with the other, as >> does with >, the longer one is meant.
      if continuation is some(more)
          and transcript.ends_with_prompt(more)
          and (not is_ready or more.size > ready.size) {
        return (:continuation, more)
      }

      if is_ready { (:ready, ready) } else { none }
    }
  }
}

// Returns how much to type next. bc's probe is a piece of its own, so that an error in it can be
// told from one in the snippet.
fn Terminal.piece_size(self, unsent: Size) -> Size {
  if @console is not :built_in(:bc | :sqlite) { return unsent }
  probe_size = if @console is :built_in(:bc) { bc.probe(@token).size + 1 } else { 0 }
  if unsent <= probe_size { unsent } else { min(piece_bytes, unsent - probe_size) }
}

// Returns the process that's to read the next piece. In a console that shows its own prompts, as sh
// does, that may be an inner shell.
fn Terminal.reader(self) -> Int? {
  if @console is :built_in(:sh) { @observer.blocked_reader() } else { @observer.direct_reader() }
}

// Fails if what has been read shows that bc or sqlite has stopped short of the text's end.
fn Terminal.check_progress(self, typist: Typist, reading: Reading) {
  // bc only finds fault with the probe if the snippet has left a statement open. Where /proc can't
  // follow bc, the probe is typed without waiting, and the error may as well be the snippet's.
  if reading.watch?.has_stopped == true {
    is_in_probe = typist.has_typed_all() and typist.is_followed
    fail if is_in_probe { stops_short() } else { @error_after(reading.flushed()) }
  }

  // sqlite has left its `.read`, and would run the rest outside it.
  if @console is :built_in(:sqlite)
      and typist.is_more_due()
      and reading.sieve.cue == :continuation {
    fail exited()
  }
}

// The typing of one text, and the wait for the console to deal with it.
type Conversation {
  typist: Typist,
  lookout: Lookout,
  patience: Patience,
  has_printed: Bool = false,
}

fn Conversation.new(typist: Typist) -> Conversation {
  Conversation { typist, lookout: Lookout.new(), patience: Patience.new(Clock.monotonic()) }
}

// Types the next piece if it's due, looks at the console, and reads what it has printed.
fn Terminal.take_turn(self, edit talk: Conversation, may_be_done: Bool, edit reading: Reading) {
  claim before Observer.blocked_reader(_) { @console is :built_in(_) }
  claim typed() + talk.typist.unsent == old talk.typist.unsent
  claim if succeeds { reading.watch?.has_stopped != true }

  reading.check_limits()
  size = @piece_size(talk.typist.unsent.size)
  has_typed = talk.typist.may_type() and talk.typist.type_piece(@master, size, () => @reader())

  // The looks come before the read. So if the console is waiting, all that it printed before it
  // began to wait has then been read.
  talk.typist.follow(@observer)
  sight = talk.lookout.look(@observer, @console is :built_in(_), may_be_done)
  has_read = @read(edit reading) else fail exited()
  talk.patience.note(Turn { has_typed, sight, has_read }, Clock.monotonic())
  if has_read { talk.has_printed = true }
  @check_progress(talk.typist, reading)
}

// Waits until there may be something to do, or fails if there never will be.
fn Terminal.wait_for_turn(self, edit talk: Conversation, edit reading: Reading) {
  if talk.patience.has_moved() { return }
  if talk.patience.has_run_out() {
    fail trouble(:unfinished, "unfinished: the console wants input, and shows no prompt")
  }

  if Exec.has_ended(@child) and @read(edit reading) != true { fail exited() }
  if talk.typist.is_piece_fresh() { return }
  to_write: List<net.ConnId> = if talk.typist.may_type() { [@master] } else { [] }
  _ = tasks.limit_waits(talk.patience.next_pause(), () => Net.wait_for_any([@master], to_write))
}

// Types `text`, and reads until the console is waiting at a cue, which is left out of the reply.
fn Terminal.converse(self, text: Str, edit reading: Reading) -> Cue {
  // Only a built-in console is judged by its main thread alone.
  claim before Observer.blocked_reader(_) { @console is :built_in(_) }

  // No cue counts until all of the text has been typed, once and in order.
  claim if succeeds { typed() == text }

  // Nor does one count once an error of bc's has been found.
  claim if succeeds { reading.watch?.has_stopped != true }

  var talk = Conversation.new(Typist.whole(text))
  loop {
    invariant typed() + talk.typist.unsent == text.bytes

    may_be_done = talk.typist.has_typed_all() and talk.has_printed and @cue(reading) is not none
    @take_turn(edit talk, may_be_done, edit reading)
    if may_be_done and talk.patience.believes_prompt() and @cue(reading) is some((cue, shown)) {
      // allow(slow-guard): it looks at the last few bytes, once for each line that's typed.
      if shown is some(word) { reading.transcript.remove(word) } else { reading.sieve.accept_cue() }
      return cue
    }

    @wait_for_turn(edit talk, edit reading)
  }
}

// Types `text`, after which no cue is due, and reads until the console wants what follows.
fn Terminal.feed(self, text: Str, edit reading: Reading) {
  claim before Observer.blocked_reader(_) { @console is :built_in(_) }
  claim if succeeds { typed() == text and reading.watch?.has_stopped != true }

  var talk = Conversation.new(Typist.leading(text))
  loop {
    invariant typed() + talk.typist.unsent == text.bytes

    // If /proc can't follow the text, it's taken to be dealt with after a quiet spell.
    may_be_done = talk.typist.has_typed_all() and not talk.typist.is_followed
    @take_turn(edit talk, may_be_done, edit reading)
    if talk.typist.is_all_taken() or (may_be_done and talk.patience.is_quiet()) { return }
    @wait_for_turn(edit talk, edit reading)
  }
}

// Makes sure that what's typed next will reach the console as it is.
fn Terminal.prepare(self) {
  if @console is :built_in(_) and @observer.has_rival_readers() {
    fail trouble(:unfinished, "unfinished: a job wants input, and could take part of a line")
  }

  // A snippet may have changed the modes, as `stty sane` does.
  if Exec.modes(@master) is :ok(found) and (found.has(:echo) or found.has(:icanon)) {
    var modes = copy found
    make_plain(edit modes)
    if Exec.set_modes(@master, modes) is :failed(cause) {
      fail trouble(:interrupted, "interrupted: its terminal can't be set up: {cause}")
    }
  }
}

spec fn may_give(terminal: Terminal, piece: [u8], seen: Reading) -> Bool {
  terminal.console is not :built_in(:sh)
    or (piece.size <= piece_bytes
      and (Terminal.feed never called or seen.sieve.cue != shell.syntax_error))
}

fn Terminal.type_text(self, text: Str, edit reading: Reading) -> Cue {
  // All of the text is typed, once and in order, unless sh has refused it partway.
  claim if succeeds {
    (typed() == text and last Terminal.converse returned result)
      or (@console is :built_in(:sh)
        and result == shell.syntax_error
        and text.bytes.starts_with(typed()))
  }

  // sh is given no more than it reads at once, and nothing after it has refused a line.
  claim before Terminal.feed(_, piece, seen) { may_give(self, piece, seen) }
  claim before Terminal.converse(_, piece, seen) { may_give(self, piece, seen) }

  claim if succeeds { reading.watch?.has_stopped != true }

  @prepare()

  // At a syntax error, dash drops what it has read, and would take the rest for a new line.
  var rest = text
  while @console is :built_in(:sh) and rest.size > piece_bytes {
    invariant typed() + rest.bytes == text.bytes

    piece = rest.first_bytes(piece_bytes)
    @feed(piece, edit reading)
    if reading.sieve.cue == shell.syntax_error {
      reading.sieve.accept_cue()
      return shell.syntax_error
    }

    rest = rest[piece.size..]
  }

  @converse(rest, edit reading)
}

// What the console showed after each line so far.
spec fn cues() -> [Cue?] { Terminal.type_text.calls.map(call => call.result) }

// Whether one of these lines has a command that, with any lines that continue it, has failed.
spec fn has_failed(lines: [Str], shown: [Cue?]) -> Bool {
  any last in 0..shown.size {
    shown[last] is some(:failed(_)) and any first in 0..min(last + 1, lines.size) {
      not shell.is_no_command(lines[first])
        and every between in first..last { shown[between] == :continuation }
    }
  }
}

fn Terminal.type_lines(self, input: Str, expects_errors: Bool, edit reading: Reading) {
  // Each line is typed once, in order, and all that may follow is one empty line.
  claim before Terminal.type_text(_, text, _) {
    done = Terminal.type_text.calls.size
    done <= input.lines().size and text == "{input.lines().get(done) else ""}\n"
  }

  // A snippet has only finished if none was left out, and it didn't end at a continuation prompt.
  claim if succeeds {
    Terminal.type_text never failed
      and Terminal.type_text.calls.size >= input.lines().size
      and (input.lines().is_empty() or last Terminal.type_text returned :ready | :failed(_))
  }

  // Unless errors are expected, nothing is typed after one, and the snippet doesn't finish.
  claim before Terminal.type_text(_, _, _) {
    expects_errors or not has_failed(input.lines(), cues())
  }

  claim if succeeds { expects_errors or not has_failed(input.lines(), cues()) }

  // If they are, no status is held against it.
  claim if expects_errors { Terminal.check_status never called }

  var cue = Cue.ready, has_command = false
  for at, line in input.lines() {
    invariant cues().size == at and if at > 0 { cues()[at - 1] == cue }
    invariant expects_errors or not has_failed(input.lines(), cues())
    invariant every first in 0..at {
      if not shell.is_no_command(input.lines()[first])
          and every between in first..at { cues()[between] == :continuation } {
        has_command and cue is :continuation
      }
    }

    has_command = (has_command and cue is :continuation) or not shell.is_no_command(line)
    cue = @type_text("{line}\n", edit reading)
    if has_command and not expects_errors { @check_status(cue, reading) }
  }

  // An empty line ends a block in Python, so the console gets one, as it would from a person.
  if cue is :continuation {
    cue = @type_text("\n", edit reading)
    if has_command and not expects_errors { @check_status(cue, reading) }
  }

  if cue is :continuation {
    fail trouble(:unfinished, "unfinished: the console still shows its continuation prompt")
  }
}

fn Terminal.check_status(self, cue: Cue, reading: Reading) {
  if cue is :failed(status) {
    fail @error_after(reading.transcript, "error: a line ended with status {status}")
  }
}

// `printed` is what the snippet printed down to its error, and no more.
fn Terminal.error_after(self, printed: Transcript, reason: Str = "error") -> Trouble {
  trouble(:error(@reply_in(printed)), reason)
}

// Each of `lines` has its ending.
fn Terminal.type_probed(self, lines: Str, probe: Str, edit reading: Reading) {
  // The snippet is typed once, and all that follows is the probe.
  claim Terminal.type_text.calls.size == 1
  claim if succeeds {
    Terminal.type_text(text: "{lines}{probe}\n") returned :ready | :failed(_)
  }

  claim if succeeds { reading.watch?.has_stopped != true }

  if @type_text("{lines}{probe}\n", edit reading) is :continuation { fail exited() }

  // A console may echo each line before it runs it, as sqlite does after `.echo on`.
  if reading.transcript.ends_with(probe) { reading.transcript.remove(probe) }
}

fn Terminal.type_python(self, input: Str, expects_errors: Bool, edit reading: Reading) {
  // The snippet is handed over once, and has only finished if python says so.
  claim Terminal.type_text.calls.size == 1
  claim before Terminal.type_text(_, text, _) { text == python.framed(input, expects_errors) }
  claim succeeds
    == (Terminal.type_text returned :ready
      or (expects_errors and Terminal.type_text returned :failed(_)))

  match @type_text(python.framed(input, expects_errors), edit reading) {
    :ready => {}
    :failed(_) => if not expects_errors { fail @error_after(reading.transcript) }
    :continuation => fail stops_short()
  }
}

// Makes sqlite stop at an error, if it has gone on in memory. A job, or a file that's read, can
// print the message too. So that has to name the database that's in use, which must have no file.
fn Terminal.check_opened(self, watch: sqlite.Watch, limits: Limits) {
  if not watch.has_seen() { return }
  var aside = Reading.new(@token, limits)
  @feed(sqlite.list_connections, edit aside)
  listing = aside.flushed().text()
  if sqlite.active_name(listing) is some(name) and not watch.has_seen(name) { return }
  @feed(sqlite.fail_if_in_memory, edit aside)
}

fn Terminal.type_part(self, part: sqlite.Part, edit reading: Reading) {
  // It's typed, and if it may open a database, it has passed the check.
  claim if succeeds {
    Terminal.feed(text: part.text) returned _
      and (not part.may_open or Terminal.check_opened returned _)
  }

  @prepare()
  if part.may_open { reading.opening = sqlite.Watch.new() }
  @feed(part.text, edit reading)
  if part.may_open {
    watch = reading.opening.take() else panic("it was set above")
    @check_opened(watch, reading.limits)
  }
}

spec fn parts_of(input: Str, expects_errors: Bool) -> sqlite.Parts {
  sqlite.parts(sqlite.script(input, expects_errors).lines, expects_errors)
}

fn Terminal.type_sqlite(self, input: Str, expects_errors: Bool, edit reading: Reading) {
  // It has only finished if its whole script has, and that had no line that exits.
  claim if succeeds {
    sqlite.script(input, expects_errors).exit is none
      and Terminal.type_part.calls.size == parts_of(input, expects_errors).leading.size
      and Terminal.type_probed.calls.size == 1
      and Terminal.type_probed(lines: parts_of(input, expects_errors).rest) returned _
  }

  // Its parts are typed once, in order, and nothing is typed after one that has failed.
  claim before Terminal.type_part(_, part, _) {
    parts_of(input, expects_errors).leading.get(Terminal.type_part.calls.size) == part
      and Terminal.type_part never failed
      and Terminal.type_probed never called
  }

  claim before Terminal.type_text(_, _, _) { Terminal.type_part never failed }

  script = sqlite.script(input, expects_errors)
  reading.may_bail = not expects_errors
  parts = sqlite.parts(script.lines, expects_errors)
  for part in parts.leading { @type_part(part, edit reading) }
  @type_probed(parts.rest, sqlite.probe(@token), edit reading)
  reading.may_bail = false

  // What's printed from here on is no part of the reply.
  var aside = Reading.new(@token, reading.limits)
  if script.exit is some(line) {
    _ = @type_text("{line}\n", edit aside)
    _ = @type_text(sqlite.quit, edit aside)
    fail exited()
  }

  // A new `.read` knows nothing of this snippet's errors.
  if expects_errors {
    _ = @type_text(sqlite.quit, edit aside)
    _ = @type_text(sqlite.opening(@token), edit aside)
  }
}

fn Terminal.type_snippet(self, input: Str, expects_errors: Bool, edit reading: Reading) {
  // It has only finished if it was typed in its console's way, and that finished.
  claim if succeeds {
    match @console {
      :built_in(:python) =>
        Terminal.type_python(input: input, expects_errors: expects_errors) returned _
      :built_in(:sqlite) =>
        Terminal.type_sqlite(input: input, expects_errors: expects_errors) returned _
      :built_in(:bc) => Terminal.type_probed(lines: "{bc.disguised(input)}\n") returned _
      :custom(_, :probe(_)) => Terminal.type_probed(lines: "{input}\n") returned _
      :built_in(:sh) | :custom(_, :prompts(_, _)) =>
        Terminal.type_lines(input: input, expects_errors: expects_errors) returned _
    }
  }

  // bc's output is always watched.
  claim before Terminal.type_probed(_, _, _, watched) {
    @console is not :built_in(:bc) or watched.watch == bc.Watch.new(expects_errors)
  }

  // A snippet is typed in only one way, once.
  claim Terminal.type_python.calls.size
      + Terminal.type_lines.calls.size
      + Terminal.type_probed.calls.size
    <= 1

  match @console {
    :built_in(:python) => @type_python(input, expects_errors, edit reading)
    :built_in(:sqlite) => @type_sqlite(input, expects_errors, edit reading)
    :built_in(:bc) => {
      reading.watch = bc.Watch.new(expects_errors)
      @type_probed("{bc.disguised(input)}\n", bc.probe(@token), edit reading)
    }
    :custom(_, :probe(probe)) => @type_probed("{input}\n", probe, edit reading)
    :built_in(:sh) | :custom(_, :prompts(_, _)) => @type_lines(input, expects_errors, edit reading)
  }
}

// A result doesn't depend on how its snippet got to the console. bc's errors name the file that
// it's reading, so they're worded as if that were standard input.
fn Terminal.reply_in(self, transcript: Transcript) -> Text {
  text = transcript.text()
  match @console {
    :built_in(:bc) => text.replace("{bc.file} ", "(standard_in) ")
    :built_in(:sqlite) => sqlite.without_echoes(text)
    else => text
  }
}

// Ends a console that can't be trusted any more. It first gets a Ctrl-C, and a moment to clean up.
fn Terminal.abandon(self, cause: Trouble, reading: Reading) -> Trouble {
  if cause.failure is :interrupted and Exec.signal(@child, :int, true) is :done {
    var farewell = Reading.new(@token, Limits { ..reading.limits, timeout: 1s })
    tasks.uncanceled(forever, () => {
      _ = @converse("", edit farewell) catch _ {}
    })
  }

  stopped = tasks.uncanceled(forever, () => @stop())
  printed = @reply_in(reading.flushed())
  output = printed.lines().last_items(20).join("\n").last_bytes(2000)
  has_bailed = reading.may_bail and cause.failure is :exited and stopped is :exited(1)
  if has_bailed and not sqlite.was_interrupted(printed) {
    return Trouble { failure: :error(printed), reason: "error", output }
  }

  ending = match stopped {
    :exited(code) if cause.failure is :exited => " with code {code}"
    :killed(signal) if cause.failure is :exited => " on signal {signal}"
    else => ""
  }

  Trouble { failure: cause.failure, reason: cause.reason + ending, output }
}

// After any answer but a reply, the console is gone.
pub fn Terminal.enter(self, input: Str, expects_errors: Bool, limits: Limits) -> Answer {
  // There's only a reply if the whole snippet was typed and finished.
  claim if result is :replied(_) {
    Terminal.type_snippet.calls.size == 1
      and Terminal.type_snippet(input: input, expects_errors: expects_errors) returned _
  }

  // What a background job has printed since the last reply isn't this snippet's.
  _ = @drain()
  var reading = Reading.new(@token, limits)
  @type_snippet(input, expects_errors, edit reading) catch e {
    return :failed(@abandon(e, reading))
  }

  :replied(@reply_in(reading.transcript))
}

// Throws away what these consoles print, until it's canceled. A job would stop at a full terminal.
pub fn discard_output(terminals: Map<Text, Terminal>, except: Str?) {
  var open = terminals.filter_map((name, each) => if name == except { none } else { each.master })
  var printed = List<u8>()
  while not open.is_empty() and tasks.yield_now() and Net.wait_for_any(open, []) is :ready(_) {
    open.retain(master => Net.read_some(master, edit printed, chunk_bytes) is :ok(_))
    printed.clear()
  }

  _ = tasks.sleep(forever)
}

pub fn Terminal.is_alive(self) -> Bool { not Exec.has_ended(@child) }

// Hangs up on the console, and then kills whatever is left of it.
pub fn Terminal.stop(self) -> exec.StopResult { exec.stop(@child, :hup, 1s) }
