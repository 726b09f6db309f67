// Runs one console on a pseudo-terminal: types text at it, and works out where each reply ends. All
// that's special to a kind of console is in its Driver.
import exec
import net
import tasks
import time
import ./activity { Observer }
import ./definition { Definition }
import ./driver { Driver, exited, trouble }
import ./lookout { Lookout, Patience, Turn }
import ./memory { Answer, Trouble, interrupted }
import ./prompts { Cue, Sieve }
import ./transcript { Transcript }
import ./typist { Typist, typed }

// These apply to each snippet, and to a console's start.
pub data Limits { timeout: time.Milliseconds?, max_reply_bytes: Int }

const chunk_bytes = 1 << 16

pub type Terminal {
  child: exec.Child,
  master: net.ConnId,
  observer: Observer,
  pub readonly console: Definition,
  pub readonly token: Text,
}

// One snippet's output so far, and the limits on the rest.
pub type Reading {
  pub readonly transcript: Transcript,
  pub readonly sieve: Sieve,
  deadline: MonotonicTime?,
  limits: Limits,
}

fn Reading.new(token: Str, limits: Limits) -> Reading {
  deadline = limits.timeout.map(timeout => Clock.monotonic() + timeout)
  Reading { transcript: Transcript.new(), sieve: Sieve.new(token), deadline, limits }
}

// Returns a reading for what's no part of the reply. Its limits start again.
pub fn Terminal.aside(self, reading: Reading) -> Reading { Reading.new(@token, reading.limits) }

// Call this once the console is known to be waiting at the sieve's cue.
pub fn Reading.accept_cue(edit self) { @sieve.accept_cue() }

// Returns all that was printed, when no prompt is coming.
pub fn Reading.flushed(self) -> Transcript {
  var all = copy @transcript
  @sieve.flush(edit all)
  all
}

fn Reading.check_limits(self) {
  if not tasks.yield_now() { fail interrupted() }
  if @deadline is some(deadline) and Clock.monotonic() >= deadline {
    fail trouble(:interrupted, "interrupted: it ran past --timeout")
  }

  if @transcript.size() + @sieve.size() > @limits.max_reply_bytes {
    fail trouble(:interrupted, "interrupted: it printed more than --max-reply")
  }
}

// A terminal that edits lines would cut them at 4,095 bytes, and its echo would end up in the
// reply.
fn make_plain(edit modes: exec.TerminalModes) {
  modes.set([:echo, :icanon, :iexten, :ixon, :opost], false)
}

pub data Launch {
  console: Definition,  // with the token filled in
  token: Str,
  // The name of a file that keeps a tab from being taken as a request for completions.
  readline_settings: Str,
  limits: Limits,
}

pub fn Terminal.start<D: Driver>(take driver: D, launch: Launch) -> Terminal {
  var modes = exec.TerminalModes {}
  make_plain(edit modes)
  options = exec.Start {
    input: if driver.opens_terminal() { :pipe } else { :terminal },
    output: :terminal,
    error: :terminal,
    group: :tree(0s),
    rows: 10_000,
    columns: 200,
    terminal_modes: modes,
    env: [
      exec.Variable { name: "TERM", value: "dumb" },
      exec.Variable { name: "PAGER", value: "cat" },
      exec.Variable { name: "MANPAGER", value: "cat" },  // These two outrank PAGER.
      exec.Variable { name: "GIT_PAGER", value: "cat" },
      exec.Variable { name: "INPUTRC", value: launch.readline_settings },
      // bash then has no history file, and doesn't cut one that a snippet names.
      exec.Variable { name: "HISTFILE", value: "" },
      exec.Variable { name: "HISTFILESIZE", value: "" },
    ],
  }

  command = exec.any_program("sh", ["-c", driver.command()])
  child = match exec.start(command, options) {
    :started(started) => started
    :not_runnable => fail trouble(:exited, "sh can't be run")
    :failed(cause) => fail trouble(:exited, "sh can't be run: {cause}")
  }

  master = Exec.stream(child, if driver.opens_terminal() { :output } else { :input })
    else panic("that stream is a terminal")
  observer = Observer.new(Exec.pid(child))
  var terminal = Terminal { child, master, observer, console: launch.console, token: launch.token }

  var banner = Reading.new(launch.token, launch.limits)
  _ = terminal.converse(edit driver, driver.greeting(), edit banner) catch e {
    fail terminal.abandon(edit driver, e, banner)
  }

  terminal.observer.note_own_threads()
  if terminal.console is :built_in(_) { terminal.observer.find_console() }
  terminal
}

// Returns all the output that had arrived, or none if the console has gone. A job may keep adding
// to it, so this stops at a chunk, which is more than a terminal holds.
fn Terminal.drain(self) -> List<u8>? {
  var printed = List<u8>()
  while printed.size < chunk_bytes {
    match Net.read_some(@master, edit printed, chunk_bytes) {
      :ok(1..) => {}
      :closed | :broken if printed.is_empty() => return none
      else => break
    }
  }

  printed
}

// A claim can't ask about the calls of a trait's member, but it can about these.
fn pass_through<D: Driver>(edit driver: D, take printed: List<u8>) -> List<u8> {
  driver.pass(printed)
}

// Adds the output that has arrived. Returns whether there was any, or none if the console has gone.
fn Terminal.read<D: Driver>(self, edit driver: D, edit reading: Reading) -> Bool? {
  // All that a built-in console prints goes through the sieve, and nothing goes round it.
  claim if @console is :built_in(_) and (old reading.sieve).has_filled(old reading.transcript) {
    reading.sieve.has_filled(reading.transcript)
  }

  claim every Terminal.drain returned drained {
    if @console is :built_in(_) and not old driver.rewrites_output() {
      reading.sieve.printed() == (old reading.sieve).printed() + (drained else [])
    }
  }

  // It has been through the driver first.
  claim before pass_through<D>(_, printed) {
    last Terminal.drain returned some(drained) and drained == printed
  }

  claim if succeeds and result is not none and @console is :built_in(_) {
    last pass_through<D> returned shown
      and reading.sieve.printed() == (old reading.sieve).printed() + shown
  }

  printed = try @drain()
  has_read = not printed.is_empty()
  shown = pass_through(edit driver, printed)
  if @console is :built_in(_) {
    reading.sieve.add(shown, edit reading.transcript) catch _ {
      fail trouble(:unfinished, "unfinished: its prompt can't be told from its output")
    }
  } else {
    reading.transcript.add(shown)
  }

  has_read
}

// Returns the cue that the console seems to be at, and its text if that's in the transcript. Unless
// it's marked, it has to be the last thing printed.
fn Terminal.cue(self, reading: Reading) -> (Cue, Text?)? {
  transcript = reading.transcript
  match @console {
    :built_in(_) => (try reading.sieve.cue, none)
    // A snippet that copies its input prints the whole probe, and that's no answer to it.
    :custom(_, :probe(probe)) => {
      is_copy = probe != @token and transcript.ends_with(probe)
      if transcript.ends_with(@token) and not is_copy { (:ready, @token) } else { none }
    }
    :custom(_, :prompts(ready, continuation)) => {
      is_ready = transcript.ends_with_prompt(ready)

      // If one prompt ends with the other, as >> does with >, the longer one is meant.
      if continuation is some(more)
          and transcript.ends_with_prompt(more)
          and (not is_ready or more.size > ready.size) {
        return (:continuation, more)
      }

      if is_ready { (:ready, ready) } else { none }
    }
  }
}

// Returns the process that's to read the next piece of a text, if /proc shows one.
fn Terminal.reader(self, may_nest: Bool) -> Int? {
  if may_nest and @console is :built_in(_) {
    @observer.blocked_reader()
  } else {
    @observer.direct_reader()
  }
}

// The typing of one text, and the wait for the console to deal with it.
type Conversation {
  typist: Typist,
  lookout: Lookout,
  patience: Patience,
  has_printed: Bool = false,
}

fn Conversation.new(typist: Typist) -> Conversation {
  Conversation { typist, lookout: Lookout.new(), patience: Patience.new(Clock.monotonic()) }
}

// Types the next piece if it's due, looks at the console, and reads what it has printed.
fn Terminal.take_turn<D: Driver>(
  self,
  edit driver: D,
  edit talk: Conversation,
  may_be_done: Bool,
  edit reading: Reading,
) {
  claim before Observer.blocked_reader(_) { @console is :built_in(_) }
  claim typed() + talk.typist.unsent == old talk.typist.unsent
  claim if succeeds { not driver.has_seen_error() }

  reading.check_limits()
  (size, may_nest) = (driver.piece_size(talk.typist.unsent.size), driver.may_nest())
  has_typed =
    talk.typist.may_type() and talk.typist.type_piece(@master, size, () => @reader(may_nest))

  // The looks come before the read. So if the console is waiting, all that it printed before it
  // began to wait has then been read.
  talk.typist.follow(@observer)
  sight = talk.lookout.look(@observer, @console is :built_in(_), may_be_done)
  has_read = @read(edit driver, edit reading) else fail exited()
  talk.patience.note(Turn { has_typed, sight, has_read }, Clock.monotonic())
  if has_read { talk.has_printed = true }
  driver.check(talk.typist, reading)
}

// Waits until there may be something to do, or fails if there never will be.
fn Terminal.wait_for_turn<D: Driver>(
  self,
  edit driver: D,
  edit talk: Conversation,
  edit reading: Reading,
) {
  if talk.patience.has_moved() { return }
  if talk.patience.has_run_out() {
    fail trouble(:unfinished, "unfinished: the console wants input, and shows no prompt")
  }

  if Exec.has_ended(@child) and @read(edit driver, edit reading) != true { fail exited() }
  if talk.typist.is_piece_fresh() { return }
  to_write: List<net.ConnId> = if talk.typist.may_type() { [@master] } else { [] }
  _ = tasks.limit_waits(talk.patience.next_pause(), () => Net.wait_for_any([@master], to_write))
}

// Types `text`, and reads until the console is waiting at a cue, which is left out of the reply.
pub fn Terminal.converse<D: Driver>(self, edit driver: D, text: Str, edit reading: Reading) -> Cue {
  // Only a built-in console is judged by its main thread alone.
  claim before Observer.blocked_reader(_) { @console is :built_in(_) }

  // No cue counts until all of the text has been typed, once and in order.
  claim if succeeds { typed() == text }

  // Nor does one count once the driver has seen an error.
  claim if succeeds { not driver.has_seen_error() }

  var talk = Conversation.new(Typist.whole(text))
  loop {
    invariant typed() + talk.typist.unsent == text.bytes

    may_be_done = talk.typist.has_typed_all() and talk.has_printed and @cue(reading) is not none
    @take_turn(edit driver, edit talk, may_be_done, edit reading)
    if may_be_done and talk.patience.believes_prompt() and @cue(reading) is some((cue, shown)) {
      // allow(slow-guard): it looks at the last few bytes, once for each line that's typed.
      if shown is some(word) { reading.transcript.remove(word) } else { reading.sieve.accept_cue() }
      return cue
    }

    @wait_for_turn(edit driver, edit talk, edit reading)
  }
}

// Types `text`, after which no cue is due, and reads until the console wants what follows.
pub fn Terminal.feed<D: Driver>(self, edit driver: D, text: Str, edit reading: Reading) {
  claim before Observer.blocked_reader(_) { @console is :built_in(_) }
  claim if succeeds { typed() == text and not driver.has_seen_error() }

  var talk = Conversation.new(Typist.leading(text))
  loop {
    invariant typed() + talk.typist.unsent == text.bytes

    // If /proc can't follow the text, it's taken to be dealt with after a quiet spell.
    may_be_done = talk.typist.has_typed_all() and not talk.typist.is_followed
    @take_turn(edit driver, edit talk, may_be_done, edit reading)
    if talk.typist.is_all_taken() or (may_be_done and talk.patience.is_quiet()) { return }
    @wait_for_turn(edit driver, edit talk, edit reading)
  }
}

// Makes sure that what's typed next will reach the console as it is.
pub fn Terminal.prepare(self) {
  if @console is :built_in(_) and @observer.has_rival_readers() {
    fail trouble(:unfinished, "unfinished: a job wants input, and could take part of a line")
  }

  // A snippet may have changed the modes, as `stty sane` does.
  if Exec.modes(@master) is :ok(found) and (found.has(:echo) or found.has(:icanon)) {
    var modes = copy found
    make_plain(edit modes)
    if Exec.set_modes(@master, modes) is :failed(cause) {
      fail trouble(:interrupted, "interrupted: its terminal can't be set up: {cause}")
    }
  }
}

pub fn Terminal.type_text<D: Driver>(
  self,
  edit driver: D,
  text: Str,
  edit reading: Reading,
) -> Cue {
  // All of the text is typed, once and in order.
  claim if succeeds {
    typed() == text and last Terminal.converse<D> returned result
  }

  claim if succeeds { not driver.has_seen_error() }

  @prepare()
  @converse(edit driver, text, edit reading)
}

// For a console that shows no prompts of its own. Each of `lines` has its ending.
pub fn Terminal.type_probed<D: Driver>(
  self,
  edit driver: D,
  lines: Str,
  probe: Str,
  edit reading: Reading,
) {
  // The snippet is typed once, and all that follows is the probe.
  claim Terminal.type_text<D>.calls.size == 1
  claim if succeeds {
    Terminal.type_text<D>(text: "{lines}{probe}\n") returned :ready | :failed(_)
  }

  claim if succeeds { not driver.has_seen_error() }

  // A probe only asks for the ready prompt. After any other, nothing is left to run snippets.
  if @type_text(edit driver, "{lines}{probe}\n", edit reading) is :continuation { fail exited() }

  // A console may echo each line before it runs it.
  if reading.transcript.ends_with(probe) { reading.transcript.remove(probe) }
}

// Ends a console that can't be trusted any more. It first gets a Ctrl-C, and a moment to clean up.
fn Terminal.abandon<D: Driver>(self, edit driver: D, cause: Trouble, reading: Reading) -> Trouble {
  if cause.failure is :interrupted and Exec.signal(@child, :int, true) is :done {
    var farewell = Reading.new(@token, Limits { ..reading.limits, timeout: 1s })
    tasks.uncanceled(forever, () => {
      _ = @converse(edit driver, "", edit farewell) catch _ {}
    })
  }

  stopped = tasks.uncanceled(forever, () => @stop())
  printed = driver.reply_in(reading.flushed())
  output = printed.lines().last_items(20).join("\n").last_bytes(2000)
  if cause.failure is :exited and stopped is :exited(code) and driver.is_error_exit(code, printed) {
    return Trouble { failure: :error(printed), reason: "error", output }
  }

  ending = match stopped {
    :exited(code) if cause.failure is :exited => " with code {code}"
    :killed(signal) if cause.failure is :exited => " on signal {signal}"
    else => ""
  }

  Trouble { failure: cause.failure, reason: cause.reason + ending, output }
}

// After any answer but a reply, the console is gone.
pub fn Terminal.enter<D: Driver>(
  self,
  take driver: D,
  input: Str,
  expects_errors: Bool,
  limits: Limits,
) -> Answer {
  // What a background job has printed since the last reply isn't this snippet's.
  _ = @drain()
  var reading = Reading.new(@token, limits)
  driver.type_snippet(self, input, expects_errors, edit reading) catch e {
    return :failed(@abandon(edit driver, e, reading))
  }

  :replied(driver.reply_in(reading.transcript))
}

// Throws away what these consoles print, until it's canceled. A job would stop at a full terminal.
pub fn discard_output(terminals: Map<Text, Terminal>, except: Str?) {
  var open = terminals.filter_map((name, each) => if name == except { none } else { each.master })
  var printed = List<u8>()
  while not open.is_empty() and tasks.yield_now() and Net.wait_for_any(open, []) is :ready(_) {
    open.retain(master => Net.read_some(master, edit printed, chunk_bytes) is :ok(_))
    printed.clear()
  }

  _ = tasks.sleep(forever)
}

pub fn Terminal.is_alive(self) -> Bool { not Exec.has_ended(@child) }

// Hangs up on the console, and then kills whatever is left of it.
pub fn Terminal.stop(self) -> exec.StopResult { exec.stop(@child, :hup, 1s) }
