// Tells whether a console is at work, at rest or stuck. A Lookout looks at /proc now and then, and
// Patience keeps the clocks that say how long to go on waiting.
import ./activity { Activity, Observer }

// How long a console that only may be reading has to sit at its prompt, before that's believed.
const prompt_patience = 50ms

// How long a console has to want input, with no prompt, before its snippet counts as unfinished.
const input_patience = 1s

// The limits of a wait between two looks at a console.
const shortest_pause = 200us
const longest_pause = 100ms

pub data Sight {
  may_have_worked: Bool = false,  // since the look before
  wants_input: Bool = false,
  only_jobs_print: Bool = false,  // whether any output now is a job's, and not the console's
}

pub type Lookout { activity: Activity = :busy, is_blocked: Bool = false, last_look: MonotonicTime }

pub fn Lookout.new() -> Lookout { Lookout { last_look: Clock.monotonic() } }

// A look is costly, so a recent one stands unless the console may be done.
pub fn Lookout.look(edit self, observer: Observer, is_built_in: Bool, may_be_done: Bool) -> Sight {
  claim before Observer.blocked_reader(_) { is_built_in }

  // It may have been busy right up to this look, which is spoiled by a process that ends during it.
  was_busy = @activity is :busy
  if may_be_done or Clock.monotonic() - @last_look >= longest_pause {
    @last_look = Clock.monotonic()
    @is_blocked = is_built_in and observer.blocked_reader() is not none
    @activity = if @is_blocked { :wants_input } else { observer.read_activity() }
  }

  Sight {
    may_have_worked: was_busy or @activity is :busy,
    wants_input: @activity is :wants_input,
    only_jobs_print: @is_blocked or (is_built_in and may_be_done),
  }
}

// One round of typing at a console, looking at it and reading from it.
pub data Turn { has_typed: Bool = false, sight: Sight = Sight {}, has_read: Bool = false }

// A job may never stop printing, so its output is no sign that the console is at work.
fn Turn.has_moved(self) -> Bool { @has_typed or (@has_read and not @sight.only_jobs_print) }

fn Turn.is_held_for_input(self) -> Bool { @sight.wants_input and not @has_moved() }

pub type Patience {
  turn: Turn = Turn {},  // the latest
  last_turn: MonotonicTime,
  last_busy: MonotonicTime,
  stuck_for: Duration = 0s,
  pause: Duration = shortest_pause,
}

pub fn Patience.new(now: MonotonicTime) -> Patience { Patience { last_turn: now, last_busy: now } }

pub fn Patience.note(edit self, turn: Turn, now: MonotonicTime) {
  if turn.has_moved() { @pause = shortest_pause }
  if turn.has_moved() or turn.sight.may_have_worked { @last_busy = now }

  // If the keeper itself was held up, it didn't see what the console did meanwhile.
  watched = min(now - @last_turn, longest_pause)
  @stuck_for = if turn.is_held_for_input() { @stuck_for + watched } else { 0s }
  @last_turn = now
  @turn = turn
}

pub fn Patience.has_moved(self) -> Bool { @turn.has_moved() }
pub fn Patience.is_quiet(self) -> Bool { @last_turn - @last_busy >= prompt_patience }
pub fn Patience.believes_prompt(self) -> Bool { @turn.is_held_for_input() or @is_quiet() }
pub fn Patience.has_run_out(self) -> Bool { @stuck_for >= input_patience }

// Returns how long to wait for output. That grows for as long as there's none.
pub fn Patience.next_pause(edit self) -> Duration {
  pause = @pause
  if not @turn.has_read { @pause = min(pause * 2, longest_pause) }
  pause
}
