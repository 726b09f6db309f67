// Takes a set of living consoles through the notes, with as little repeated work as it can.
import tasks
import ./memory { Answer, Consoles, Memory, Trouble }
import ./notes { Notes, Snippet }
import ./results { Failure, Outcome }

pub type Session { pub readonly memories: Map<Text, Memory> = Map() }
  // No console has two memories.
  claim every name, known in @memories { known.name == name }

pub fn Session.new() -> Session { Session {} }

// What's happening to a snippet, for the person who is waiting.
pub data Progress { line: Int, console: Text, text: Text, output: Text = "" }

fn progress(snippet: Snippet, text: Str, output: Str = "") -> Progress {
  Progress { line: snippet.block.line, console: snippet.console, text, output }
}

// What has gone wrong in this run. A console that has failed isn't tried again until the next.
type Setbacks { consoles: Set<Text> = Set(), snippets: Map<Size, Failure> = Map() }

spec fn Setbacks.is_empty(self) -> Bool { @consoles.size == 0 and @snippets.size == 0 }

// A console has been dropped, so its replies so far no longer count.
data StartOver {}

spec data Turn { input: [u8], expects_errors: Bool, reply: [u8], stamp: [u8] }

// All that a console has been told since it started, and what came of that.
spec fn history(known: Memory) -> [Turn] {
  known.told.map(said => Turn {
    input: said.input.bytes,
    expects_errors: said.expects_errors,
    reply: said.reply.bytes,
    stamp: said.stamp.bytes,
  })
}

spec fn Session.history_of(self, name: Str) -> [Turn] {
  if @memories.get(name) is some(known) { history(known) } else { [] }
}

spec fn replies_in(outcomes: [Outcome]) -> [Text?] {
  outcomes.map(outcome => if outcome is :replied(reply, _) { reply } else { none })
}

// The history that the notes show for a console, once the first snippets have these outcomes.
spec fn shown(notes: Notes, outcomes: [Outcome], name: Str) -> [Turn] {
  outcome = outcomes.last() else return []
  above = outcomes[..outcomes.size - 1]
  if notes.snippets.get(above.size) is some(snippet)
      and snippet.console == name
      and outcome is :replied(reply, stamp) {
    turn = Turn {
      input: snippet.filled(replies_in(above)),
      expects_errors: snippet.expects_errors,
      reply: reply.bytes,
      stamp: stamp.bytes,
    }

    shown(notes, above, name) + [turn]
  } else {
    shown(notes, above, name)
  }
}

// Whether the next snippet has a reply for each quote, and follows none on its console without one.
spec fn is_due(notes: Notes, above: [Outcome]) -> Bool {
  notes.snippets.get(above.size) is some(snippet)
    and snippet.can_be_filled(replies_in(above))
    and every at, outcome in above {
      if notes.snippets[at].console == snippet.console { outcome is :replied(_, _) }
    }
}

// Whether each reply is from a console that ran exactly the snippets down to it, in order.
spec fn Session.accounts_for(self, notes: Notes, outcomes: [Outcome]) -> Bool {
  (every name: Text { shown(notes, outcomes, name).is_prefix_of(@history_of(name)) })
    and every at, outcome in outcomes {
      if outcome is :replied(_, _) { is_due(notes, outcomes[..at]) }
    }
}

// Whether each console was started as the notes define it.
spec fn Session.is_defined_by(self, notes: Notes) -> Bool {
  every name, known in @memories { notes.consoles.get(name) == known.console }
}

// Whether it still has all the history that `earlier` had, but for consoles that were dropped.
spec fn Session.has_kept(self, earlier: Session) -> Bool {
  every name: Text {
    Session.drop(name: name) called or earlier.history_of(name).is_prefix_of(@history_of(name))
  }
}

// A claim can't ask about the calls of `tasks`, but it can about these.
fn is_canceled() -> Bool { tasks.is_canceled() }

spec fn has_gone_well() -> Bool {
  Memory.start never failed
    and Memory.tell never returned some(_)
    and is_canceled never returned true
}

// Whether every snippet that could be run has a reply.
spec fn is_complete(notes: Notes, outcomes: [Outcome]) -> Bool {
  every at, outcome in outcomes {
    if is_due(notes, outcomes[..at]) { outcome is :replied(_, _) }
  }
}

fn Session.drop(edit self, name: Str) {
  claim every other: Text {
    @memories.get(other) == if other == name { none } else { (old @memories).get(other) }
  }

  @memories.retain((other, _) => other != name)
  _ = tasks.uncanceled(forever, () => Consoles.stop(name))
}

pub fn Session.check_alive(edit self) {
  claim every name: Text {
    @memories.get(name)?.console == (old @memories).get(name)?.console
      and @memories.get(name)?.told == (old @memories).get(name)?.told
      and @memories.has(name) == (old @memories).has(name)
  }

  for _, edit known in @memories { known.check_alive() }
}

// Drops the consoles that the notes no longer use or now define differently, and finds dead ones.
fn Session.prepare(edit self, notes: Notes) {
  claim @is_defined_by(notes) and @has_kept(old self)

  // The others keep all that they've been told.
  claim every name, was in old @memories {
    if notes.consoles.get(name) == was.console { @memories.get(name)?.told == was.told }
  }

  names = @memories.keys()
  for at, name in names {
    // One that's as the notes define it is never touched.
    invariant every other, was in old @memories {
      if notes.consoles.get(other) == was.console { @memories.get(other) == was }
    }

    // Each console that's left is either still to be looked at, or is as the notes define it.
    invariant every other, known in @memories {
      names[at..].has(other) or notes.consoles.get(other) == known.console
    }

    invariant every other: Text {
      Session.drop(name: other) called or @memories.get(other) == (old @memories).get(other)
    }

    if @memories.get(name)?.console != notes.consoles.get(name) { @drop(name) }
  }

  // Looking for dead consoles changes no definition, so this is easier to show first.
  prove @is_defined_by(notes)
  @check_alive()
}

fn why_restart(known: Memory, position: Size, snippet: Snippet) -> Str {
  if position >= known.told.size {
    if known.state is :asked {
      return "restarting, since a question may have changed its state"
    }

    return "restarting, since its state can't be trusted"
  }

  if snippet.parts.any(part => part is :quote(_, _)) {
    "restarting, since this snippet or a result that it quotes has changed"
  } else {
    "restarting, since it was told something else here"
  }
}

// Gets the reply to the snippet after those `above`, which is its console's number `position`.
fn Session.answer(
  edit self,
  notes: Notes,
  above: [Outcome],
  position: Size,
  input: Str,
  edit setbacks: Setbacks,
  say: fn(Progress),
) -> Outcome {
  proved require is_due(notes, above)
    and input == notes.snippets[above.size].filled(replies_in(above))
  proved require position == shown(notes, above, notes.snippets[above.size].console).size
  proved require shown(notes, above, notes.snippets[above.size].console)
    .is_prefix_of(@history_of(notes.snippets[above.size].console))

  // A console is told a snippet only when it has been told exactly the ones above, in order.
  claim before Memory.tell(known, typed, expects_errors) {
    known.name == notes.snippets[above.size].console
      and history(known) == shown(notes, above, known.name)
      and typed == notes.snippets[above.size].filled(replies_in(above))
      and expects_errors == notes.snippets[above.size].expects_errors
  }

  // A reply is the one that the console gave to this input, at this position.
  claim if succeeds and result is :replied(reply, stamp) {
    @history_of(notes.snippets[above.size].console).get(position) == Turn {
      input: input.bytes,
      expects_errors: notes.snippets[above.size].expects_errors,
      reply: reply.bytes,
      stamp: stamp.bytes,
    }
  }

  // Nothing is forgotten without starting over.
  claim every name: Text {
    if succeeds { (old self).history_of(name).is_prefix_of(@history_of(name)) }
  }

  // A console is dropped only if it was told something else here, or can't be trusted with more.
  claim before Session.drop(_, name) {
    name == notes.snippets[above.size].console
      and (old @memories).get(name) is some(known)
      and if known.told.get(position) is some(said) {
        said.input != input or said.expects_errors != notes.snippets[above.size].expects_errors
      } else {
        known.state != :trusted
      }
  }

  // No console is replaced or forgotten in any other way.
  claim before Memory.start(name, _) { not (old @memories).has(name) }
  claim @has_kept(old self)

  // A console that gave no reply is remembered as one that can't be told more.
  claim if Memory.tell returned some(_) {
    @memories.get(notes.snippets[above.size].console)?.state == :lost
  }

  claim if (old self).is_defined_by(notes) { @is_defined_by(notes) }
  claim if (old setbacks).is_empty() and has_gone_well() {
    setbacks.is_empty() and (fails or result is :replied(_, _))
  }

  snippet = notes.snippets[above.size]
  name = snippet.console
  may_act = not setbacks.consoles.has(name) and not is_canceled()
  if may_act and not @memories.has(name) {
    say(progress(snippet, "starting"))
    console = notes.consoles.get(name) else panic("every snippet's console is defined")
    @memories[name] = Memory.start(name, console) catch e {
      say(progress(snippet, "didn't start: {e.trouble.reason}", e.trouble.output))
      setbacks.consoles.add(name)
      return :not_run
    }
  }

  edit known = @memories.get(name) else return :not_run
  match known.step(position, input, snippet.expects_errors) {
    :recall => {}
    :tell | :restart if not may_act => return :not_run
    :restart => {
      say(progress(snippet, why_restart(known, position, snippet)))
      @drop(name)
      fail StartOver {}
    }
    :tell => {
      say(progress(snippet, "running"))
      if known.tell(input, snippet.expects_errors) is some(trouble) {
        say(progress(snippet, trouble.reason, trouble.output))
        setbacks.consoles.add(name)
        setbacks.snippets[above.size] = trouble.failure
        return :not_run
      }
    }
  }

  exchange = known.told[position]
  :replied(exchange.reply, exchange.stamp)
}

// Goes through the snippets once, from the top.
fn Session.pass(
  edit self,
  notes: Notes,
  edit setbacks: Setbacks,
  say: fn(Progress),
) -> List<Outcome> {
  claim if succeeds {
    result.size == notes.snippets.size and @accounts_for(notes, result)
  }

  claim @has_kept(old self)
  claim if (old self).is_defined_by(notes) { @is_defined_by(notes) }
  claim if (old setbacks).is_empty() and has_gone_well() {
    setbacks.is_empty() and (fails or is_complete(notes, result))
  }

  var outcomes = List<Outcome>(), replies = List<Text?>(), answered = Map<Text, Size>()
  for at, snippet in notes.snippets {
    invariant @has_kept(old self)
    invariant outcomes.size == at and replies == replies_in(outcomes)
    invariant every name: Text { shown(notes, outcomes, name).is_prefix_of(@history_of(name)) }
    invariant every i, outcome in outcomes {
      if outcome is :replied(_, _) { is_due(notes, outcomes[..i]) }
    }

    invariant every name: Text {
      (answered.get(name) else 0) == shown(notes, outcomes, name).size
    }

    invariant if (old setbacks).is_empty() and has_gone_well() {
      setbacks.is_empty() and is_complete(notes, outcomes)
    }

    var outcome = Outcome.not_run
    position = answered.get(snippet.console) else 0
    is_next = notes.previous(at) is not some(previous) or replies[previous] is not none
    if is_next and snippet.input(replies) is some(input) {
      prove if notes.previous(at) is some(previous) { is_due(notes, outcomes[..previous]) }
      outcome = @answer(notes, outcomes, position, input, edit setbacks, say)
    }

    if setbacks.snippets.get(at) is some(failure) { outcome = :failed(failure) }
    if outcome is :replied(_, _) { answered[snippet.console] = position + 1 }
    spec above = outcomes
    replies.push(if outcome is :replied(reply, _) { reply } else { none })
    outcomes.push(outcome)
    prove outcomes[..at] == above
  }

  outcomes
}

// Returns an outcome for each snippet. If the task is canceled, nothing more is run.
//
// A restarted console may reply differently, as with random numbers, and other consoles may have
// been told its earlier replies. So each restart begins a new pass, in which all that's unchanged
// is only recalled. That ends: a restart forgets the exchange at which it happens, and the only
// ones that are added before the pass gets back there are above it.
pub fn Session.run(edit self, notes: Notes, say: fn(Progress)) -> List<Outcome> {
  // This holds whatever the consoles were told before, and whichever of them fail or die.
  claim result.size == notes.snippets.size and @accounts_for(notes, result)
  claim @is_defined_by(notes)

  // Unless a console fails or the run is canceled, nothing is left out.
  claim if has_gone_well() { is_complete(notes, result) }

  // Nothing is forgotten, and so run again, unless `prepare` or `answer` has found a reason.
  claim never uses Session.drop except [Session.prepare, Session.answer]
  claim @has_kept(old self)

  @prepare(notes)
  var setbacks = Setbacks {}
  loop {
    invariant @has_kept(old self)
    invariant @is_defined_by(notes) and (setbacks.is_empty() or not has_gone_well())

    return @pass(notes, edit setbacks, say) catch StartOver(_) { continue }
  }
}

// Returns none if that console isn't running.
pub fn Session.ask(edit self, name: Str, question: Str) -> Answer? {
  // Nothing is started or stopped, and all that's typed is the question, once, at that console.
  claim never uses Consoles except [Consoles.enter, Consoles.is_alive]
  claim Consoles.enter.calls.size == if result is none { 0 } else { 1 }
  claim before Consoles.enter(asked, typed, _) { asked == name and typed == question }

  // It's asked just if it's alive, and has replied to all that it was given.
  claim (result is not none)
    == ((old @memories).get(name) is some(was)
      and was.state != :lost
      and Consoles.is_alive(name) returned true)

  // Whatever a question does, no later snippet can see it, since only a trusted console gets one.
  claim if Consoles.enter called {
    @memories.get(name) is some(known) and known.state != :trusted
  }

  // No reply is forgotten, and no other console has to restart.
  claim @memories.get(name)?.told == (old @memories).get(name)?.told
  claim every other: Text {
    if other != name { @memories.get(other) == (old @memories).get(other) }
  }

  edit known = @memories.get(name) else return none
  known.check_alive()
  if known.state is :lost { none } else { known.ask(question) }
}
