// Takes a set of living consoles through the notes, with as little repeated work as it can.
import tasks
import ./memory { Consoles, Memory, Trouble }
import ./notes { Notes, Snippet }
import ./results { Failure, Outcome }

pub type Session { pub readonly memories: Map<Text, Memory> = Map() }

pub fn Session.new() -> Session { Session {} }

// What's happening to a snippet, for the person who is waiting.
pub data Progress { line: Int, console: Text, text: Text, output: Text = "" }

fn progress(snippet: Snippet, text: Str, output: Str = "") -> Progress {
  Progress { line: snippet.block.line, console: snippet.console, text, output }
}

// What has gone wrong in this run. A console that has failed isn't tried again until the next.
type Setbacks { consoles: Set<Text> = Set(), snippets: Map<Size, Failure> = Map() }

// A console has been dropped, so its replies so far no longer count.
data StartOver {}

fn Session.drop(edit self, name: Str) {
  @memories.retain((other, _) => other != name)
  _ = tasks.uncanceled(forever, () => Consoles.stop(name))
}

pub fn Session.check_alive(edit self) {
  for _, edit known in @memories { known.check_alive() }
}

// Drops the consoles that the notes no longer use or now define differently, and finds dead ones.
fn Session.prepare(edit self, notes: Notes) {
  for name in @memories.keys() {
    if @memories.get(name)?.console != notes.consoles.get(name) { @drop(name) }
  }

  @check_alive()
}

fn why_restart(known: Memory, position: Size, snippet: Snippet) -> Str {
  if position >= known.told.size { return "restarting, since its state can't be trusted" }
  if snippet.parts.any(part => part is :quote(_, _)) {
    "restarting, since this snippet or a result that it quotes has changed"
  } else {
    "restarting, since it was told something else here"
  }
}

// Gets the reply to the snippet at `at`, which is its console's number `position`.
fn Session.answer(
  edit self,
  notes: Notes,
  at: Size,
  position: Size,
  input: Str,
  edit setbacks: Setbacks,
  say: fn(Progress),
) -> Outcome {
  snippet = notes.snippets[at]
  name = snippet.console
  may_act = not setbacks.consoles.has(name) and not tasks.is_canceled()
  if may_act and not @memories.has(name) {
    say(progress(snippet, "starting"))
    console = notes.consoles.get(name) else panic("every snippet's console is defined")
    @memories[name] = Memory.start(name, console) catch e {
      say(progress(snippet, "didn't start: {e.trouble.reason}", e.trouble.output))
      setbacks.consoles.add(name)
      return :not_run
    }
  }

  edit known = @memories.get(name) else return :not_run
  match known.step(position, input) {
    :recall => {}
    :tell | :restart if not may_act => return :not_run
    :restart => {
      say(progress(snippet, why_restart(known, position, snippet)))
      @drop(name)
      fail StartOver {}
    }
    :tell => {
      say(progress(snippet, "running"))
      if known.tell(input) is some(trouble) {
        say(progress(snippet, trouble.reason, trouble.output))
        setbacks.consoles.add(name)
        setbacks.snippets[at] = trouble.failure
        return :not_run
      }
    }
  }

  exchange = known.told[position]
  :replied(exchange.reply, exchange.stamp)
}

// Goes through the snippets once, from the top.
fn Session.pass(
  edit self,
  notes: Notes,
  edit setbacks: Setbacks,
  say: fn(Progress),
) -> List<Outcome> {
  var outcomes = List<Outcome>(), replies = List<Text?>(), answered = Map<Text, Size>()
  for at, snippet in notes.snippets {
    var outcome = Outcome.not_run
    is_next = notes.previous(at) is not some(previous) or replies[previous] is not none
    if is_next and snippet.input(replies) is some(input) {
      position = answered.get(snippet.console) else 0
      outcome = @answer(notes, at, position, input, edit setbacks, say)
      answered[snippet.console] = position + 1
    }

    if setbacks.snippets.get(at) is some(failure) { outcome = :failed(failure) }
    replies.push(if outcome is :replied(reply, _) { reply } else { none })
    outcomes.push(outcome)
  }

  outcomes
}

// Returns an outcome for each snippet. If the task is canceled, nothing more is run.
//
// A restarted console may reply differently, as with random numbers, and other consoles may have
// been told its earlier replies. So each restart begins a new pass, in which all that's unchanged
// is only recalled. That ends: a restart forgets the exchange at which it happens, and the only
// ones that are added before the pass gets back there are above it.
pub fn Session.run(edit self, notes: Notes, say: fn(Progress)) -> List<Outcome> {
  @prepare(notes)
  var setbacks = Setbacks {}
  loop {
    return @pass(notes, edit setbacks, say) catch StartOver(_) { continue }
  }
}
