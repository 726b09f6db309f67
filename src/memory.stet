// Remembers exactly what one console has been told, and decides whether it can carry on.
import ./definition { Definition }
import ./results { Failure }
import ./stamps

// Why a snippet has no reply, and what the console printed before that.
pub data Trouble { failure: Failure, reason: Text, output: Text = "" }

pub type Answer = replied(Text) | failed(Trouble)

// The living consoles, by name.
pub port Consoles {
  // Replaces any console of that name with a new one, and waits until it's ready.
  start(name: Str, console: Definition) within forever -> started | failed(Trouble)

  // Types a snippet, and waits for its whole reply.
  enter(name: Str, input: Str, expects_errors: Bool) within forever -> answered(Answer)
  is_alive(name: Str) -> Bool
  stop(name: Str) within forever -> stopped
}

pub data Exchange { input: Text, expects_errors: Bool, reply: Text, stamp: Text }

pub type State =
  | trusted  // The console's state comes from its snippets and nothing else.
  | asked    // It has also replied to questions, which may have changed anything.
  | lost     // It has died, or was told something and gave no reply.

pub type Memory {
  pub readonly name: Text,
  pub readonly console: Definition,
  pub readonly told: List<Exchange> = [],
  pub readonly state: State = :trusted,
}
  // Each stamp covers the whole conversation up to it.
  claim every at in 0..@told.size {
    @told[at].stamp == stamps.after(
      stamp_of(@console, @told[..at]),
      @told[at].input,
      @told[at].reply,
      @told[at].expects_errors,
    )
  }

  // Nothing is forgotten, and trust that's lost never comes back.
  claim every method {
    @told.starts_with(old @told)
      and (old @state == :trusted or (@state != :trusted and @told == old @told))
      and (old @state != :lost or @state == :lost)
  }

  claim every method { @name == old @name and @console == old @console }

fn stamp_of(console: Definition, told: [Exchange]) -> Text {
  if told.last() is some(last) { last.stamp } else { stamps.origin(console) }
}

pub data NotStarted { trouble: Trouble }

pub fn interrupted() -> Trouble { Trouble { failure: :interrupted, reason: "interrupted" } }

// Starts a console. This is the only way to get a Memory, so an empty one means a new process.
pub fn Memory.start(name: Str, console: Definition) -> Memory {
  claim if succeeds {
    result.told.is_empty()
      and result.name == name
      and result.console == console
      and last Consoles.start(name, console) returned :started
  }

  match Consoles.start(name, console) {
    :started => Memory { name, console }
    :failed(trouble) => fail NotStarted { trouble }
    :timed_out | :canceled | :malformed => fail NotStarted { trouble: interrupted() }
  }
}

pub type Step = recall | tell | restart

// Says how to get the reply to the console's snippet number `position`, counting from 0, given that
// those before it are what the console was told.
pub fn Memory.step(self, position: Size, input: Str, expects_errors: Bool) -> Step {
  // A reply is only recalled for the very same input, and then it always is.
  claim (result is :recall)
    == (position < @told.size
      and @told[position].input == input
      and @told[position].expects_errors == expects_errors)

  // A console carries on just when it's trusted, and has been told nothing that comes later.
  claim (result is :tell) == (@state == :trusted and position == @told.size)

  if @told.get(position) is some(exchange) {
    if exchange.input == input and exchange.expects_errors == expects_errors {
      :recall
    } else {
      :restart
    }
  } else if @state is :trusted and position == @told.size {
    :tell
  } else {
    :restart
  }
}

fn Memory.enter(self, input: Str, expects_errors: Bool) -> Answer {
  match Consoles.enter(@name, input, expects_errors) {
    :answered(given) => given
    :timed_out | :canceled | :malformed => :failed(interrupted())
  }
}

// Tells the console its next snippet. Returns the trouble if there's no reply.
pub fn Memory.tell(edit self, input: Str, expects_errors: Bool) -> Trouble? {
  proved require @state == :trusted

  // The console is told this once, and what's remembered is what it was told and what it replied.
  claim Consoles.enter.calls.size == 1
  claim before Consoles.enter(name, typed, is_try) {
    name == old @name and typed == input and is_try == expects_errors
  }

  claim if result is none {
    @told.size == old @told.size + 1
      and @told.last() is some(new)
      and new.input == input
      and new.expects_errors == expects_errors
      and last Consoles.enter returned :answered(:replied(reply))
      and reply == new.reply
  }

  // Without a whole reply, nobody knows how much of the snippet has run.
  claim if result is not none { @state == :lost and @told == old @told }

  match @enter(input, expects_errors) {
    :replied(reply) => {
      stamp = stamps.after(stamp_of(@console, @told), input, reply, expects_errors)
      @told.push(Exchange { input, expects_errors, reply, stamp })
      none
    }
    :failed(trouble) => {
      @state = :lost
      trouble
    }
  }
}

// Gives the console text that's no snippet, as if it said `try`. The replies from before still
// stand, but no later one could.
pub fn Memory.ask(edit self, question: Str) -> Answer {
  proved require @state != :lost

  // The console is given just this, once, and the reply is its own.
  claim Consoles.enter.calls.size == 1
  claim before Consoles.enter(name, typed, is_try) {
    name == old @name and typed == question and is_try == (old @console is :built_in(_))
  }

  claim every Consoles.enter returned answered {
    if answered is :answered(given) { result == given } else { result is :failed(_) }
  }

  // It can be asked again just if it replied.
  claim @told == old @told and @state == if result is :replied(_) { :asked } else { :lost }

  answer = @enter(question, expects_errors: @console is :built_in(_))
  @state = if answer is :replied(_) { :asked } else { :lost }
  answer
}

// Notices a console that has died since it was last told something.
pub fn Memory.check_alive(edit self) {
  claim @told == old @told
  claim @state == if Consoles.is_alive(old @name) returned true { old @state } else { :lost }

  if not Consoles.is_alive(@name) { @state = :lost }
}
