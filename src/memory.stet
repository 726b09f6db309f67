// Remembers exactly what one console has been told, and decides whether it can carry on.
import ./definition { Definition }
import ./results { Failure }
import ./stamps

// Why a snippet has no reply, and what the console printed before that.
pub data Trouble { failure: Failure, reason: Text, output: Text = "" }

pub type Answer = replied(Text) | failed(Trouble)

// The living consoles, by name.
pub port Consoles {
  // Replaces any console of that name with a new one, and waits until it's ready.
  start(name: Str, console: Definition) within forever -> started | failed(Trouble)

  // Types a snippet, and waits for its whole reply.
  enter(name: Str, input: Str, expects_errors: Bool) within forever -> answered(Answer)
  is_alive(name: Str) -> Bool
  stop(name: Str) within forever -> stopped
}

pub data Exchange { input: Text, expects_errors: Bool, reply: Text, stamp: Text }

pub type Memory {
  pub readonly name: Text,
  pub readonly console: Definition,
  pub readonly told: List<Exchange> = [],
  // Whether the console's state comes from `told` and nothing else.
  pub readonly is_trusted: Bool = true,
}
  // Each stamp covers the whole conversation up to it.
  claim every at in 0..@told.size {
    @told[at].stamp == stamps.after(
      stamp_of(@console, @told[..at]),
      @told[at].input,
      @told[at].reply,
      @told[at].expects_errors,
    )
  }

  // Nothing is forgotten, and trust that's lost never comes back.
  claim every method {
    @told.starts_with(old @told) and (old @is_trusted or (not @is_trusted and @told == old @told))
  }

  claim every method { @name == old @name and @console == old @console }

fn stamp_of(console: Definition, told: [Exchange]) -> Text {
  if told.last() is some(last) { last.stamp } else { stamps.origin(console) }
}

pub data NotStarted { trouble: Trouble }

pub fn interrupted() -> Trouble { Trouble { failure: :interrupted, reason: "interrupted" } }

// Starts a console. This is the only way to get a Memory, so an empty one means a new process.
pub fn Memory.start(name: Str, console: Definition) -> Memory {
  claim if succeeds {
    result.told.is_empty()
      and result.name == name
      and result.console == console
      and last Consoles.start(name, console) returned :started
  }

  match Consoles.start(name, console) {
    :started => Memory { name, console }
    :failed(trouble) => fail NotStarted { trouble }
    :timed_out | :canceled | :malformed => fail NotStarted { trouble: interrupted() }
  }
}

pub type Step = recall | tell | restart

// Says how to get the reply to the console's snippet number `position`, counting from 0, given that
// those before it are what the console was told.
pub fn Memory.step(self, position: Size, input: Str, expects_errors: Bool) -> Step {
  // A reply is only recalled for the very same input, and then it always is.
  claim (result is :recall)
    == (position < @told.size
      and @told[position].input == input
      and @told[position].expects_errors == expects_errors)

  // A console carries on just when it's trusted, and has been told nothing that comes later.
  claim (result is :tell) == (@is_trusted and position == @told.size)

  if @told.get(position) is some(exchange) {
    if exchange.input == input and exchange.expects_errors == expects_errors {
      :recall
    } else {
      :restart
    }
  } else if @is_trusted and position == @told.size {
    :tell
  } else {
    :restart
  }
}

// Tells the console its next snippet. Returns the trouble if there's no reply.
pub fn Memory.tell(edit self, input: Str, expects_errors: Bool) -> Trouble? {
  proved require @is_trusted

  // The console is told this once, and what's remembered is what it was told and what it replied.
  claim Consoles.enter.calls.size == 1
  claim before Consoles.enter(name, typed, is_try) {
    name == old @name and typed == input and is_try == expects_errors
  }

  claim if result is none {
    @told.size == old @told.size + 1
      and @told.last() is some(new)
      and new.input == input
      and new.expects_errors == expects_errors
      and last Consoles.enter returned :answered(:replied(reply))
      and reply == new.reply
  }

  // Without a whole reply, nobody knows how much of the snippet has run.
  claim if result is not none { not @is_trusted and @told == old @told }

  answer = match Consoles.enter(@name, input, expects_errors) {
    :answered(given) => given
    :timed_out | :canceled | :malformed => :failed(interrupted())
  }

  match answer {
    :replied(reply) => {
      stamp = stamps.after(stamp_of(@console, @told), input, reply, expects_errors)
      @told.push(Exchange { input, expects_errors, reply, stamp })
      none
    }
    :failed(trouble) => {
      @is_trusted = false
      trouble
    }
  }
}

// Notices a console that has died since it was last told something.
pub fn Memory.check_alive(edit self) {
  claim @told == old @told
  claim @is_trusted == (old @is_trusted and Consoles.is_alive(old @name) returned true)

  if not Consoles.is_alive(@name) { @is_trusted = false }
}
