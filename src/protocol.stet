// What a command and the keeper say to each other: one JSON value on each line.
import error
import json { Json }
import net
import streams { LineReader }
import system
import ./memory { Answer }
import ./results { Outcome }
import ./session { Progress }
import ./terminal { Limits }

// To interrupt a run or a question, a command closes its side of the connection. So does being
// killed.
pub type Request =
  | run(notes: Text, limits: Limits)
  | ask(console: Text, question: Text, limits: Limits)
  | list

pub type Message = progress(Progress) | finished(List<Outcome>)

// The answer to `ask` is one of these.
pub type Response = answered(Answer) | not_running

// The answer to `list` is one of these for each console.
pub data Listing { name: Text, is_trusted: Bool, told: List<Text> }

pub Request is Json
pub Message is Json
pub Response is Json
pub Listing is Json

pub fn send<T: Json>(connection: net.Conn, value: T) { connection.add(json.encode(value) + "\n") }

pub fn reader() -> LineReader { LineReader.new(system.no_limit) }

// Returns none if the other side has closed the connection.
pub fn receive<T: Json + Owned>(connection: net.Conn, edit lines: LineReader) -> T? {
  if not connection.next_line(edit lines) { return none }
  json.decode<T>(lines.line()) catch _ { fail other_version() }
}

pub fn other_version() -> error.Error {
  error.other("the consoles belong to another version of livenotes, so stop them first")
}
