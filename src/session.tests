import ./fake_consoles { FakeConsoles }
import ./notes
import ./results
import ./samples { block }

with Consoles = FakeConsoles.new()

// Each line is a snippet, as in "bc first: 1 + 1", where the label is optional.
fn notes_of(lines: [Str]) -> Text {
  lines
    .map(line => {
      (head, some(body)) = line.cut_text(": ") else panic("expected a colon")
      (console, label) = head.cut(' ')
      block("{console} run {label else ""}", body)
    })
    .join("")
}

fn Session.updated(edit self, text: Str) -> Text {
  Consoles.log.clear()
  before = notes.parse(text)
  results.placed(before, @run(before, _ => {}))
}

// Returns what the consoles were made to do.
fn Session.work(edit self, lines: [Str]) -> Text {
  _ = @updated(notes_of(lines))
  Consoles.log.join("; ")
}

test "a console carries on after its last snippet, and repeats nothing" {
  var session = Session.new()
  expect session.work(["bc: a", "sh: b"]) == "start bc; bc a; start sh; sh b"
  expect session.work(["bc: a", "sh: b"]) == ""
  expect session.work(["sh: b", "bc: a", "bc: c"]) == "bc c"
  expect session.work(["sh: b", "bc: a"]) == ""
  expect session.work(["sh: b", "bc: a", "bc: c"]) == ""
}

test "an edit restarts that console alone" {
  var session = Session.new()
  _ = session.work(["bc: a", "sh: b", "bc: c"])
  expect session.work(["bc: a", "sh: b", "bc: d"]) == "start bc; bc a; bc d"
}

test "changing run to try, or back, is an edit" {
  var session = Session.new()
  plain = notes_of(["bc: a", "bc: b"])
  _ = session.updated(plain)
  tried = session.updated(plain.replace("run \nb", "try \nb"))
  expect Consoles.log == ["start bc", "bc a", "bc try b"] and tried.count("result current") == 2
  expect session.updated(tried) == tried and Consoles.log.is_empty()
  _ = session.updated(plain)
  expect Consoles.log == ["start bc", "bc a", "bc b"]
}

test "a console that quotes another restarts only if the quoted text changes" {
  var session = Session.new()
  _ = session.work(["bc x: a", `sh: {{=x}}`, "bc: b"])
  expect session.work(["bc x: a", `sh: {{=x}}`, "bc: c"]) == "start bc; bc a; bc c"
  expect session.work(["bc x: d", `sh: {{=x}}`]) == "start bc; bc d; start sh; sh <d>"
}

test "a replay with a different reply reaches the console that had quoted it" {
  var session = Session.new()
  _ = session.work(["bc x: roll", `sh: {{=x}}`, "bc: b"])
  expect session.work(["bc x: roll", `sh: {{=x}}`, "bc: c"])
    == "start bc; bc roll; start sh; sh <roll2>; bc c"
}

test "an interruption holds up what depends on it, and the next run restarts" {
  var session = Session.new()
  lines: List<Str> = ["bc: a", "bc x: hang", "bc: b", `sh: {{=x}}`, "python: c"]
  expect session.work(lines) == "start bc; bc a; bc hang; start python; python c"
  Consoles.hangs = false
  expect session.work(lines) == "start bc; bc a; bc hang; bc b; start sh; sh <a,hang>"
}

test "so does an error, and each run tries it again" {
  var session = Session.new()
  lines: List<Str> = ["bc: a", "bc x: slip", "bc: b", `sh: {{=x}}`, "python: c"]
  expect session.work(lines) == "start bc; bc a; bc slip; start python; python c"
  expect session.work(lines) == "start bc; bc a; bc slip"
  expect session.updated(notes_of(lines)).contains(block("result error", "oops"))
}

test "a console that has died is restarted when it's next needed" {
  var session = Session.new()
  _ = session.work(["bc: a"])
  _ = Consoles.stop("bc")
  expect session.work(["bc: a"]) == ""
  expect session.work(["bc: a", "bc: b"]) == "start bc; bc a; bc b"
}

test "a console that's defined anew restarts, and one that's unused stops" {
  var session = Session.new()
  _ = session.work(["bc: a", "sh: b"])
  _ = session.updated(block("bc define", "like: python") + notes_of(["bc: a"]))
  expect Consoles.log == ["start bc", "bc a"] and not Consoles.is_alive("sh")
}

test "a console that won't start holds up no other" {
  var session = Session.new()
  _ = session.updated(
    block("bc define", "like: bc\ncommand: missing") + notes_of(["bc: a", "bc: b", "sh: c"])
  )
  expect Consoles.log == ["start sh", "sh c"]
}

test "a question is read as a try, by the console as it stands" {
  var session = Session.new()
  _ = session.work(["bc: a", "sh: b"])
  Consoles.log.clear()
  expect session.ask("bc", "slip") == :replied("<a,slip>")
  expect session.ask("bc", "q") == :replied("<a,slip,q>")
  expect session.ask("python", "q") is none
  expect Consoles.log == ["bc try slip", "bc try q"]
}

test "a console that was asked repeats nothing, until it has a new snippet" {
  var session = Session.new()
  _ = session.work(["bc: a", "sh: b"])
  _ = session.ask("bc", "q")
  expect session.work(["bc: a", "sh: b", "sh: c"]) == "sh c"
  expect session.ask("bc", "r") == :replied("<a,q,r>")
  expect session.work(["bc: a", "bc: d", "sh: b"]) == "start bc; bc a; bc d"
  expect session.work(["bc: a", "bc: d", "bc: e"]) == "bc e"
}

test "a console that has died or given no reply isn't asked, even if it's still there" {
  var session = Session.new()
  _ = session.work(["bc: a"])
  match each("death", "snippet", "question", "cancel") {
    "death" => _ = Consoles.stop("bc")
    "snippet" => _ = session.work(["bc: a", "bc: hang"])
    "question" => expect session.ask("bc", "hang") is some(:failed(_))
    else => {
      Consoles.enter.answer_next(each(:canceled, :timed_out, :malformed))
      expect session.ask("bc", "q") == :failed(memory.interrupted())
    }
  }

  Consoles.log.clear()
  expect session.ask("bc", "q") is none and Consoles.log.is_empty()
  expect session.work(["bc: a"]) == ""
  expect session.work(["bc: a", "bc: b"]) == "start bc; bc a; bc b"
}

type Name = bc | sh | python
type Slot = Int where 0 <= it <= 5
type Body = a | b | roll | hang | slip | tried_slip | quote(Slot)
type Question = q | hang | slip

type Change =
  | put(Slot, Name, Body)
  | remove(Slot)
  | kill(Name)
  | ask(Name, Question)
  | new_session
  | run

// The notes as a person keeps them: six slots, each with a snippet and whatever is pasted below it.
type Draft { snippets: List<Text> = List.filled(6, ""), pasted: List<Text> = List.filled(6, "") }

fn Draft.text(self) -> Text {
  List.filled_by(6, slot => "{@snippets[slot]}{@pasted[slot]}slot ends\n").join("")
}

fn Draft.take_results(edit self, text: Str) {
  for slot, part in text.split_text("slot ends\n").list()[..6] {
    @pasted[slot] = part.strip_prefix(@snippets[slot]) else panic("a snippet was changed")
  }
}

// Checks each result that's marked current against what the spec says it has to be. That's the
// conversation of a console that was told just the snippets down to it, with quotes from current
// results. Returns how many snippets that could have a current result don't.
fn check_marks(text: Str) -> Int {
  var heard = Map<Text, List<Text>>(), broken = Set<Text>(), shown = Map<Text, Text>(), missing = 0
  for part in text.split_text("slot ends\n") {
    [header, body, _, ..] = part.lines() else continue
    [console, verb, label] = header[3..].words().list() else continue
    if console == "result" { continue }
    cannot_reply = body == "hang" or (body == "slip" and verb == "run")
    reply = if part.contains("result current") { part.lines().get(4) } else { none }
    input: Text? = if body.starts_with(`{{=`) { shown.get(body[3..5]) } else { body }
    if reply is some(said)
        and input is some(typed)
        and not broken.has(console)
        and not cannot_reply {
      // Only the console knows what it rolled, but the later replies have to agree with it.
      rolled = said[..said.size - 1].cut_last('l').1 else ""
      heard.get_or_insert(console, []).push(if body == "roll" { "roll{rolled}" } else { typed })
      expect said == "<{(heard.get(console) else []).join(",")}>"
      shown[label] = said
    } else {
      expect reply is none
      if input is not none and not broken.has(console) and not cannot_reply { missing += 1 }
      broken.add(console)
    }
  }

  missing
}

test "through any edits, just the results that follow from the notes are current" (
  first: [(Name, Body); 6],
  changes: List<Change>,
) {
  var session = Session.new(), draft = Draft {}
  opening = List.filled_by(6, slot => Change.put(slot, first[slot].0, first[slot].1))
  for change in opening + [:run] + changes + [:run] {
    match change {
      :put(slot, name, body) => {
        text = match body {
          :quote(source) => `{{=s` + "{source}" + `}}`
          :tried_slip => "slip"
          else => "{body}".trim_prefix(":")
        }

        verb = if body is :tried_slip { "try" } else { "run" }
        draft.snippets[slot] = block("{name.name} {verb} s{slot}", text)
      }
      :remove(slot) => draft.snippets[slot] = ""
      :kill(name) => _ = Consoles.stop(name.name)
      :ask(name, question) => {
        heard = copy Consoles.heard.get(name.name)
        Consoles.log.clear()
        answer = session.ask(name.name, question.name)
        expect Consoles.log == if answer is none { [] } else { ["{name.name} try {question.name}"] }
        if answer is some(:replied(reply)) {
          expect heard is some(earlier) and reply == "<{earlier.join(",")},{question.name}>"
        }
      }
      :new_session => session = Session.new()
      :run => {
        text = session.updated(draft.text())
        missing = check_marks(text)
        if not Consoles.log.any(entry => entry.ends_with("hang") or entry.cut(' ').1 == "slip") {
          expect missing == 0
          expect session.updated(text) == text and Consoles.log.is_empty()
        }

        draft.take_results(text)
      }
    }

    _ = check_marks(results.marked(notes.parse(draft.text())))
  }
}
