// Writes results and their marks into the text of the notes.
import ./freshness
import ./markdown
import ./notes { Mark, Notes, Pasted }

// What a run found out about one snippet.
pub type Outcome = replied(reply: Text, stamp: Text) | failed(Failure) | not_run

pub table Failure | mark: Mark {
  interrupted     | :interrupted
  unfinished      | :unfinished
  exited          | :exited
}

type Edit { start: Size, end: Size, text: Text }

fn apply(text: Str, take edits: List<Edit>) -> Text {
  edits.sort_by(change => change.start)
  var edited = "", at = 0
  for change in edits {
    edited.add(text[at..change.start])
    edited.add(change.text)
    at = change.end
  }

  edited + text[at..]
}

fn result_block(mark: Mark, stamp: Str?, body: Str, newline: Str) -> Text {
  info = if stamp is some(word) { "result {mark.name} {word}" } else { "result {mark.name}" }
  markdown.fenced(info, body, newline)
}

fn replacing(pasted: Pasted, mark: Mark, stamp: Str?, body: Str) -> Edit {
  block = pasted.block
  Edit { start: block.start, end: block.end, text: result_block(mark, stamp, body, block.newline) }
}

// Returns the mark that each snippet's result deserves.
fn marks(notes: Notes) -> List<Mark> {
  claim result.size == notes.snippets.size
  claim every at in 0..result.size {
    (result[at] is :current) == (freshness.current_replies(notes)[at] is not none)
  }

  replies = freshness.current_replies(notes)
  List.filled_by(notes.snippets.size, at => {
    had = notes.snippets[at].pasted?.mark else :stale
    if replies[at] is not none { :current } else if had.is_failure() { had } else { :stale }
  })
}

// Returns the notes with every mark brought up to date. A stale result keeps its stamp, so it's
// current again if the edit is undone.
pub fn marked(notes: Notes) -> Text {
  var edits =
    notes.orphans.map(orphan => replacing(orphan, :stale, orphan.stamp, orphan.block.body))
  for at, mark in marks(notes) {
    if notes.snippets[at].pasted is some(pasted) {
      edits.push(replacing(pasted, mark, pasted.stamp, pasted.block.body))
    }
  }

  apply(notes.text, edits)
}

// Returns the notes with a run's outcomes beneath their snippets. Even a new reply is put in as
// stale, and then has to earn its mark from the text as it reads back, like any other result.
pub fn placed(before: Notes, outcomes: [Outcome]) -> Text {
  require outcomes.size == before.snippets.size

  var edits = List<Edit>()
  for at, snippet in before.snippets {
    (mark, stamp, body): (Mark, Str?, Str) = match outcomes[at] {
      :replied(reply, new_stamp) => (:stale, new_stamp, reply)
      // The old text stays, since it may have taken hours to compute.
      :failed(failure) => (failure.mark, none, snippet.pasted?.block.body else "")
      :not_run => continue
    }

    if snippet.pasted is some(pasted) {
      edits.push(replacing(pasted, mark, stamp, body))
    } else {
      gap = if before.text[..snippet.block.end].ends_with("\n") {
        ""
      } else {
        snippet.block.newline[..]
      }

      text = gap + result_block(mark, stamp, body, snippet.block.newline)
      edits.push(Edit { start: snippet.block.end, end: snippet.block.end, text })
    }
  }

  marked(notes.parse(apply(before.text, edits)) catch _ { panic("results broke the notes") })
}
