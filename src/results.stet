// Writes results and their marks into the text of the notes.
import ./freshness
import ./markdown { Block }
import ./notes { Mark, Notes, Pasted }

// What a run found out about one snippet.
pub type Outcome = replied(reply: Text, stamp: Text) | failed(Failure) | not_run

pub type Failure = interrupted | unfinished | exited | error(printed: Text)

table mark_for(failure: Failure) -> Mark {
  :interrupted => :interrupted
  :unfinished  => :unfinished
  :exited      => :exited
  :error(_)    => :error
}

type Edit { start: Size, end: Size, text: Text } where start <= end

// Whether this replaces one whole result block, or only adds text beneath a snippet that has none.
spec fn is_for_result(notes: Notes, change: Edit) -> Bool {
  (any block: Block {
    notes.has_result(block) and change.start == block.start and change.end == block.end
  })
    or any snippet in notes.snippets {
      snippet.pasted is none and change.start == change.end == snippet.block.end
    }
}

// What `text[..end]` becomes, or none if these edits aren't all within it, in order and apart.
spec fn edited(text: [u8], edits: [Edit], end: Int) -> [u8]? {
  if end < 0 or end > text.size { return none }
  last = edits.last() else return text[..end]
  if last.end > end { return none }
  (try edited(text, edits[..edits.size - 1], last.start)) + last.text.bytes + text[last.end..end]
}

// Whether `after` has every byte of the notes that's outside a result block, in the same order.
spec fn changes_only_results(notes: Notes, after: [u8]) -> Bool {
  any edits: List<Edit> {
    edited(notes.text, edits, notes.text.size) == after
      and every change in edits { is_for_result(notes, change) }
  }
}

// Whether one of these replaces the result by one with that mark, and the same stamp and text.
spec fn gives_mark(edits: [Edit], pasted: Pasted, mark: Mark) -> Bool {
  block = pasted.block
  any change in edits {
    change.start == block.start
      and change.end == block.end
      and change.text == result_block(mark, pasted.stamp, block.body, block.newline)
  }
}

// Whether these edits write every result anew, with the mark `current` just if it's current.
spec fn marks_every_result(notes: Notes, edits: [Edit]) -> Bool {
  (every orphan in notes.orphans { gives_mark(edits, orphan, :stale) })
    and every at, snippet in notes.snippets {
      if snippet.pasted is some(pasted) {
        any mark: Mark {
          gives_mark(edits, pasted, mark)
            and (mark is :current) == (freshness.current_replies(notes)[at] is not none)
        }
      }
    }
}

// Whether `after` is the notes with no result left under an old mark.
spec fn has_true_marks(notes: Notes, after: [u8]) -> Bool {
  any edits: List<Edit> {
    edited(notes.text, edits, notes.text.size) == after
      and marks_every_result(notes, edits)
      and every change in edits { is_for_result(notes, change) }
  }
}

fn apply(notes: Notes, take edits: List<Edit>) -> Text {
  proved require every change in edits { is_for_result(notes, change) }
  claim changes_only_results(notes, result)

  // No edit is left out.
  claim if marks_every_result(notes, old edits) { has_true_marks(notes, result) }

  edits.sort_by(change => change.start)
  var done = "", at = 0
  for count, change in edits {
    // What's done is the text so far, with the edits so far.
    invariant every end in at..=notes.text.size {
      edited(notes.text, edits[..count], end) == done.bytes + notes.text.bytes[at..end]
    }

    done.add(notes.text[at..change.start])
    done.add(change.text)
    at = change.end
  }

  prove if at <= notes.text.size {
    edited(notes.text, edits, notes.text.size) == done.bytes + notes.text.bytes[at..]
  }

  done + notes.text[at..]
}

fn result_block(mark: Mark, stamp: Str?, body: Str, newline: Str) -> Text {
  // The first line is a fence, and then says this mark.
  claim any width: Size {
    result.starts_with(
      "`".repeat(width) + "result " + mark.name + if stamp is none { newline } else { " " }
    )
  }

  info = if stamp is some(word) { "result {mark.name} {word}" } else { "result {mark.name}" }
  markdown.fenced(info, body, newline)
}

fn replacing(pasted: Pasted, mark: Mark, stamp: Str?, body: Str) -> Edit {
  block = pasted.block
  Edit { start: block.start, end: block.end, text: result_block(mark, stamp, body, block.newline) }
}

// Returns the mark that each snippet's result deserves.
fn marks(notes: Notes) -> List<Mark> {
  claim result.size == notes.snippets.size
  claim every at in 0..result.size {
    (result[at] is :current) == (freshness.current_replies(notes)[at] is not none)
  }

  replies = freshness.current_replies(notes)
  List.filled_by(notes.snippets.size, at => {
    had = notes.snippets[at].pasted?.mark else :stale
    if replies[at] is not none { :current } else if had.is_failure() { had } else { :stale }
  })
}

// Returns the notes with every mark brought up to date. A stale result keeps its stamp, so it's
// current again if the edit is undone.
pub fn marked(notes: Notes) -> Text {
  claim changes_only_results(notes, result)

  // No result says `current` unless it is, whatever it said before.
  claim has_true_marks(notes, result)

  // A result keeps its stamp and its text, and is only given the mark `current` if it is.
  claim before replacing(pasted, mark, stamp, body) {
    stamp == pasted.stamp
      and body == pasted.block.body
      and (mark is not :current or any at, snippet in notes.snippets {
        snippet.pasted == pasted and freshness.current_replies(notes)[at] is not none
      })
  }

  var edits =
    notes.orphans.map(orphan => replacing(orphan, :stale, orphan.stamp, orphan.block.body))
  deserved = marks(notes)
  for at, mark in deserved {
    // No result above has been skipped.
    invariant every done in 0..at {
      if notes.snippets[done].pasted is some(pasted) { gives_mark(edits, pasted, deserved[done]) }
    }

    if notes.snippets[at].pasted is some(pasted) {
      edits.push(replacing(pasted, mark, pasted.stamp, pasted.block.body))
    }
  }

  apply(notes, edits)
}

// Returns the notes with a run's outcomes beneath their snippets. Even a new reply is put in as
// stale, and then has to earn its mark from the text as it reads back, like any other result.
pub fn placed(before: Notes, outcomes: [Outcome]) -> Text {
  require outcomes.size == before.snippets.size
  claim any unmarked: Notes {
    changes_only_results(before, unmarked.text) and changes_only_results(unmarked, result)
  }

  // The last thing done to the text is to bring every mark up to date.
  claim any marked(_) returned text { text == result }

  var edits = List<Edit>()
  for at, snippet in before.snippets {
    (mark, stamp, body): (Mark, Str?, Str) = match outcomes[at] {
      :replied(reply, new_stamp) => (:stale, new_stamp, reply)
      :failed(:error(printed)) => (:error, none, printed)
      // The old text stays, since it may have taken hours to compute.
      :failed(failure) => (mark_for(failure), none, snippet.pasted?.block.body else "")
      :not_run => continue
    }

    if snippet.pasted is some(pasted) {
      edits.push(replacing(pasted, mark, stamp, body))
    } else {
      gap = if before.text[..snippet.block.end].ends_with("\n") {
        ""
      } else {
        snippet.block.newline[..]
      }

      text = gap + result_block(mark, stamp, body, snippet.block.newline)
      edits.push(Edit { start: snippet.block.end, end: snippet.block.end, text })
    }
  }

  marked(notes.parse(apply(before, edits)) catch _ { panic("results broke the notes") })
}
