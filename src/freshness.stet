// Decides which pasted results follow from the text above them. It needs no console.
import ./notes { Mark, Notes }
import ./stamps

// Returns the stamp that the snippet at `at` has to continue from, or none if the result before it
// on the same console isn't current.
fn stamp_before(notes: Notes, at: Size, replies: [Text?]) -> Text? {
  require at < notes.snippets.size, at <= replies.size

  if notes.previous(at) is some(previous) {
    if replies[previous] is none { none } else { try notes.snippets[previous].pasted?.stamp }
  } else {
    stamps.origin(try notes.consoles.get(notes.snippets[at].console))
  }
}

fn current_reply(notes: Notes, at: Size, replies: [Text?]) -> Text? {
  require at < notes.snippets.size, at == replies.size

  // A current result's stamp covers its own text, its snippet's, and the stamp of the one before.
  claim if result is some(reply) {
    notes.snippets[at].pasted is some(pasted)
      and pasted.block.body == reply
      and notes.snippets[at].input(replies) is some(input)
      and if notes.previous(at) is some(previous) {
        notes.snippets[previous].pasted?.stamp is some(earlier)
          and pasted.stamp == stamps.after(earlier, input, reply, notes.snippets[at].expects_errors)
      } else {
        notes.consoles.get(notes.snippets[at].console) is some(console)
          and pasted.stamp
            == stamps.after(stamps.origin(console), input, reply, notes.snippets[at].expects_errors)
      }
  }

  snippet = notes.snippets[at]
  pasted = try snippet.pasted
  if pasted.mark.is_failure() { return none }
  earlier = try stamp_before(notes, at, replies)
  input = try snippet.input(replies)
  if pasted.stamp != stamps.after(earlier, input, pasted.block.body, snippet.expects_errors) {
    return none
  }

  pasted.block.body
}

// Returns, for each snippet, its pasted result if that's current.
pub fn current_replies(notes: Notes) -> List<Text?> {
  claim result.size == notes.snippets.size

  // A result is current just when its stamp continues from the one above, with this input and
  // reply.
  claim every at in 0..result.size { result[at] == current_reply(notes, at, result[..at]) }

  // Nothing is current below a stale result of the same console.
  claim every at in 0..result.size {
    every above in 0..at {
      if result[at] is not none and notes.snippets[above].console == notes.snippets[at].console {
        result[above] is not none
      }
    }
  }

  // Nothing is current that quotes a stale result.
  claim every at in 0..result.size {
    every part in notes.snippets[at].parts {
      if result[at] is not none and part is :quote(_, source) {
        source is some(quoted) and quoted < at and result[quoted] is not none
      }
    }
  }

  // A snippet that was interrupted, is unfinished or had an error is never current.
  claim every at in 0..result.size {
    if result[at] is not none {
      notes.snippets[at].pasted is some(pasted) and pasted.mark is :current | :stale
    }
  }

  var replies = List<Text?>()
  for at in 0..notes.snippets.size { replies.push(current_reply(notes, at, replies)) }
  replies
}

fn why_stale(notes: Notes, at: Size, replies: [Text?]) -> Text {
  snippet = notes.snippets[at]
  if snippet.pasted is some(pasted) and pasted.mark.is_failure() { return pasted.mark.name }
  word = if snippet.pasted is none { "no result" } else { "stale" }
  if notes.previous(at) is some(previous) and replies[previous] is none {
    "{word}: it follows line {notes.snippets[previous].block.line}, which isn't current"
  } else if snippet.missing_quote(replies) is some(label) {
    "{word}: it quotes {label}, which has no current result above it"
  } else if snippet.pasted is none {
    "{word}: it hasn't been run"
  } else {
    "{word}: it was not produced by the text as it now stands"
  }
}

pub data Finding { line: Int, text: Text }

// Lists each snippet without a current result, and each result without a snippet, from the top.
pub fn findings(notes: Notes) -> List<Finding> {
  replies = current_replies(notes)
  var found = notes.orphans.map(orphan => Finding {
    line: orphan.block.line,
    text: "stale: this result has no snippet directly above it",
  })

  for at, snippet in notes.snippets {
    if replies[at] is none {
      text = "{snippet.console}: {why_stale(notes, at, replies)}"
      found.push(Finding { line: snippet.block.line, text })
    }
  }

  found.sort_by(finding => finding.line)
  found
}
