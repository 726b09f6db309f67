// A stamp is a hash of a console's whole conversation so far: how it was started, all that it was
// told, and all that it replied. A living console's memory works stamps out from what happened, and
// the freshness module works them out from the notes. A result is current when the two agree.
//
// Stamps are saved in people's notes, so a change here makes all of their results stale.
import codec
import sha256
import ./definition { Definition }

// Each field is preceded by its size, so that no two lists of fields give the same bytes.
fn hash(fields: [Str]) -> Text {
  var hasher = sha256.Sha256.new()
  for field in fields {
    hasher.add("{field.size}:")
    hasher.add(field)
  }

  codec.hex(hasher.digest()[..8])
}

// Returns the stamp of a console that has been told nothing.
pub fn origin(console: Definition) -> Text {
  match console {
    :built_in(which) => which.origin
    :custom(command, :prompts(ready, more)) => hash(["prompts", command, ready, more else ""])
    :custom(command, :probe(probe)) => hash(["probe", command, probe])
  }
}

pub fn after(earlier: Str, input: Str, reply: Str, expects_errors: Bool = false) -> Text {
  if expects_errors { hash([earlier, input, reply, "try"]) } else { hash([earlier, input, reply]) }
}

// This is the start of what sha256sum prints for "1:a5:1 + 11:2".
expect after("a", "1 + 1", "2") == "655eb9ff2aa799b9"
expect after("a", "bc", "") != after("a", "b", "c")
expect after("a", "b", "c", expects_errors: true) != after("a", "b", "c")
