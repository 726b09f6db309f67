// Saves the notes without ever losing an edit.
//
// An editor takes no lock, so between a last look and a rename there'd be an instant in which its
// save could be overwritten. Here the two files are exchanged instead, and the one that came out is
// looked at again before it's removed.
import file_changes
import file_details
import io

// The notes were edited, and still have that edit.
pub data Changed {}

// The notes were edited just as they were replaced, and that version couldn't be put back.
pub data SetAside { path: Text }

// Whether the file has these contents, and nobody is partway through writing it.
fn is_settled(path: Path, contents: Str) -> Bool {
  io.is_open_for_writing(path) != true and io.read(path) == contents.bytes
}

// Exchanges the two files, or returns false if the disk can't.
fn exchange(spare: Path, path: Path, seen: Str) -> Bool {
  if not is_settled(path, seen) { fail Changed {} }
  io.swap(spare, path)
}

// Undoes an exchange, and returns whether `spare` is this program's own version again.
fn put_back(spare: Path, path: Path, text: Str) -> Bool {
  exchange(spare, path, text) and is_settled(spare, text)
}

// Replaces the notes with `text` if they still hold `seen`.
pub fn replace_if_unchanged(named: Path, seen: Str, text: Str) {
  // Files are only exchanged straight after the notes were seen to hold what they should.
  claim before io.swap(_, target, _) {
    last is_settled(target, seen) returned true or last is_settled(target, text) returned true
  }

  // No file is removed unless it was just seen to hold the old text or the new, and so no edit.
  claim before io.remove(removed, _) {
    last is_settled(removed, seen) returned true or last is_settled(removed, text) returned true
  }

  path = file_details.resolve_link(named)
  spare: Path = "{path}.livenotes-{Random.below(1_000_000_000)}"
  io.stage(path, text, at: spare)
  is_swapped = exchange(spare, path, seen) catch e {
    // An exchange that fails may still have happened, and then the spare file is the user's.
    if is_settled(spare, text) { io.remove(spare) }
    if e is io.Error(cause) and cause.reason is :busy | :missing | :changed { fail Changed {} }
    fail e
  }

  if not is_swapped {
    if is_settled(spare, text) { io.remove(spare) }
    replace_without_swap(path, seen, text)
  } else if is_settled(spare, seen) {
    io.remove(spare)
  } else if (put_back(spare, path, text) catch _ { false }) {
    io.remove(spare)
    fail Changed {}
  } else {
    fail SetAside { path: spare.display() }
  }
}

// Some disks, such as NFS, can't exchange two files.
fn replace_without_swap(path: Path, seen: Str, text: Str) {
  snapshot = file_changes.Snapshot { bytes: copy seen.bytes }
  snapshot.replace_if_unchanged(path, text) catch io.Error { reason: :changed, .. } {
    fail Changed {}
  }
}
