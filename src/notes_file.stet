// Saves the notes without ever losing an edit.
//
// An editor takes no lock, so between a last look and a rename there'd be an instant in which its
// save could be overwritten. Here the two files are exchanged instead, and the one that came out is
// looked at again before it's removed.
import file_changes
import file_details
import io
import system

// The notes were edited, and still have that edit.
pub data Changed {}

// The notes were edited just as they were replaced, and that version couldn't be put back.
pub data SetAside { path: Text }

// The notes' owner may not write them, so they were left as they are.
pub data ReadOnly {}

// This goes by the mode. The system would let root write the file, and anyone replace it who may
// write its folder.
fn is_read_only(path: Path) -> Bool {
  claim if succeeds {
    any file_details.metadata(file, _) returned found {
      file == path and result == (found is some(details) and (details.mode & 0o200) == 0)
    }
  }

  file_details.metadata(path, true) is some(details) and (details.mode & 0o200) == 0
}

// Fails unless the notes still hold `seen`.
pub fn check_unchanged(path: Path, seen: Str) {
  claim if succeeds {
    any io.read(from, _) returned bytes { from == path and bytes == seen }
  }

  found = io.read(path) catch io.Error { reason: :missing | :changed, .. } { fail Changed {} }
  if found != seen.bytes { fail Changed {} }
}

// Whether the file has these contents, and nobody is partway through writing it.
fn is_settled(path: Path, contents: Str) -> Bool {
  claim never uses files except [files.read]
  claim if succeeds {
    result
      == (io.is_open_for_writing(path) returned none | some(false)
        and any io.read(from, _) returned bytes { from == path and bytes == contents })
  }

  // The other way round, a writer could add to the file and close it between the two.
  claim before io.read(from, _) { io.is_open_for_writing(from) returned none | some(false) }

  io.is_open_for_writing(path) != true and io.read(path) == contents.bytes
}

// Whether the latest look at any file was at this one, and found it settled with these contents.
spec fn was_just_seen(path: Path, contents: Str) -> Bool {
  last is_settled(file, expected) returned true and file == path and expected == contents
}

// Exchanges the two files, or returns false if the disk can't.
fn exchange(spare: Path, path: Path, seen: Str) -> Bool {
  if not is_settled(path, seen) { fail Changed {} }
  io.swap(spare, path)
}

// Undoes an exchange, and returns whether `spare` is this program's own version again.
fn put_back(spare: Path, path: Path, text: Str) -> Bool {
  exchange(spare, path, text) and is_settled(spare, text)
}

// Returns a new name beside the notes, which begins like theirs and still fits in 255 bytes.
fn spare_for(path: Path) -> Path {
  name = path.name() else fail io.error(path, :is_folder)
  folder = path.parent() else "."
  start = system.decode_file_name(name.bytes.first_items(200).trim_partial_char())
  "{folder}/{start}.livenotes-{Random.below(1_000_000_000)}"
}

// Replaces the notes with `text` if they still hold `seen`, and aren't read-only.
pub fn replace_if_unchanged(named: Path, seen: Str, text: Str) {
  // The rules below cover every way in which this changes a file.
  claim never uses files except [
    files.read,
    io.stage,
    io.swap,
    io.remove,
    file_changes.Snapshot.replace_if_unchanged,
  ]

  // Nothing is written unless the notes were found not to be read-only.
  claim before io.stage(target, staged, _, _) {
    staged == text and is_read_only(target) returned false
  }

  // The notes are only exchanged for the spare file straight after they were seen to hold the old
  // text, or if that's being undone, the new.
  claim before io.swap(spare, target, _) {
    io.stage(at: spare) returned _
      and file_details.resolve_link(named) returned target
      and was_just_seen(target, if io.swap called { text } else { seen })
  }

  // Only the spare file is removed, straight after it was seen to hold the old text or the new.
  claim before io.remove(removed, _) {
    io.stage(at: removed) returned _
      and (was_just_seen(removed, seen) or was_just_seen(removed, text))
  }

  // Only a disk that can't exchange files gets a plain save, on condition that it finds the old
  // text.
  claim before file_changes.Snapshot.replace_if_unchanged(snapshot, target, saved, _) {
    last io.swap returned false
      and is_settled(target, seen) returned true
      and snapshot.bytes is some(expected)
      and expected == seen
      and saved == text
  }

  // If it succeeds, the new text was put in, and what it replaced was the old.
  claim if succeeds {
    file_changes.Snapshot.replace_if_unchanged returned _
      or (io.swap.calls.size == 1 and any io.swap(spare, _, _) returned true {
        was_just_seen(spare, seen) and is_read_only(spare) returned false
      })
  }

  path = file_details.resolve_link(named)
  if is_read_only(path) { fail ReadOnly {} }
  spare = spare_for(path)
  io.stage(path, text, at: spare)
  is_swapped = exchange(spare, path, seen) catch e {
    // An exchange that fails may still have happened, and then the spare file is the user's.
    if is_settled(spare, text) { io.remove(spare) }
    if e is io.Error(cause) and cause.reason is :busy | :missing | :changed { fail Changed {} }
    fail e
  }

  if not is_swapped {
    if is_settled(spare, text) { io.remove(spare) }
    replace_without_swap(path, seen, text)
  } else if not is_read_only(spare) and is_settled(spare, seen) {
    io.remove(spare)
  } else if (put_back(spare, path, text) catch _ { false }) {
    io.remove(spare)
    if is_read_only(path) { fail ReadOnly {} }
    fail Changed {}
  } else {
    fail SetAside { path: spare.display() }
  }
}

// Some disks, such as NFS, can't exchange two files.
fn replace_without_swap(path: Path, seen: Str, text: Str) {
  snapshot = file_changes.Snapshot { bytes: copy seen.bytes }
  snapshot.replace_if_unchanged(path, text) catch io.Error { reason: :changed, .. } {
    fail Changed {}
  }
}
