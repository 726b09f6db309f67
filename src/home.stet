// Finds the private folder that belongs to one file of notes.
import codec
import error
import file_details
import io
import settings
import sha256
import system
import unix { Process }

// `notes_folder` and `notes_name` are where the notes really are, even if a link was named.
pub data Home { folder: Path, key: Text, notes_folder: Path, notes_name: Text }

fn all_homes() -> Path {
  folder = settings.path("XDG_RUNTIME_DIR/livenotes")
    else settings.path("HOME/.local/state/livenotes")
    else fail error.other("neither XDG_RUNTIME_DIR nor HOME is set")

  // The keeper has to find it too, from the notes' folder.
  if not folder.display().starts_with("/") {
    fail error.other("{folder} has to be an absolute path")
  }

  io.make_private_folders(folder)

  // Whoever can reach this folder can run code in the consoles.
  found = file_details.metadata(folder, true) else fail io.error(folder, :missing)
  if found.user != Process.user() or (found.mode & 0o077) != 0 {
    fail error.other("{folder} has to belong to you, and be closed to everyone else")
  }

  folder
}

// Notes are known by their name and their folder's inode, so every path to them gives one home.
pub fn of(notes: Path) -> Home {
  path = file_details.resolve_link(notes)
  name = path.name() else fail io.error(notes, :is_folder)
  notes_folder = path.parent() else "."
  found = file_details.metadata(notes_folder, true) else fail io.error(notes, :missing)
  key = codec.hex(sha256.sha256(concat(["{found.device} {found.inode} ", name.bytes]))[..8])
  notes_name = system.decode_file_name(name.bytes)
  Home { folder: make_folder(key), key, notes_folder, notes_name }
}

// Makes a home's folder if it isn't there, as after a logout. Fails if others could reach it.
pub fn make_folder(key: Str) -> Path {
  folder: Path = "{all_homes()}/{key}"
  io.make_private_folders(folder)
  folder
}

pub fn Home.socket(self) -> Path { "{@folder}/socket" }
pub fn Home.log(self) -> Path { "{@folder}/log" }

// Runs of the same notes take turns, so that each reads what the one before it wrote.
pub fn Home.take_turn(self, on_wait: fn()) -> io.Lock {
  path: Path = "{@folder}/turn.lock"
  io.lock(path, 0s) catch io.Error { reason: :busy, .. } {
    on_wait()
    io.lock(path)
  }
}
