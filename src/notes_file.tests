import system { FakeDisk, OpenFile }
import unix { FileControl }

with Fs, Disk, FileInfo, FileControl = FakeDisk.new()

fn expect_only(notes: Str) {
  expect io.list_names(".") == ["n.md"] and io.read_text("n.md") == notes
}

test "a save leaves the new notes and nothing else, on any disk" {
  Fs.supports_swaps = each(true, false)
  io.save("n.md", "old")
  replace_if_unchanged("n.md", "old", "new")
  expect_only("new")
}

test "edited notes are left alone, on any disk" {
  Fs.supports_swaps = each(true, false)
  edit_made = each("", "ol", "odd", "old and more", "new")
  io.save("n.md", edit_made)
  expect replace_if_unchanged("n.md", "old", "new") fails Changed {}
  expect_only(edit_made)
}

test "notes are saved just if their owner may write them, on any disk and through a link" {
  Fs.supports_swaps = each(true, false)
  mode = each(0o400, 0o444, 0o464, 0o555, 0o600, 0o644, 0o755)
  io.save("n.md", "old")
  file_details.chmod("n.md", mode)
  file_details.make_symlink("n.md", "link")
  named: Path = if each(false, true) { "link" } else { "n.md" }
  replace_if_unchanged(named, "old", "new") catch _ {}
  io.remove("link")
  expect_only(if mode >= 0o600 { "new" } else { "old" })
}

test "notes that were removed don't come back" {
  Fs.supports_swaps = each(true, false)
  expect replace_if_unchanged("n.md", "old", "new") fails Changed {}
  expect io.list_names(".").is_empty()
}

// Saves the notes at the worst instants, which are just before and just after each exchange.
type Editor { saves: List<Text?> }

fn Editor.act(edit self) {
  if @saves.is_empty() { return }
  if @saves.remove(0) is some(text) { Fs.write_file("n.md", text) }
}

Editor is FileControl {
  forward reopen,
    check_write_access_in,
    open_append,
    append,
    set_crash_log,
    set_crash_file,
    make_pipe_in,
    remove_in,
    remove_folder_in,
    rename_new_in,
    link_in,
    symlink_in,
    any_link_in,
    chmod_in,
    chown_in,
    set_times_in,
    flock,
    sync_filesystem,
    send_to_drive,
    set_attribute,
    clone_file

  fn swap_in(
    edit self,
    here: OpenFile,
    from: [u8],
    there: OpenFile,
    to: [u8],
  ) -> FileControl.swap_in {
    @act()
    swapped = FileControl.swap_in(here, from, there, to)
    @act()
    swapped
  }
}

fn save_beside(saves: List<Text?>) {
  io.save("n.md", "old")
  with FileControl = Editor { saves } { replace_if_unchanged("n.md", "old", "new") }
}

test "an edit after the last look is put back, on any disk" {
  Fs.supports_swaps = each(true, false)
  expect save_beside(["first"]) fails Changed {}
  expect_only("first")
}

test "of two edits in the instant of a save, one is set aside and named" {
  (saves, kept, aside): (List<Text?>, Str, Str) =
    each((["first", "second"], "second", "first"), (["first", none, "second"], "first", "second"))

  var named = ""
  save_beside(saves) catch SetAside(failure) { named = failure.path.trim_prefix("./") }
  expect io.list_names(".") == ["n.md", named] and io.read_text("n.md") == kept
  expect io.read_text("./{named}") == aside
}
