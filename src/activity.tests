import system { FakeDisk }

with Fs, Disk, FileInfo, FileControl = FakeDisk.new()

const terminal_details = "pos:\t0\nflags:\t02\nmnt_id:\t25\nino:\t4\n"
const pipe_details = "pos:\t0\nflags:\t00\nmnt_id:\t15\nino:\t9120\n"

fn add_thread(pid: Int, id: Int, call: Str, children: Str = "", input: Str = terminal_details) {
  Fs.files["/proc/{pid}/task/{id}/syscall"] = copy "{call}\n".bytes
  Fs.files["/proc/{pid}/task/{id}/children"] = copy children.bytes
  Fs.files["/proc/{pid}/fdinfo/0"] = copy input.bytes
}

fn observer(machine: Str = "x86_64") -> Observer {
  Observer { pid: 10, machine, terminal: file_identity(10, 0) }
}

// Returns the activity of a shell that's waiting for a child, which is in this call.
fn with_child(call: Str, input: Str = terminal_details) -> Activity {
  add_thread(10, 10, "61 0xffffffff 0x7ffe", children: "11 ")
  add_thread(11, 11, call, input: input)
  observer().read_activity()
}

test "a read or a select of the terminal wants input" {
  expect with_child(each("0 0x0 0x55bf", "270 0x1 0x7ffe")) == :wants_input
}

test "computing and sleeping are busy" {
  expect with_child(each("running", "230 0x1 0x1", "270 0x0 0x0", "-1 0x7ffe 0x7f0e")) == :busy
}

test "a wait for a pipe or for events isn't taken for unfinished input" {
  expect with_child("0 0x0 0x55bf", pipe_details) == :may_listen
  expect with_child(each("281 0x10 0x7ffe", "270 0x5 0x7ffe", "0 0x3 0x55bf")) == :may_listen
}

test "a second thread counts only if it's at work" {
  add_thread(10, 10, "0 0x0 0x55bf")
  add_thread(10, 12, "202 0x7f00 0x80")
  expect observer().read_activity() == :wants_input
  add_thread(10, 12, "running")
  expect observer().read_activity() == :may_listen
}

test "each processor has its own numbers, and what's unknown may be listening" {
  expect observer().read_activity() == :may_listen
  add_thread(10, 10, "63 0x0 0x55bf")
  expect ["x86_64", "aarch64", "vax"].map(machine => observer(machine).read_activity())
    == [:busy, :wants_input, :may_listen]
}

test "a job that has ended isn't at work, even if it's hidden" {
  add_thread(10, 10, "0 0x0 0x55bf", children: "11 ")
  add_thread(11, 11, "-1 0x0 0x0")
  if each(false, true) { _ = Fs.files.swap_remove("/proc/11/task/11/syscall") }
  expect observer().read_activity() == :may_listen
  Fs.files["/proc/11/task/11/status"] = copy "Name:\techo\nState:\tZ (zombie)\n".bytes
  expect observer().read_activity() == :wants_input
}

const reading = "0 0x0 0x55bf"

test "a console that reads its terminal is blocked, whatever its jobs do" {
  add_thread(10, 10, each(reading, "270 0x1 0x7ffe 0x0 0x0 0x0 0x0"), children: "11 ")
  add_thread(10, 12, "running")
  add_thread(11, 11, "running")
  expect observer().blocked_reader() == 10
}

test "so is one that waits for a program that only reads it" {
  add_thread(10, 10, "61 0xffffffff 0x7ffe", children: "11 12 ")
  add_thread(11, 11, reading)
  add_thread(12, 12, "running")
  expect observer().blocked_reader() == 11
  add_thread(11, 13, "running")
  expect observer().blocked_reader() is none
}

test "the console is what reads at the first prompt, below whatever started it" {
  add_thread(10, 10, "61 0xffffffff 0x7ffe", children: "11 ")
  add_thread(11, 11, "61 0xffffffff 0x7ffe", children: "12 ")
  call = each(reading, "running")
  add_thread(12, 12, call)
  var watcher = observer()
  watcher.find_console()
  add_thread(12, 12, reading)
  add_thread(12, 13, "running")
  expect (watcher.blocked_reader() is not none) == (call == reading)
}

test "a built-in console isn't at a prompt while it waits for something else" {
  add_thread(10, 10, reading)
  var watcher = observer()
  watcher.find_console()
  polling = each("281 0x10 0x7ffe", "270 0x5 0x7ffe")
  add_thread(10, 10, each("0 0x3 0x55bf", "61 0xffffffff 0x7ffe"), children: "11 ")
  add_thread(11, 11, each(polling, "0 0x3 0x55bf"))
  expect watcher.read_activity() == :busy

  // Its own event loop may be waiting for input, as a plot's window does.
  add_thread(10, 10, polling)
  expect watcher.read_activity() == :may_listen
}

test "one that will go on by itself isn't, even if a job reads the terminal" {
  call = each("running", "230 0x1 0x1", "270 0x1 0x7ffe 0x0 0x0 0x7ffd 0x0")
  add_thread(10, 10, call, children: "11 ")
  add_thread(11, 11, reading)
  expect observer().blocked_reader() is none
}

test "a job is a rival only if it reads the terminal too" {
  add_thread(10, 10, reading, children: "11 ")
  add_thread(11, 11, reading, input: pipe_details)
  expect not observer().has_rival_readers()
  add_thread(11, 11, reading)
  expect observer().has_rival_readers()
}

test "/dev/tty is the console's terminal only in a process that has the same one" {
  tty_details = "mnt_id:\t28\nino:\t9\n"
  add_thread(10, 10, "61 0xffffffff 0x7ffe", children: "11 ")
  add_thread(11, 11, reading, input: tty_details)
  number = each(34816, 34817)
  Fs.files["/proc/10/stat"] = copy "10 (sh) S 9 10 10 34816 10".bytes
  Fs.files["/proc/11/stat"] = copy "11 (a) b) S 10 10 10 {number} 10".bytes
  watcher = Observer { ..observer(), dev_tty: file_identity(11, 0) }
  expect (watcher.blocked_reader() is not none) == (number == 34816)
}

test "a console's own computing counts, and a job's only if the console isn't listening" {
  polling = "7 0x7ffe 0x2"
  add_thread(10, 10, reading)
  add_thread(10, 12, "202 0x7f00 0x80")
  var watcher = observer()
  watcher.note_own_threads()
  add_thread(10, 13, polling)
  add_thread(10, 14, "running")
  (main, second, expected): (Str, Str, Activity) = each(
    (reading, "running", :busy),
    ("running", polling, :busy),
    ("202 0x7f00 0x80", "0 0x3 0x55bf", :busy),
    (reading, "202 0x7f00 0x80", :may_listen),
    (polling, "202 0x7f00 0x80", :may_listen),
  )

  add_thread(10, 10, main)
  add_thread(10, 12, second)
  expect watcher.read_activity() == expected
}

fn add_loop(descriptor: Int, watched: Int) {
  Fs.files["/proc/10/fdinfo/{descriptor}"] = copy "ino:\t7\ntfd:    {watched} events: 19\n".bytes
}

test "an event loop isn't listening if the terminal is in another, unless that's within it" {
  add_thread(10, 10, "281 0x5 0x7ffe")
  (in_this, in_other, expected): (Int, Int, Activity) =
    each((0, 9, :may_listen), (9, 0, :busy), (6, 0, :may_listen), (9, 9, :may_listen))
  add_loop(5, in_this)
  add_loop(6, in_other)
  expect observer().read_activity() == expected
}
