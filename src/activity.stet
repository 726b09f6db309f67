// Asks the kernel what a console is doing. A prompt is only text, which a snippet can print too,
// but /proc shows which system call each of the console's threads is blocked in.
import file_details
import io
import unix { Process }

pub type Activity =
  | wants_input  // It's reading its terminal, and nothing else in it is at work.
  | may_listen   // It may be reading its terminal, or /proc doesn't say.
  | busy         // It isn't reading its terminal.

type Call = read | select | poll | wait

// Returns the kind of a system call, among those that matter here. `wait` is for another thread or
// process.
table x86_call(number: Int) -> Call? {
  0 or 19                       => :read
  23 or 270                     => :select
  7 or 232 or 271 or 281 or 441 => :poll
  61 or 130 or 202 or 247       => :wait
  else                          => none
}

table arm_call(number: Int) -> Call? {
  63 or 65               => :read
  72                     => :select
  22 or 73 or 441        => :poll
  95 or 98 or 133 or 260 => :wait
  else                   => none
}

// A thread that polls the terminal has a time limit, so it goes on even if nothing is typed.
type Thread = reads_terminal | polls_terminal | may_read | waits_for_others | works

fn summarize(threads: [Thread]) -> Activity {
  // Threads want input just when one is at the terminal, and none is at work or may be. A built-in
  // console can also be found to want it by `blocked_reader`.
  claim (result is :wants_input)
    == ((threads.has(:reads_terminal) or threads.has(:polls_terminal))
      and not threads.has(:works)
      and not threads.has(:may_read))

  // They're busy just when none could be reading it.
  claim (result is :busy)
    == not (threads.has(:reads_terminal) or threads.has(:polls_terminal) or threads.has(:may_read))

  if threads.all(thread => thread is :waits_for_others | :works) { return :busy }
  if threads.any(thread => thread is :may_read | :works) { :may_listen } else { :wants_input }
}

// Watches one console, along with all the processes that it starts.
pub type Observer {
  pid: Int,
  machine: Text,
  terminal: Text?,
  dev_tty: Text? = none,
  is_direct: Bool = false,  // whether `pid` is a built-in console, which reads the terminal itself
}

// Call this as soon as the console has started, while it has the standard input that it was given.
// That counts as its terminal, even in bc, where it's a pipe.
pub fn Observer.new(pid: Int) -> Observer {
  machine = if Process.uname(:machine) is :ok(name) { name } else { "unknown" }
  Observer { pid, machine, terminal: file_identity(pid, 0), dev_tty: dev_tty_identity() }
}

// Returns none if the process has gone, or is hidden from this user.
fn read_proc(path: Path) -> Text? {
  io.read_text(path) catch _ { none }
}

fn file_identity(pid: Int, descriptor: Int) -> Text? {
  details = try read_proc("/proc/{pid}/fdinfo/{descriptor}")
  details.lines().filter(line => line.starts_with("mnt_id:") or line.starts_with("ino:")).join(" ")
}

// Returns what file_identity would for /dev/tty, which a process with no terminal can't open.
fn dev_tty_identity() -> Text? {
  file = try (file_details.metadata("/dev/tty", true) catch _ { none })
  mounts = try read_proc("/proc/{Process.pid()}/mountinfo")
  mount = try mounts.lines().last_where(line => line.words().get(4) is some("/dev" | "/dev/tty"))
  "mnt_id:\t{mount.cut(' ').0} ino:\t{file.inode}"
}

// Returns the number of the terminal that /dev/tty stands for in this process.
fn controlling_terminal(pid: Int) -> Int? {
  status = try read_proc("/proc/{pid}/stat")
  (_, after_name) = status.cut_last(')')
  (try (try after_name).words().get(4)).to_int()
}

fn Observer.is_terminal(self, pid: Int, descriptor: Int) -> Bool {
  file = file_identity(pid, descriptor) else return false
  file == @terminal
    or (file == @dev_tty and controlling_terminal(pid) == controlling_terminal(@pid))
}

// `line` is "running", or a system call's number followed by its arguments in hexadecimal.
fn Observer.classify(self, pid: Int, line: Str) -> Thread {
  words = line.words().list()
  [word, argument, ..] = words else return :works
  number = word.to_int() else return :may_read
  call = match @machine {
    "x86_64" => x86_call(number)
    "aarch64" => arm_call(number)
    else => return :may_read
  }

  match (call, argument.trim_prefix("0x").parse_digits(16)) {
    (none, _) => :works
    (some(:wait), _) => :waits_for_others
    (some(:read), some(descriptor)) if @is_terminal(pid, descriptor) => :reads_terminal
    // The first argument of select is a count of descriptors. With 0 it's a sleep, and with 1 it
    // can only be about standard input, which is how readline waits. Its fifth is the time limit.
    (some(:select), some(0)) => :works
    (some(:select), some(1)) if @is_terminal(pid, 0) => {
      if words.get(5) == "0x0" { :reads_terminal } else { :polls_terminal }
    }
    // Nothing relays a built-in console's input, so only its own event loop may be waiting for it.
    (some(:read), _) if @is_direct => :waits_for_others
    (some(:select | :poll), _) if @is_direct and pid != @pid => :works
    (some(:read | :select | :poll), _) => :may_read
  }
}

fn Observer.thread(self, pid: Int, id: Int) -> Thread? {
  thread = read_proc("/proc/{pid}/task/{id}/syscall").map(line => @classify(pid, line))

  // A job that has ended, but hasn't been waited for, looks as if it's at work, or is hidden.
  if thread is none | some(:works) and has_ended(pid, id) { :waits_for_others } else { thread }
}

fn has_ended(pid: Int, id: Int) -> Bool {
  status = read_proc("/proc/{pid}/task/{id}/status") else return false
  status.contains("\nState:\tZ")
}

fn children(pid: Int, id: Int) -> List<Int>? {
  listed = try read_proc("/proc/{pid}/task/{id}/children")
  listed.words().filter_map(child => child.to_int())
}

fn thread_ids(pid: Int) -> List<Int>? {
  names = io.list_names("/proc/{pid}/task") catch _ { return none }
  names.filter_map(name => name.to_int())
}

// Returns none if any part of the console can't be seen.
fn Observer.threads(self) -> List<Thread>? {
  var threads = List<Thread>(), pending: List<Int> = [@pid]
  while pending.pop() is some(pid) {
    for id in (try thread_ids(pid)) {
      threads.push(try @thread(pid, id))
      pending.append(try children(pid, id))
    }
  }

  threads
}

// The shell or a script that started the console may still be there, waiting for it. Call this at
// a built-in console's first prompt, so that it isn't taken for a program that it has started.
pub fn Observer.find_console(edit self) {
  claim @pid == old @pid or Observer.thread(pid: @pid, id: @pid) returned some(:reads_terminal)

  var pid = @pid
  while @thread(pid, pid) == :waits_for_others and children(pid, pid) is some([child]) {
    pid = child
  }

  if @thread(pid, pid) == :reads_terminal {
    @pid = pid
    @is_direct = true
  }
}

pub fn Observer.activity(self) -> Activity {
  if @threads() is some(threads) { summarize(threads) } else { :may_listen }
}

// Whether this is the console, or was started by a main thread that was seen to be waiting.
spec fn is_waited_for(console: Int, pid: Int) -> Bool {
  pid == console or any children(parent, _) returned some(started) {
    started.has(pid) and Observer.thread(pid: parent, id: parent) returned some(:waits_for_others)
  }
}

// Returns the process that needs input, if the console can't go on without it, whatever its jobs
// do. That's when its main thread is reading the terminal, or waiting for a program that is. This
// is only for built-in consoles, since another one's main thread may read while a second one works.
pub fn Observer.blocked_reader(self) -> Int? {
  // A console whose main thread is at work, or will go on by itself, is never taken to be blocked.
  claim if result is not none {
    Observer.thread(pid: @pid, id: @pid) returned some(:reads_terminal | :waits_for_others)
  }

  // Nor is one in which nothing reads the terminal, or only a program that has other threads.
  claim if result is some(reader) {
    any Observer.thread(_, pid, _) returned some(:reads_terminal) {
      pid == reader
        and (pid == @pid
          or any thread_ids(owner) returned some(ids) { owner == pid and ids.size == 1 })
    }
  }

  // It looks only at main threads, and only below those that wait. So a job of a process that's at
  // work doesn't count.
  claim before Observer.thread(_, pid, id) { id == pid and is_waited_for(@pid, pid) }

  // A console whose main thread reads the terminal always is, whatever else goes on in it.
  claim Observer.thread(pid: @pid, id: @pid) called
  claim every Observer.thread(_, pid, _) returned seen {
    result is not none or pid != @pid or seen != :reads_terminal
  }

  var pending: List<Int> = [@pid]
  while pending.pop() is some(pid) {
    invariant pending.all(each => each == @pid)
      or Observer.thread(pid: @pid, id: @pid) returned some(:waits_for_others)

    match @thread(pid, pid) {
      some(:reads_terminal) if pid == @pid or thread_ids(pid)?.size == 1 => return pid
      some(:waits_for_others) => pending.append(children(pid, pid) else [])
      else => {}
    }
  }

  none
}

// Whether two threads are reading the terminal, so that either could get what's typed.
pub fn Observer.has_rival_readers(self) -> Bool {
  threads = @threads() else return false
  threads.count(thread => thread is :reads_terminal | :polls_terminal) > 1
}

// How many bytes a process has read from any file.
pub data Position { pid: Int, bytes_read: Int }

// Returns none if /proc doesn't say.
pub fn position_of(pid: Int) -> Position? {
  counts = try read_proc("/proc/{pid}/task/{pid}/io")
  Position { pid, bytes_read: try (try counts.words().get(1)).to_int() }
}

// Returns the position of a built-in console itself.
pub fn Observer.position(self) -> Position? {
  if @is_direct { position_of(@pid) } else { none }
}

// Whether that process has woken since then, and is back as the terminal's only reader. Just after
// something is typed, it still looks as if it's reading.
pub fn Observer.wants_more(self, earlier: Position) -> Bool {
  position_of(earlier.pid) != earlier
    and @thread(earlier.pid, earlier.pid) == :reads_terminal
    and not @has_rival_readers()
}
