// Asks the kernel what a console is doing. A prompt is only text, which a snippet can print too,
// but /proc shows which system call each of the console's threads is blocked in.
import io
import unix { Process }

pub type Activity =
  | wants_input  // It's reading its terminal, and nothing else in it is at work.
  | may_listen   // It may be reading its terminal, or /proc doesn't say.
  | busy         // It isn't reading its terminal.

type Call = read | select | poll | wait

// Returns the kind of a system call, among those that matter here. `wait` is for another thread or
// process.
table x86_call(number: Int) -> Call? {
  0 or 19                       => :read
  23 or 270                     => :select
  7 or 232 or 271 or 281 or 441 => :poll
  61 or 130 or 202 or 247       => :wait
  else                          => none
}

table arm_call(number: Int) -> Call? {
  63 or 65               => :read
  72                     => :select
  22 or 73 or 441        => :poll
  95 or 98 or 133 or 260 => :wait
  else                   => none
}

type Thread = reads_terminal | may_read | waits_for_others | works

fn summarize(threads: [Thread]) -> Activity {
  // A console that's still at work is never taken to be stuck, waiting for input.
  claim if result is :wants_input { threads.has(:reads_terminal) and not threads.has(:works) }

  if threads.all(thread => thread is :waits_for_others | :works) { return :busy }
  if threads.any(thread => thread is :may_read | :works) { :may_listen } else { :wants_input }
}

// Watches one console, along with all the processes that it starts.
pub type Observer { pid: Int, machine: Text, terminal: Text? }

// Call this as soon as the console has started, while its standard input is still its terminal.
pub fn Observer.new(pid: Int) -> Observer {
  machine = if Process.uname(:machine) is :ok(name) { name } else { "unknown" }
  Observer { pid, machine, terminal: file_identity(pid, 0) }
}

// Returns none if the process has gone, or is hidden from this user.
fn read_proc(path: Path) -> Text? {
  io.read_text(path) catch _ { none }
}

fn file_identity(pid: Int, descriptor: Int) -> Text? {
  details = try read_proc("/proc/{pid}/fdinfo/{descriptor}")
  details.lines().filter(line => line.starts_with("mnt_id:") or line.starts_with("ino:")).join(" ")
}

fn Observer.is_terminal(self, pid: Int, descriptor: Int) -> Bool {
  @terminal is not none and file_identity(pid, descriptor) == @terminal
}

// `line` is "running", or a system call's number followed by its arguments in hexadecimal.
fn Observer.classify(self, pid: Int, line: Str) -> Thread {
  [word, argument, ..] = line.words().list() else return :works
  number = word.to_int() else return :may_read
  call = match @machine {
    "x86_64" => x86_call(number)
    "aarch64" => arm_call(number)
    else => return :may_read
  }

  match (call, argument.trim_prefix("0x").parse_digits(16)) {
    (none, _) => :works
    (some(:wait), _) => :waits_for_others
    (some(:read), some(descriptor)) if @is_terminal(pid, descriptor) => :reads_terminal
    // The first argument of select is a count of descriptors. With 0 it's a sleep, and with 1 it
    // can only be about standard input, which is how readline waits.
    (some(:select), some(0)) => :works
    (some(:select), some(1)) if @is_terminal(pid, 0) => :reads_terminal
    (some(:read | :select | :poll), _) => :may_read
  }
}

// Returns none if any part of the console can't be seen.
fn Observer.threads(self) -> List<Thread>? {
  var threads = List<Thread>(), pending: List<Int> = [@pid]
  while pending.pop() is some(pid) {
    for id in (io.list_names("/proc/{pid}/task") catch _ { return none }) {
      threads.push(@classify(pid, try read_proc("/proc/{pid}/task/{id}/syscall")))
      children = try read_proc("/proc/{pid}/task/{id}/children")
      pending.append(children.words().filter_map(child => child.to_int()))
    }
  }

  threads
}

pub fn Observer.activity(self) -> Activity {
  if @threads() is some(threads) { summarize(threads) } else { :may_listen }
}
