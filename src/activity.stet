// Asks the kernel what a console is doing. A prompt is only text, which a snippet can print too,
// but /proc shows which system call each of the console's threads is blocked in.
import file_details
import io
import unix { Process }

pub type Activity =
  | wants_input  // It's reading its terminal, and nothing else in it is at work.
  | may_listen   // It may be reading its terminal, or /proc doesn't say.
  | busy         // It isn't reading its terminal, or it's still computing.

type Call = read | select | poll | epoll | wait

// Returns the kind of a system call, among those that matter here. `wait` is for another thread or
// process.
table x86_call(number: Int) -> Call? {
  0 or 19                 => :read
  23 or 270               => :select
  7 or 271                => :poll
  232 or 281 or 441       => :epoll
  61 or 130 or 202 or 247 => :wait
  else                    => none
}

table arm_call(number: Int) -> Call? {
  63 or 65               => :read
  72                     => :select
  73                     => :poll
  22 or 441              => :epoll
  95 or 98 or 133 or 260 => :wait
  else                   => none
}

type Thread =
  | reads_terminal
  | polls_terminal  // It has a time limit, so it goes on even if nothing is typed.
  | reads_other     // It's reading some other file, which something may relay the terminal to.
  | may_read        // It's waiting for files that may include the terminal.
  | waits_for_others
  | works     // It's in some other system call, such as a sleep.
  | computes  // It's in none.

// `threads` are all of a console's, or none if some can't be seen. `own` are those that it had at
// its first prompt. Any others may be jobs, so their computing only counts if the console isn't
// listening meanwhile.
fn decide_activity(threads: [Thread]?, own: [Thread]) -> Activity {
  // It wants input just when a thread is at the terminal, and none is at work or may be. A built-in
  // console can also be found to want it by `blocked_reader`.
  claim (result is :wants_input)
    == (not own.has(:computes)
      and threads is some(all)
      and (all.has(:reads_terminal) or all.has(:polls_terminal))
      and not all.has(:works)
      and not all.has(:computes)
      and not all.has(:reads_other)
      and not all.has(:may_read))

  // A console that's computing is never taken to be ready, whatever else waits or can't be seen.
  claim if own.has(:computes) { result is :busy }

  // A job's computing never holds up a console that's seen reading its terminal.
  claim if threads is some(all) and all.has(:reads_terminal) and not own.has(:computes) {
    result is not :busy
  }

  // It's busy if no thread could be reading the terminal. Otherwise only computing makes it so.
  claim if threads is some(all) {
    could_read = all.has(:reads_terminal)
      or all.has(:polls_terminal)
      or all.has(:reads_other)
      or all.has(:may_read)
    if could_read {
      result is not :busy or all.has(:computes) or own.has(:computes)
    } else {
      result is :busy
    }
  }

  if own.has(:computes) { return :busy }
  all = threads else return :may_listen
  may_be_reading = all.has(:reads_other) or all.has(:may_read)
  if all.has(:reads_terminal) or all.has(:polls_terminal) {
    is_in_doubt = may_be_reading or all.has(:works) or all.has(:computes)
    return if is_in_doubt { :may_listen } else { :wants_input }
  }

  if all.has(:computes) and not own.has(:may_read) { return :busy }
  if may_be_reading { :may_listen } else { :busy }
}

// Watches one console, along with all the processes that it starts.
pub type Observer {
  pid: Int,
  machine: Text,
  terminal: Text?,
  dev_tty: Text? = none,
  is_direct: Bool = false,  // whether `pid` is a built-in console, which reads the terminal itself
  own: List<(Int, Int)> = [],  // each thread that it had at its first prompt, after its process
}

// Call this as soon as the console has started, while it has the standard input that it was given.
// That counts as its terminal, even in bc, where it's a pipe.
pub fn Observer.new(pid: Int) -> Observer {
  machine = if Process.uname(:machine) is :ok(name) { name } else { "unknown" }
  Observer { pid, machine, terminal: file_identity(pid, 0), dev_tty: dev_tty_identity() }
}

// Returns none if the process has gone, or is hidden from this user.
fn read_proc(path: Path) -> Text? {
  io.read_text(path) catch _ { none }
}

fn file_identity(pid: Int, descriptor: Int) -> Text? {
  details = try read_proc("/proc/{pid}/fdinfo/{descriptor}")
  details.lines().filter(line => line.starts_with("mnt_id:") or line.starts_with("ino:")).join(" ")
}

// Returns what file_identity would for /dev/tty, which a process with no terminal can't open.
fn dev_tty_identity() -> Text? {
  file = try (file_details.metadata("/dev/tty", true) catch _ { none })
  mounts = try read_proc("/proc/{Process.pid()}/mountinfo")
  mount = try mounts.lines().last_where(line => line.words().get(4) is some("/dev" | "/dev/tty"))
  "mnt_id:\t{mount.cut(' ').0} ino:\t{file.inode}"
}

// Returns the number of the terminal that /dev/tty stands for in this process.
fn controlling_terminal(pid: Int) -> Int? {
  status = try read_proc("/proc/{pid}/stat")
  (_, after_name) = status.cut_last(')')
  (try (try after_name).words().get(4)).to_int()
}

fn Observer.is_terminal(self, pid: Int, descriptor: Int) -> Bool {
  file = file_identity(pid, descriptor) else return false
  file == @terminal
    or (file == @dev_tty and controlling_terminal(pid) == controlling_terminal(@pid))
}

// Returns the descriptors that an epoll descriptor waits for.
fn watched_by(pid: Int, descriptor: Int) -> List<Int> {
  details = read_proc("/proc/{pid}/fdinfo/{descriptor}") else return []
  details.lines().filter_map(line => (try (try line.strip_prefix("tfd:")).words().first()).to_int())
}

fn Observer.watches_terminal(self, pid: Int, descriptor: Int) -> Bool {
  watched_by(pid, descriptor).any(each => @is_terminal(pid, each))
}

// Whether this event loop can't hear the terminal, because that's in another of the process's.
fn Observer.is_side_loop(self, pid: Int, descriptor: Int) -> Bool {
  if @watches_terminal(pid, descriptor) { return false }
  names = io.list_names("/proc/{pid}/fdinfo") catch _ { return false }
  numbers = names.filter_map(name => name.to_int())
  listener = numbers.first_where(each => @watches_terminal(pid, each)) else return false
  not watched_by(pid, descriptor).has(listener)
}

// `line` is "running", or a system call's number followed by its arguments in hexadecimal.
fn Observer.classify(self, pid: Int, line: Str) -> Thread {
  words = line.words().list()
  [word, argument, ..] = words else return :computes
  number = word.to_int() else return :may_read
  call = match @machine {
    "x86_64" => x86_call(number)
    "aarch64" => arm_call(number)
    else => return :may_read
  }

  match (call, argument.trim_prefix("0x").parse_digits(16)) {
    (none, _) => :works
    (some(:wait), _) => :waits_for_others
    (some(:read), some(descriptor)) if @is_terminal(pid, descriptor) => :reads_terminal
    // The first argument of select is a count of descriptors. With 0 it's a sleep, and with 1 it
    // can only be about standard input, which is how readline waits. Its fifth is the time limit.
    (some(:select), some(0)) => :works
    (some(:select), some(1)) if @is_terminal(pid, 0) => {
      if words.get(5) == "0x0" { :reads_terminal } else { :polls_terminal }
    }
    // Nothing relays a built-in console's input, so only its own event loop may be waiting for it.
    (some(:read), _) if @is_direct => :waits_for_others
    (some(:read), _) => :reads_other
    (some(:select | :poll | :epoll), _) if @is_direct and pid != @pid => :works
    (some(:epoll), some(descriptor)) if @is_side_loop(pid, descriptor) => :works
    (some(:select | :poll | :epoll), _) => :may_read
  }
}

fn Observer.thread(self, pid: Int, id: Int) -> Thread? {
  thread = read_proc("/proc/{pid}/task/{id}/syscall").map(line => @classify(pid, line))

  // A job that has ended, but hasn't been waited for, looks as if it's at work, or is hidden.
  if thread is none | some(:works | :computes) and has_ended(pid, id) {
    :waits_for_others
  } else {
    thread
  }
}

fn has_ended(pid: Int, id: Int) -> Bool {
  status = read_proc("/proc/{pid}/task/{id}/status") else return false
  status.contains("\nState:\tZ")
}

fn children(pid: Int, id: Int) -> List<Int>? {
  listed = try read_proc("/proc/{pid}/task/{id}/children")
  listed.words().filter_map(child => child.to_int())
}

fn thread_ids(pid: Int) -> List<Int>? {
  names = io.list_names("/proc/{pid}/task") catch _ { return none }
  names.filter_map(name => name.to_int())
}

// Calls `visit` with the process and the id of each thread at or below `root`, until that returns
// false. Returns whether it got to all of them. A thread is visited before its children are listed,
// so if it's seen waiting for one, that one isn't missed.
fn visit_threads(root: Int, visit: fn(Int, Int) -> Bool) -> Bool {
  var pending: List<Int> = [root], is_complete = true
  while pending.pop() is some(pid) {
    ids = thread_ids(pid)
    if ids is none { is_complete = false }
    for id in (ids else []) {
      if not visit(pid, id) { return false }
      if children(pid, id) is some(started) { pending.append(started) } else { is_complete = false }
    }
  }

  is_complete
}

// Returns none if any part of the console can't be seen.
fn Observer.threads(self) -> List<Thread>? {
  var threads = List<Thread>()
  is_complete = visit_threads(@pid, (pid, id) => {
    threads.push(@thread(pid, id) else return false)
    true
  })

  if is_complete { threads } else { none }
}

// The shell or a script that started the console may still be there, waiting for it. Call this at
// a built-in console's first prompt, so that it isn't taken for a program that it has started.
pub fn Observer.find_console(edit self) {
  claim @pid == old @pid or Observer.thread(pid: @pid, id: @pid) returned some(:reads_terminal)

  var pid = @pid
  while @thread(pid, pid) == :waits_for_others and children(pid, pid) is some([child]) {
    pid = child
  }

  if @thread(pid, pid) == :reads_terminal {
    @pid = pid
    @is_direct = true
  }
}

// Call this at the console's first prompt, when no snippet can have started a job.
pub fn Observer.note_own_threads(edit self) {
  _ = visit_threads(@pid, (pid, id) => {
    @own.push((pid, id))
    true
  })
}

pub fn Observer.read_activity(self) -> Activity {
  decide_activity(@threads(), @own.filter_map(((pid, id)) => @thread(pid, id)))
}

// Whether this is the console, or was started by a main thread that was seen to be waiting.
spec fn is_waited_for(console: Int, pid: Int) -> Bool {
  pid == console or any children(parent, _) returned some(started) {
    started.has(pid) and Observer.thread(pid: parent, id: parent) returned some(:waits_for_others)
  }
}

// Returns the process that needs input, if the console can't go on without it, whatever its jobs
// do. That's when its main thread is reading the terminal, or waiting for a program that is. This
// is only for built-in consoles, since another one's main thread may read while a second one works.
pub fn Observer.blocked_reader(self) -> Int? {
  // A console whose main thread is at work, or will go on by itself, is never taken to be blocked.
  claim if result is not none {
    Observer.thread(pid: @pid, id: @pid) returned some(:reads_terminal | :waits_for_others)
  }

  // Nor is one in which nothing reads the terminal, or only a program that has other threads.
  claim if result is some(reader) {
    any Observer.thread(_, pid, _) returned some(:reads_terminal) {
      pid == reader
        and (pid == @pid
          or any thread_ids(owner) returned some(ids) { owner == pid and ids.size == 1 })
    }
  }

  // It looks only at main threads, and only below those that wait. So a job of a process that's at
  // work doesn't count.
  claim before Observer.thread(_, pid, id) { id == pid and is_waited_for(@pid, pid) }

  // A console whose main thread reads the terminal always is, whatever else goes on in it.
  claim Observer.thread(pid: @pid, id: @pid) called
  claim every Observer.thread(_, pid, _) returned seen {
    result is not none or pid != @pid or seen != :reads_terminal
  }

  var pending: List<Int> = [@pid]
  while pending.pop() is some(pid) {
    invariant pending.all(each => each == @pid)
      or Observer.thread(pid: @pid, id: @pid) returned some(:waits_for_others)

    match @thread(pid, pid) {
      some(:reads_terminal) if pid == @pid or thread_ids(pid)?.size == 1 => return pid
      some(:waits_for_others) => pending.append(children(pid, pid) else [])
      else => {}
    }
  }

  none
}

// Returns a built-in console's own process, if that was seen reading at its first prompt.
pub fn Observer.direct_reader(self) -> Int? {
  if @is_direct { @pid } else { none }
}

// Whether two threads are reading the terminal, so that either could get what's typed.
pub fn Observer.has_rival_readers(self) -> Bool {
  threads = @threads() else return false
  threads.count(thread => thread is :reads_terminal | :polls_terminal) > 1
}

// How many bytes a process has read from any file.
pub data ReadCount { pid: Int, bytes_read: Int }

// Returns none if /proc doesn't say.
pub fn read_count_of(pid: Int) -> ReadCount? {
  counts = try read_proc("/proc/{pid}/task/{pid}/io")
  ReadCount { pid, bytes_read: try (try counts.words().get(1)).to_int() }
}

// Whether that process has woken since then, and is back as the terminal's only reader. Just after
// something is typed, it still looks as if it's reading.
pub fn Observer.wants_more(self, earlier: ReadCount) -> Bool {
  read_count_of(earlier.pid) != earlier
    and @thread(earlier.pid, earlier.pid) == :reads_terminal
    and not @has_rival_readers()
}
