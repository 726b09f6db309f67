// Finds keepers among this user's processes. A logout removes a keeper's socket, but it goes on.
import io
import system
import unix { Machine, Process, ProcessControl, SignalKind }
import ./home { Home }

// Asks a keeper to make its socket again. A keeper that's still starting takes no harm from it.
pub const call_back = SignalKind.winch

pub type Running { pid: Int, start_time: Int } where pid > 1

// Returns none if the process has gone.
pub fn Running.of(pid: Int) -> Running? {
  if pid <= 1 { return none }
  :ok(process) = Machine.process(pid) else return none
  Running { pid, start_time: try process.start_time }
}

// Returns false if it has gone.
pub fn Running.call(self) -> Bool {
  ProcessControl.signal_exact(@pid, @start_time, call_back) is :done
}

// Returns whether it has ended.
pub fn Running.stop(self) -> Bool {
  ProcessControl.signal_exact(@pid, @start_time, :term) is :done | :failed(:missing)
    and ProcessControl.wait_for_exit(@pid, @start_time) is :exited
}

// A keeper's command line ends with this, which is the real path of its home's folder.
pub fn id_for(home: Home) -> Text { io.real_path(home.folder) }

// Returns none unless the process is a keeper of this user's.
fn id_of(pid: Int) -> Text? {
  // A process may end at any time, and another user's may be hidden.
  status = io.read("/proc/{pid}/status") catch _ { return none }
  if not status.contains("\nUid:\t{Process.user()}\t") { return none }
  command = io.read("/proc/{pid}/cmdline") catch _ { return none }
  arguments = try command.strip_prefix("/proc/self/exe\u{0}keep\u{0}--\u{0}")
  system.decode_file_name(try arguments.split(0).get(1))
}

fn keepers_where(is_wanted: fn(Str) -> Bool fails io.Error) -> List<Running> {
  var found = List<Running>()
  for name in io.list_names("/proc") {
    if name.to_int() is some(pid)
        and id_of(pid) is some(id)
        and is_wanted(id)
        and Running.of(pid) is some(keeper) {
      found.push(keeper)
    }
  }

  found
}

// Returns the keepers that were started for this home.
pub fn of(home: Home) -> List<Running> {
  wanted = id_for(home)
  keepers_where(id => id == wanted)
}

// Returns the keepers of these notes that have no socket, under whichever runtime folder. The next
// login may be given another.
pub fn lost(home: Home) -> List<Running> {
  root: Path = "/"
  keepers_where(folder => {
    folder.ends_with("/{home.key}")
      and root.inside("{folder.trim_prefix("/")}/socket") is some(socket)
      and not (io.exists(socket) catch io.Error { reason: :denied | :not_folder, .. } { false })
  })
}
