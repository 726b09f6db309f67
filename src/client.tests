import exec { Script }
import io
import server/scenarios

fn idle() -> u8 { 0 }

test "a keeper that's starting is waited for, however it turns a command away" with scenarios {
  scenarios.run(idle, autostart: false, () => {
    home = Home { folder: "/home", key: "home", notes_folder: "/home", notes_name: "n.md" }
    io.make_folders(home.folder)
    Exec.register_once("/proc/self/exe", Script { steps: [:sleep(1h)] })
    _listener = net.listen_at(home.socket())
    Net.connect.answer_next(each(:denied, :refused(:not_listening)))
    _ = start_keeper(home)
    expect Net.connect.calls.size == 2
  })
}
