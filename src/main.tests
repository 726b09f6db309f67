// These tests run the real main on a simulated machine.
import file_details
import sim
import server/scenarios {
  CommandResult, main_host, check_all_or_nothing, check_concurrent, read_file, run_command,
  start_command, write_file,
}
import ./samples { block, finished }

fn with_notes(text: Str, scene: fn()) {
  scenarios.run(main, autostart: false, files: [("n.md", text)], scene)
}

test "status passes notes that are all current" with scenarios {
  with_notes(finished(), () => {
    expect run_command("status n.md") == CommandResult { stdout: "3 of 3 results current\n" }
  })
}

test "status says why each result isn't current" with scenarios {
  text = finished().replace("2 + 3", "2 + 4")
    + block("result current 0", "left behind")
    + block("python run", "1")
    + block("sqlite run", "select")
    + block("result unfinished", "")
    + block("x define", "like: sh")
    + block("x run", "false")
    + block("result error", "")
  expected = """
    n.md:1: bc: stale: it was not produced by the text as it now stands
    n.md:7: bc: stale: it follows line 1, which isn't current
    n.md:13: sh: stale: it quotes five, which has no current result above it
    n.md:19: stale: this result has no snippet directly above it
    n.md:22: python: no result: it hasn't been run
    n.md:25: sqlite: unfinished
    n.md:34: x: error
    0 of 6 results current

    """
  with_notes(text, () => {
    expect run_command("status n.md") == CommandResult { exit_code: 1, stdout: expected }
  })
}

test "notes that can't be read exit with 2" with scenarios {
  with_notes("```bc run\n", () => {
    expect run_command("status n.md")
      == CommandResult { exit_code: 2, stderr: "livenotes: n.md:1: this block is never closed\n" }
    expect run_command("status x.md")
      == CommandResult { exit_code: 2, stderr: "livenotes: x.md: no such file or folder\n" }
  })
}

test "status passes over examples, and names a result that has lost its snippet" with scenarios {
  text = "> <!--\n> ```bc run\n> 1\n> ```\n> -->\n\n"
    + "- An example:\n\n    ````\n    ```bc run\n    2\n    ```\n    ````\n\n"
    + "~~~bc run\n3\n~~~\nSo:\n"
    + block("result current 00", "3")
  expected = """
    n.md:15: bc: no result: it hasn't been run
    n.md:19: stale: this result has no snippet directly above it
    0 of 1 result current

    """
  with_notes(text, () => {
    expect run_command("status n.md") == CommandResult { exit_code: 1, stdout: expected }
  })
}

test "mark leaves notes alone if it refuses them" with scenarios {
  text = block("bc run", "1") + "<!-- to do\n\n" + block("calc define", "like: bc")
  refusal = "livenotes: n.md:6: this block is below the <!-- on line 4, which is never closed\n"
  with_notes(text, () => {
    expect run_command("mark n.md") == CommandResult { exit_code: 2, stderr: refusal }
    expect read_file("n.md") == text
  })
}

fn edited() -> Text { finished().replace("2 + 3", "2 + 4") }

test "mark writes the marks into the notes" with scenarios {
  with_notes(edited(), () => {
    expect run_command("mark n.md").exit_code == 1
    expect read_file("n.md") == edited().replace("current", "stale")
  })
}

test "a result that has gone stale loses its mark, and the one above keeps it" with scenarios {
  above = block("bc run", "x = 2\nx") + block("result current 465710eb028e9112", "2")
  below = block("bc run", "x + 5") + block("result current 819b4edef20eb87c", "3")
  with_notes(above + below, () => {
    expect run_command("mark n.md").exit_code == 1
    expect read_file("n.md") == above + below.replace("current", "stale")
  })
}

test "an edit survives, at whatever instant it comes" with scenarios {
  with_notes(edited(), () => {
    operation = each(1..=60)
    (result, edit_made) = sim.pause_at_file_operation(
      operation,
      1m,
      () => run_command("mark n.md"),
      _ => write_file("n.md", "my edit"),
    )

    if operation == 60 { expect edit_made is none }  // So no instant was left out.
    if edit_made is none {
      expect result.exit_code == 1
    } else {
      expect read_file("n.md") == "my edit"
    }
  })
}

test "notes that are made read-only, at whatever instant, don't change after that" with scenarios {
  with_notes(edited(), () => {
    operation = each(1..=70)
    (result, found) = sim.pause_at_file_operation(
      operation,
      1m,
      () => run_command("mark n.md"),
      _ => {
        main_host().edit_disk(disk => {
          with Fs, Disk, FileInfo, FileControl = edit disk { file_details.chmod("n.md", 0o444) }
        })

        read_file("n.md")
      },
    )

    if operation == 70 { expect found is none }  // So no instant was left out.
    if found is some(text) { expect read_file("n.md") == text }
    expect (result.exit_code == 1) == (read_file("n.md") != edited())
    if result.exit_code != 1 { expect result.exit_code == 2 and result.stdout.is_empty() }
  })
}

test "a crash or a failing disk leaves the old notes or the new" with scenarios {
  with_notes(edited(), () => check_all_or_nothing("mark n.md", reads: ["status n.md"]))
}

test "two commands at once act as if one ran after the other" with scenarios {
  other = each("mark n.md", "status n.md")
  with_notes(edited(), () => check_concurrent("mark n.md", other, busy: ["changed meanwhile"]))
}

fn with_home(scene: fn()) {
  scenarios.run(main, autostart: false, settings: ["HOME=/me"], files: [("n.md", "")], scene)
}

test "a keeper with nothing to keep ends by itself" with scenarios {
  with_home(() => { expect start_command("keep n.md").wait_for_exit(2m) == 0 })
}

test "a folder isn't taken for notes" with scenarios {
  with_home(() => {
    expect run_command("run .")
      == CommandResult { exit_code: 2, stderr: "livenotes: .: it's a folder\n" }
  })
}

test "with no keeper, ask starts none" with scenarios {
  with_home(() => {
    write_file("/proc/version", "")  // Keepers are looked for in /proc.
    expect run_command("ask n.md python 1")
      == CommandResult { exit_code: 2, stderr: "livenotes: n.md: python isn't running\n" }
  })
}
