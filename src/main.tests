// These tests run the real main on a simulated machine.
import server/scenarios { CommandResult, run_command }
import ./samples { block, finished }

fn with_notes(text: Str, scene: fn()) {
  scenarios.run(main, autostart: false, files: [("n.md", text)], scene)
}

test "status passes notes that are all current" with scenarios {
  with_notes(finished(), () => {
    expect run_command("status n.md") == CommandResult { stdout: "3 of 3 results current\n" }
  })
}

test "status says why each result isn't current" with scenarios {
  text = finished().replace("2 + 3", "2 + 4")
    + block("result current 0", "left behind")
    + block("python run", "1")
    + block("sqlite run", "select")
    + block("result unfinished", "")
  expected = """
    n.md:1: bc: stale: it was not produced by the text as it now stands
    n.md:7: bc: stale: it follows line 1, which isn't current
    n.md:13: sh: stale: it quotes five, which has no current result above it
    n.md:19: stale: this result has no snippet directly above it
    n.md:22: python: no result: it hasn't been run
    n.md:25: sqlite: unfinished
    0 of 5 results current

    """
  with_notes(text, () => {
    expect run_command("status n.md") == CommandResult { exit_code: 1, stdout: expected }
  })
}

test "notes that can't be read exit with 2" with scenarios {
  with_notes("```bc run\n", () => {
    expect run_command("status n.md")
      == CommandResult { exit_code: 2, stderr: "livenotes: n.md:1: this block is never closed\n" }
    expect run_command("status x.md")
      == CommandResult { exit_code: 2, stderr: "livenotes: x.md: no such file or folder\n" }
  })
}
