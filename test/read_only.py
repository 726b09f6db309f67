#!/usr/bin/env python3
"""Runs notes that are read-only. They're left as they are, even for root."""
from harness import *


def refused(command):
    before = read(), os.stat("n.md").st_ino
    done = subprocess.run([PROGRAM, command, "n.md"], capture_output=True, text=True, timeout=100)
    equal((done.returncode, done.stdout, "read-only" in done.stderr), (2, "", True))
    equal((read(), os.stat("n.md").st_ino), before)


write(block("sh run", "echo once >> log; echo 42"), block("result current 00", "old"))
os.chmod("n.md", 0o444)
for command in "run", "mark", "run":
    refused(command)

# Once writing is allowed, no work is repeated.
os.chmod("n.md", 0o644)
livenotes("run", "n.md")
equal((results(), read("log")), (current("42"), "once\n"))

# With nothing to write, they're as good as any notes.
os.chmod("n.md", 0o444)
for command in "run", "mark", "status":
    equal(livenotes(command, "n.md"), "1 of 1 result current\n")

# They may become read-only during the run.
os.chmod("n.md", 0o644)
write(block("sh run", "chmod a-w n.md"))
refused("run")
