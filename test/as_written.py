#!/usr/bin/env python3
"""Runs sh lines that bash would treat specially at a prompt. They mean what they do in a script."""
from harness import *

require("bash")
os.environ["HOME"] = os.getcwd()

# For each way to get bash: what sh is, and the snippet that comes first.
ways = [("bash", ":"), ("sh", "bash --norc")]

for shell, opening in ways:
    with sh_as(shell):
        found = run_afresh(
            block("python run c", "print('Sheet1!B2')"),
            block("sh run", opening),
            block("sh run", "cell=none\ncell={{=c}}\necho $cell\necho wow!!"),
            block("sh run", "echo a >> log\n^a^b"),
        )
    equal((found[:3], found[3][0], read("log")), (current("Sheet1!B2", "", "Sheet1!B2\nwow!!"), "error", "a\n"))
    os.remove("log")
