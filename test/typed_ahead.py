#!/usr/bin/env python3
"""Draws long sqlite snippets that run a program which may read the terminal. If one has a current
result, sqlite has run every line of it."""
import random
import sys
from harness import *

rng = random.Random(1)

# These wait for input, so their snippet is unfinished.
readers = ["read x", "head -c 1", "head -c 22", "head -n 3", "read x < /dev/tty", "x=$(head -c 500)"]

# These take only what's waiting for them already, as ffmpeg does, or nothing.
glance = "import os, select; select.select([0], [], [], 0.05)[0] and os.read(0, 22)"
passers = [f"{sys.executable} -c '{glance}'", "cat < /dev/null", "sleep 1.2"]

runs = []
for n, program in enumerate((readers + passers) * 2):
    with open(f"{n}.sh", "w") as file:
        file.write(f"sleep 0.05; {{ {program}; }} > /dev/null")
    count = rng.choice([1, 60, 200, 2000])
    lines = ["insert into t values(1);"] * count
    lines.insert(rng.randrange(count), f".system sh {n}.sh")
    write(block("sqlite run", "\n".join(["create table t(x);", *lines, "select sum(x) from t;"])), path=f"{n}.md")
    expected = current(str(count)) if program in passers else [("unfinished", "")]
    runs.append((f"{n}.md", start("run", f"{n}.md", "--timeout", "30s"), program, expected))

for path, running, program, expected in runs:
    running.communicate(timeout=100)
    equal((program, results(path)), (program, expected))
