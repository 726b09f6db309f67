#!/usr/bin/env python3
"""Runs bash in consoles, for a user who has a long shell history. It has to be left alone."""
from harness import *

require("bash")
os.mkdir("home")
os.environ["HOME"] = os.path.abspath("home")
for variable in "HISTFILE", "HISTSIZE", "HISTFILESIZE":
    os.environ.pop(variable, None)

history = "".join(f"{n}\n" for n in range(5000))
with open("home/.bash_history", "w") as file:
    file.write(history)

with sh_as("bash"):
    equal(run_afresh(block("sh run", "echo hi")), current("hi"))
equal(read("home/.bash_history").count("\n"), 5000)

found = run_afresh(
    block("sh run", "seq 5000 > .bash_history\nHOME=$PWD bash --norc\necho hi\nexit"),
    block("sh run", "seq 5000 | cmp - .bash_history"),
)
equal(found, current("hi\nexit", ""))
