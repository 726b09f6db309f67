#!/usr/bin/env python3
"""Runs bash in consoles, for a user who has a long shell history. It has to be left alone."""
from itertools import product
from harness import *

require("bash")
os.mkdir("home")
os.environ["HOME"] = os.path.abspath("home")
for variable in "HISTFILE", "HISTSIZE", "HISTFILESIZE":
    os.environ.pop(variable, None)

history = "".join(f"{n}\n" for n in range(5000))
with open("home/.bash_history", "w") as file:
    file.write(history)

with sh_as("bash"):
    equal(run_afresh(block("sh run", "echo hi")), current("hi"))
equal(read("home/.bash_history").count("\n"), 5000)

found = run_afresh(
    block("sh run", "seq 5000 > .bash_history\nHOME=$PWD bash --norc\necho hi\nexit"),
    block("sh run", "seq 5000 | cmp - .bash_history"),
)
equal(found, current("hi\nexit", ""))

# However a shell is started and ended, and whatever the user has exported, nothing at home changes.
for name in ".sh_history", ".history", "named":
    with open(f"home/{name}", "w") as file:
        file.write(history)


def at_home():
    return {each.name: (each.stat().st_size, each.stat().st_mtime_ns) for each in os.scandir("home")}


untouched = at_home()
defined = [
    block("lab define", "like: sh"),
    block("own define", "like: sh\ncommand: PS1='{token}>' PS2='{token}+' bash --norc"),
]
starts = [
    ("sh", ":"), ("lab", ":"), ("own", ":"), ("sh", "bash --norc"), ("lab", "exec bash --norc"), ("sh", "sh\nbash --posix"),
    ("python", "import os; os.system('echo pwd | bash --norc -i')"), ("sqlite", ".system echo pwd | bash --norc -i"),
]
exports = [{}, {"HISTFILE": os.path.abspath("home/named"), "HISTFILESIZE": "10"}]
for shell, exported, (console, opening) in product(["sh", "bash"], exports, starts):
    for ending in ["", "history -a", "exit"] if console in ("sh", "lab", "own") else [""]:
        with sh_as(shell), patch.dict(os.environ, exported):
            [(mark, _), *_] = run_afresh(*defined, block(f"{console} run", opening), block(f"{console} try", ending))
        assert (mark, at_home()) == ("current", untouched), (shell, exported, read(), at_home())

# In sh, no line is saved even if a snippet names the history file again, as a startup file may.
with sh_as("bash"):
    equal(run_afresh(block("sh run", "HISTFILE=~/.bash_history\nbash --norc\necho hi\nexit")), current("hi\nexit"))
equal(at_home(), untouched)
