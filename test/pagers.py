#!/usr/bin/env python3
"""Starts runs with a pager set. No snippet may wait at it."""
from unittest.mock import patch
from harness import *


def results_with(settings, *blocks):
    with patch.dict(os.environ, settings):
        return run_afresh(*blocks)


[(mark, text)] = results_with({"MANPAGER": "less -R"}, block("python run", "help(len)"))
equal((mark, text.split("\n")[0]), ("current", "Help on built-in function len in module builtins:"))

# Whichever variable names the pager, and whichever console runs the program, it makes no difference.
blocks = [
    block("own define", "like: python"),
    block("own run", "help(len)"),
    block("sh run", "python3 -m pydoc len"),
    block("sqlite run", ".system python3 -m pydoc len"),
    block("sh run", "git -p config --file /dev/null --default text --get a.b"),
]
usual = results_with({}, *blocks)
equal(usual, current(text, text, text, "text"))
for variable in ["PAGER", "MANPAGER", "GIT_PAGER"]:
    equal((variable, results_with({variable: "cat; read key < /dev/tty"}, *blocks)), (variable, usual))
