#!/usr/bin/env python3
"""Runs sh snippets that change the shell's prompts."""
from harness import *


def run(*blocks, code=0):
    write(*blocks)
    said = livenotes("run", "n.md", code=code)
    livenotes("stop", "n.md")
    return said


def sh(*snippets):
    return [block("sh run", snippet) for snippet in snippets]


lab = 'PS1="(lab) $PS1"'

# An environment's name is in no result, so another console can calculate with one.
run(
    block("sh run", "python3 -m venv --without-pip v\n. v/bin/activate"),
    block("sh run n", "python -c 'print(6 * 7)'"),
    block("bc run", "{{=n}} + 1"),
    block("sh run", "deactivate\necho done"),
)
equal(results(), current("", "42", "43", "done"))

run(*sh(lab, "echo a\necho b"))
equal(results(), current("", "a\nb"))

run(*sh('PS2="more $PS2"', "for i in 1 2\ndo echo $i\ndone"))
equal(results(), current("", "1\n2"))

# What a snippet prints stays, even if it's the same text or has no line ending.
run(*sh(lab, "echo '(lab) x'\nprintf '(lab) '\necho y", "printf 42", "printf '(lab) '"))
equal(results(), current("", "(lab) x\n(lab) y", "42", "(lab)"))

run(block("lab define", "like: sh"), block("lab run", f"{lab}\nfalse"), block("lab run", "echo $?"))
equal(results(), current("", "1"))

said = run(*sh(lab, "if true; then"), code=1)
assert said.endswith("n.md:6: sh: unfinished\n1 of 2 results current\n"), said
equal(results(), [("current", ""), ("unfinished", "")])
