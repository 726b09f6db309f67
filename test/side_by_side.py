#!/usr/bin/env python3
"""Runs notes in which consoles of every kind are driven side by side, and checks what's reported."""
from harness import *

# Consoles with prompts or a probe of their own notice no errors, and can be quoted like any other.
write(
    block("plain define", "command: python3 -q -I\nprompt: >>>\ncontinuation: ..."),
    block("db define", "like: sqlite\ncommand: sqlite3 -batch"),
    block("plain run a", "for i in 1, 2:\n    print(i)"),
    block("db run", "select nope;"),
    block("db run b", "select 3;"),
    block("python run", 'assert """{{=a}}""" == "1\\n2" and {{=b}} == 3'),
)
equal(report("run", "--timeout", "8s"), (0, ["4 of 4 results current"]))
listing = [
    "plain: can carry on", "   1 | for i in 1, 2:", "     |     print(i)",
    "db: can carry on", "   1 | select nope;", "   2 | select 3;",
    "python: can carry on", '   1 | assert """1', '     | 2""" == "1\\n2" and 3 == 3',
]
equal(report("consoles"), (0, listing))
equal(report("stop"), (0, ["stopped"]))

# sqlite's errors are told from its exits, and a long line of sh sees the status that a `try` left.
with open("open.sql", "w") as file:
    file.write(".open nodir/lab.db\n")
write(
    block("sqlite run", ".read open.sql\n.shell touch after"),
    block("db define", "like: sqlite"),
    block("db run", ".exit 1"),
    block("python run w", "print('é' * 3000)"),
    block("sh try", "(exit 2)"),
    block("sh run", "test $?$(printf %s {{=w}} | wc -c) = 26000\ntest ! -e after"),
)
equal(report("run", "--timeout", "8s"), (1, ["n.md:1: sqlite: error", "n.md:11: db: exited", "3 of 5 results current"]))
livenotes("stop", "n.md")

# A reply that's too long holds up its own console, and no other.
write(block("sh run", "seq 10000"), block("sh run", "echo later"), block("bc run", "6 * 7"))
held_up = [
    "n.md:1: sh: interrupted", "n.md:6: sh: no result: it follows line 1, which isn't current", "1 of 3 results current",
]
equal(report("run", "--max-reply", "1000", "--timeout", "8s"), (1, held_up))
