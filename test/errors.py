#!/usr/bin/env python3
"""Runs whole notes with errors in them, through several consoles, and checks what's reported."""
from harness import *


def check(lines, *blocks):
    """Runs these notes, checks the lines that are reported, and returns the results."""
    write(*blocks)
    equal(report("run"), (0 if len(lines) == 1 else 1, lines))
    livenotes("stop", "n.md")
    return results()


# Valid python is taken as it's written.
found = check(
    ["1 of 1 result current"],
    block(
        "python run",
        "def f(x):\n    y = x * 2\n\n    return y + 1\ndef g(): return 5\nt = 0\nfor i in range(4):\n    t += i\n"
        "f(3)\nif t > 9:\n    t = 0\n\nelse:\n    t += g()\nt",
    ),
)
equal(found, current("7\n11"))

# An error replaces the old text, ends with its message, and no later line runs.
found = check(
    ["n.md:6: python: error", "2 of 3 results current"],
    block("python run", "x = 1"),
    block("python run", 'print("x was", x)\n\nx = int("3.5")\nopen("after", "w")\nprint("x is", x)'),
    block("result stale 0123456789abcdef", "old text"),
    block("sh run", "echo on"),
)
printed = (
    'x was 1\nTraceback (most recent call last):\n  File "<console>", line 3, in <module>\n'
    "ValueError: invalid literal for int() with base 10: '3.5'"
)
equal(found, [("current", ""), ("error", printed), ("current", "on")])
assert not os.path.exists("after") and "old text" not in read()

# An error holds up its console and what quotes it, and no other.
check(
    [
        "n.md:1: sh: error",
        "n.md:9: sh: no result: it follows line 1, which isn't current",
        "n.md:12: bc: error",
        "n.md:21: sqlite: error",
        "n.md:34: calc: no result: it quotes b, which has no current result above it",
        "1 of 6 results current",
    ],
    block("sh run", "echo one\ngrep -q x /dev/null\ntouch after"),
    block("sh run", "touch next"),
    block("bc run b", "6 * 7\n1 / 0\n2"),
    block(
        "sqlite run",
        ".open d.db\ncreate table t(a unique);\ninsert into t values (1);\ninsert into t values (1);\n"
        "insert into t values (2);",
    ),
    block("calc define", "like: bc"),
    block("calc run", "{{=b}} + 1"),
    block("python run", "1"),
)
equal(subprocess.check_output(["sqlite3", "d.db", "select a from t"], text=True), "1\n")
assert not os.path.exists("after") and not os.path.exists("next")

# Warnings, failed jobs and output that looks like an error aren't errors.
found = check(
    ["5 of 5 results current"],
    block(
        "python run",
        'import threading, traceback, warnings\nwarnings.warn("careful")\ntry:\n    1 / 0\n'
        "except ZeroDivisionError:\n    traceback.print_exc()\n\nt = threading.Thread(target=lambda: 1 / 0)\n"
        "t.start()\nt.join()",
    ),
    block("sh run", "false || true\nfalse; echo $?\necho 'sh: 1: x: not found' >&2\nfalse &\nwait"),
    block("bc run", "2 ^ 1.5"),
    block("bc run", 'print "Runtime error (func=(main), adr=3): Divide by zero\\n"\n1'),
    block("sqlite run", "select 'Parse error near line 1: no such column: x';\nselect 2;"),
)
equal([found[1], *found[3:]], current(
    "1\nsh: 1: x: not found",
    "Runtime error (func=(main), adr=3): Divide by zero\n1",
    "Parse error near line 1: no such column: x\n2",
))

# Under `try`, errors are part of the reply, which can be quoted.
found = check(
    ["9 of 9 results current"],
    block("python try", "x = 1\n1 / 0\nx = 2"),
    block("python run p", "x"),
    block("lab define", "like: sh"),
    block("lab try t", 'PS1="(lab) $PS1"\n(echo a; exit 3) &\nwait $!\necho $?\nfalse'),
    block("lab run s", "# How did that end?\n\necho $?"),
    block("bc try", "1 / 0\ny = 4"),
    block("bc run b", "y"),
    block("sqlite try", "select nope;\ncreate table t as select 5;"),
    block("sqlite run q", "select * from t;"),
    block("python run", 'print({{=p}}, """{{=t}}""", {{=s}}, {{=b}}, {{=q}}, sep="|")'),
)
equal(found[-1:], current("2|a\n3|1|4|5"))

# A snippet that stops short is unfinished, and none of one with a syntax error runs.
check(
    ["n.md:4: scratch: unfinished", "n.md:9: python: error", "1 of 3 results current"],
    block("scratch define", "like: python"),
    block("scratch run", "for i in range(3):"),
    block("python run", 'open("made", "w").close()\nx = = 2'),
    block("sh run", "echo on"),
)
assert not os.path.exists("made")

# A failed line of sh holds up the snippet that would ask for its status.
check(
    [
        "n.md:4: lab: error",
        "n.md:10: lab: no result: it follows line 4, which isn't current",
        "n.md:13: python: no result: it quotes r, which has no current result above it",
        "0 of 3 results current",
    ],
    block("lab define", "like: sh"),
    block("lab run", 'PS1="(lab) $PS1"\nfalse'),
    block("lab run r", "echo $?"),
    block("python run", "{{=r}}"),
)

# So does waiting for a job that failed.
check(
    [
        "n.md:6: sh: error",
        "n.md:14: python: no result: it quotes r, which has no current result above it",
        "1 of 3 results current",
    ],
    block("sh run", 'PS1="(lab) $PS1"'),
    block("sh run r", "(echo a; exit 3) &\nwait $!\necho $?"),
    block("python run", "{{=r}}"),
)
