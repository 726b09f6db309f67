#!/usr/bin/env python3
"""Runs whole notes with errors in them, through several consoles, and checks what's reported."""
from harness import *


def check(report, *blocks, command="run", path="n.md"):
    write(*blocks, path=path)
    done = subprocess.run([PROGRAM, command, path], capture_output=True, text=True, timeout=100)
    livenotes("stop", path)
    equal((done.stdout.splitlines(), done.returncode), (report, 0 if len(report) == 1 else 1))


# Valid python is taken as it's written.
check(
    ["2 of 2 results current"],
    block(
        "python run a",
        "def f(x):\n    y = x * 2\n\n    return y + 1\ndef g(): return 5\nt = 0\nfor i in range(4):\n    t += i\n"
        "f(3)\nif t > 9:\n    t = 0\n\nelse:\n    t += g()\nt",
    ),
    block("python run", 'import os\n"""{{=a}}""" == "7\\n11" or os._exit(1)'),
)

# An error replaces the old text, and no later line runs.
check(
    ["n.md:6: python: error", "2 of 3 results current"],
    block("python run", "x = 1"),
    block("python run", 'print("x was", x)\n\nx = int("3.5")\nopen("after", "w")\nprint("x is", x)'),
    block("result stale 0123456789abcdef", "old text"),
    block("sh run", "test ! -e after || exit 1"),
)

# That result has its mark, and ends with the message.
check(
    ["2 of 2 results current"],
    block(
        "sh run r",
        "grep -o -e 'result [a-z]*' -e '^x was 1$' -e 'line 3,' -e '^ValueError' -e '^x is' -e 'old text' n.md",
    ),
    block(
        "python run",
        "import os\n"
        '"""{{=r}}""" == "result current\\nresult error\\nx was 1\\nline 3,\\nValueError\\nresult current" or os._exit(1)',
    ),
    path="look.md",
)

# An error holds up its console and what quotes it, and no other.
check(
    [
        "n.md:1: sh: error",
        "n.md:9: sh: no result: it follows line 1, which isn't current",
        "n.md:12: bc: error",
        "n.md:21: sqlite: error",
        "n.md:34: calc: no result: it quotes b, which has no current result above it",
        "1 of 6 results current",
    ],
    block("sh run", "echo one\ngrep -q x /dev/null\ntouch after"),
    block("sh run", "touch next"),
    block("bc run b", "6 * 7\n1 / 0\n2"),
    block(
        "sqlite run",
        ".open d.db\ncreate table t(a unique);\ninsert into t values (1);\ninsert into t values (1);\n"
        "insert into t values (2);",
    ),
    block("calc define", "like: bc"),
    block("calc run", "{{=b}} + 1"),
    block(
        "python run",
        "import os, subprocess\n"
        'subprocess.getoutput("sqlite3 d.db \'select a from t\' < /dev/null") == "1" or os._exit(1)\n'
        'not os.path.exists("after") or os._exit(1)\nnot os.path.exists("next") or os._exit(1)',
    ),
)

# Warnings, failed jobs and output that looks like an error aren't errors.
check(
    ["6 of 6 results current"],
    block(
        "python run",
        'import threading, traceback, warnings\nwarnings.warn("careful")\ntry:\n    1 / 0\n'
        "except ZeroDivisionError:\n    traceback.print_exc()\n\nt = threading.Thread(target=lambda: 1 / 0)\n"
        "t.start()\nt.join()",
    ),
    block("sh run s", "false || true\nfalse; echo $?\necho 'sh: 1: x: not found' >&2\nfalse &\nwait"),
    block("bc run", "2 ^ 1.5"),
    block("bc run b", 'print "Runtime error (func=(main), adr=3): Divide by zero\\n"\n1'),
    block("sqlite run q", "select 'Parse error near line 1: no such column: x';\nselect 2;"),
    block(
        "python run",
        'import os\n"""{{=s}}""" == "1\\nsh: 1: x: not found" or os._exit(1)\n'
        '"""{{=b}}""" == "Runtime error (func=(main), adr=3): Divide by zero\\n1" or os._exit(1)\n'
        '"""{{=q}}""" == "Parse error near line 1: no such column: x\\n2" or os._exit(1)',
    ),
)

# Under `try`, errors are part of the reply.
check(
    ["9 of 9 results current"],
    block("python try", "x = 1\n1 / 0\nx = 2"),
    block("python run p", "x"),
    block("lab define", "like: sh"),
    block("lab try t", 'PS1="(lab) $PS1"\n(echo a; exit 3) &\nwait $!\necho $?\nfalse'),
    block("lab run s", "# How did that end?\n\necho $?"),
    block("bc try", "1 / 0\ny = 4"),
    block("bc run b", "y"),
    block("sqlite try", "select nope;\ncreate table t as select 5;"),
    block("sqlite run q", "select * from t;"),
    block(
        "python run",
        'import os\n"""{{=p}}""" == "2" or os._exit(1)\n"""{{=t}}""" == "a\\n3" or os._exit(1)\n'
        '"""{{=s}}""" == "1" or os._exit(1)\n"""{{=b}}""" == "4" or os._exit(1)\n"""{{=q}}""" == "5" or os._exit(1)',
    ),
)

# A snippet that stops short is unfinished, and none of one with a syntax error runs.
check(
    ["n.md:4: scratch: unfinished", "n.md:9: python: error", "1 of 3 results current"],
    block("scratch define", "like: python"),
    block("scratch run", "for i in range(3):"),
    block("python run", 'open("made", "w").close()\nx = = 2'),
    block("sh run", "test ! -e made || exit 1"),
)

# A failed line of sh holds up the snippet that would ask for its status.
check(
    [
        "n.md:4: lab: error",
        "n.md:10: lab: no result: it follows line 4, which isn't current",
        "n.md:13: python: no result: it quotes r, which has no current result above it",
        "0 of 3 results current",
    ],
    block("lab define", "like: sh"),
    block("lab run", 'PS1="(lab) $PS1"\nfalse'),
    block("lab run r", "echo $?"),
    block("python run", 'import os\n"""{{=r}}""" == "1" or os._exit(1)'),
)

# So does waiting for a job that failed.
check(
    [
        "n.md:6: sh: error",
        "n.md:14: python: no result: it quotes r, which has no current result above it",
        "1 of 3 results current",
    ],
    block("sh run", 'PS1="(lab) $PS1"'),
    block("sh run r", "(echo a; exit 3) &\nwait $!\necho $?"),
    block("python run", 'import os\n"""{{=r}}""" == "a\\n3" or os._exit(1)'),
)
