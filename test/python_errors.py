#!/usr/bin/env python3
"""Runs python snippets that are valid only as files, that stop short, and that have errors."""
import random
from harness import *

rng = random.Random(1)


def run(*snippets, verb="run"):
    return run_afresh(*[block(f"python {verb}", each) for each in snippets])


def traceback(*frames, message="ZeroDivisionError: division by zero"):
    lines = [f'  File "<console>", line {line}, in {name}' for line, name in frames]
    return "\n".join(["Traceback (most recent call last):", *lines, message])


# Empty lines end nothing, blocks end with their indentation, and every value is shown.
valid = {
    "def f(x):\n    y = x * 2\n\n    return y + 1\ndef g(): return 5\nf(3)\ng()": "7\n5",
    "t = 0\nfor i in range(4):\n    t += i\nif t > 9:\n    t = 0\n\nelse:\n    t += g()\nt": "11",
    "'first'\nfor i in 1, 2:\n    i\nNone; 3; _ + 1": "'first'\n1\n2\n3\n4",
    "class A:\n    'é'\n\n    1\n# a\n\n    x = '''\n\n'''\nA.x, A.__module__": "('\\n\\n', '__main__')",
    "": "", "# only a comment": "", "1" + " + 1" * 2000: "2001",
    "from __future__ import annotations": "", "def h(x: nope): pass\nh.__annotations__": "{'x': 'nope'}",
    "[name for name in dir() if name in ('serve', 'os', 'sys', 'code')]": "[]",
    "import io, sys\nsys.stdin = io.StringIO('5')\nsys.ps1 = '>>> '\ninput()": "'5'",
}
equal(run(*valid), current(*valid.values()))

# Lines count from the start of the snippet that the code is in.
equal(
    run("x = 1\n\ndef f():\n    return 1 / 0", "print('a', end='')\n\nf()\nopen('after', 'w')", "1"),
    current("") + [("error", "a" + traceback((3, "<module>"), (4, "f")))],
)

# Showing a value adds no frame of the console's own.
equal(run("class A:\n    def __repr__(self): 1 / 0\nA()"), [("error", traceback((3, "<module>"), (2, "__repr__")))])
equal(run("import sys\nsys.displayhook = lambda _: 1 / 0\n1"), [("error", traceback((3, "<module>"), (2, "<lambda>")))])

# Under try, the next statement runs, and the next snippet isn't charged.
equal(
    run_afresh(block("python try", "x = 1\nif x:\n    1 / 0\n    x = 5\n1 / 0; x += 1"), block("python run", "x")),
    current(traceback((3, "<module>")) + "\n" + traceback((5, "<module>")), "2"),
)

# None of a snippet runs if it has a syntax error, or stops short.
for verb, mark in ("run", "error"), ("try", "current"):
    for wrong in ["x = = 2", "x = 1 +", "'abc", " x", "return", "1)", "if x:\ny", "x = = 2\n(1 +"]:
        [(found, text)] = run(f"open('after', 'w')\n{wrong}", verb=verb)
        assert found == mark and re.search(r"line [23]\n(.*\n)*(Syntax|Indentation)Error: .*\Z", text), (wrong, text)
    for short in ["(1 +", "if x:", "def f():\n\n", "try:\n    1", "@property", "'''a", "1 + \\"]:
        equal((short, run(f"open('after', 'w')\n{short}", verb=verb)), (short, [("unfinished", "")]))

# It's an error wherever its message goes.
for hiding in [
    "sys.stderr = open('log', 'w')", "sys.stderr = None", "sys.stderr.close()", "del sys.stderr", "os.close(2)",
    "sys.excepthook = lambda *_: None", "sys.excepthook = lambda *_: 1 / 0; sys.stderr = None",
]:
    equal((hiding, run(f"import os, sys\n{hiding}\nprint(1)\n1 / 0\nopen('after', 'w')")), (hiding, [("error", "1")]))
equal(read("log"), traceback((4, "<module>")) + "\n")
for raised in "KeyboardInterrupt", "GeneratorExit", "SyntaxError", "EOFError":
    equal([mark for mark, _ in run(f"raise {raised}\nopen('after', 'w')")], ["error"])
for verb in "run", "try":
    equal(run("raise SystemExit(1)\nopen('after', 'w')", verb=verb), [("exited", "")])
assert not os.path.exists("after")

# These aren't errors, and a warning is shown once.
found = run(
    "import os, threading, traceback, warnings\nwarnings.warn('careful')",
    "1 is 1",
    "try:\n    1 / 0\nexcept ZeroDivisionError:\n    traceback.print_exc()",
    "t = threading.Thread(target=lambda: 1 / 0)\nt.start()\nt.join()",
    "if os.fork() == 0:\n    1 / 0\nos.wait()[1]",
    "child = os.fork()\nif child: os.wait()[1]",
)
equal([(mark, text.count("Warning:"), text.count("Traceback")) for mark, text in found],
      [("current", 1, 0)] * 2 + [("current", 0, 1)] * 3 + [("current", 0, 0)])
equal((found[4][1][-4:], found[5][1]), ("\n256", "0"))


def draw(depth):
    """Returns the lines of some statements, with empty lines and comments anywhere."""
    lines = []
    for _ in range(rng.randint(1, 3)):
        if depth and rng.random() < 0.6:
            name = f"f{rng.getrandbits(32)}"
            heads, tail = rng.choice([
                (["if n % 2:", "else:"], []), (["for i in 1, 2:"], []), ([f"def {name}():"], [f"{name}()"]),
                (["try:", "except ZeroDivisionError:", "finally:"], []),
            ])
            for head in heads:
                lines += [head, *["    " + line for line in draw(depth - 1)]]
            lines += tail
        else:
            lines.append(rng.choice(["print(n)", "print(n + 1); print('a')", "pass"] * 5 + ["print(1 / 0)"]))
        lines += rng.choices(["", "  ", "# a"], k=rng.randrange(3))
    return [line if line.strip() else rng.choice(["", line]) for line in lines]


# A drawn snippet prints what it does as a file, and fails just if that does.
for _ in range(25):
    snippet = "\n".join([f"n = {rng.randrange(4)}", *draw(3)])
    done = subprocess.run(["python3", "-uc", snippet], stdout=subprocess.PIPE, stderr=subprocess.STDOUT, text=True)
    expected = [("error" if done.returncode else "current", done.stdout.replace("<string>", "<console>").rstrip())]
    assert run(snippet) == expected, f"{read()}\nexpected {expected}"
