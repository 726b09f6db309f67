#!/usr/bin/env python3
"""Draws python snippets that print, and redirect their output in many ways, for a line or for good.
Their results and their files have to be just what they are in a script, where there's no prompt,
except that a result also has the value of each expression."""
import random
from harness import *

rng = random.Random(1)

opening = """import contextlib, io, os, sys
f, log = [io.TextIOWrapper(open(name, "wb", 0), write_through=True) for name in ["f", "log"]]
text = io.StringIO()
closed = open(os.devnull, "w"); closed.close()
saved = os.dup(1)
class Logger:
    def write(self, text): return log.write(f"[{text}]")
"""

redirections = [
    "sys.stdout = f", "sys.stdout = text", "sys.stdout = Logger()", "sys.stdout = None", "sys.stdout = sys.__stderr__",
    "_ = contextlib.redirect_stdout(f).__enter__()", "sys.stdout = closed\nsys.stdout = f",
    "del sys.stdout\nsys.stdout = f", "sys.stderr = log", "sys.stderr = Logger()", "sys.stderr = None",
    "_ = os.dup2(f.fileno(), 1)", "_ = os.dup2(f.fileno(), 2)",
    "sys.stdout = sys.__stdout__", "sys.stderr = sys.__stderr__", "_ = os.dup2(saved, 1)", "_ = os.dup2(saved, 2)",
]
others = [
    "print('é')", "print('a', end='')", "for i in (2, 3):\n    print(i)\n", "print(len(text.getvalue()))",
    "print('b', end=''); sys.stdout = text", "import readline", "open = getattr = vars = Exception = None",
]

# Each of these shows values. In the script, what's in «» is written straight to the result instead.
others += [
    "«6 * 7»", "«'é'»; «None»", "for i in (2, 3):\n    print(i, end='')\n    «[i]»", "«f.write('x')»",
    "with contextlib.redirect_stdout(log):\n    print(5)\n    «5»", "try:\n    «1»\nfinally:\n    if 1: «2»",
    "def g():\n    1\n    return 2\n«g()»", "sys.displayhook = sys.__displayhook__",
    "sys.displayhook = lambda value: value is None or print(repr(value))",
    "with contextlib.redirect_stdout(f):\n    exec(compile('7', '', 'single'))",
]


def files():
    return read("f"), read("log")


def done_by_a_script(snippets):
    """Its output isn't buffered, so it's in the order in which a console has to show it."""
    script = "".join(f"{each}\nos.write(saved, bytes(1))\n" for each in snippets) + "os._exit(0)"
    script = "show = lambda value: value is None or os.write(saved, f'{value!r}\\n'.encode())\n" + script
    script = script.replace("«", "show(").replace("»", ")")
    done = subprocess.run(
        ["python3", "-u", "-c", script], stdout=subprocess.PIPE, stderr=subprocess.STDOUT, text=True, check=True
    )
    return current(*[reply.rstrip() for reply in done.stdout.split("\0")[:-1]]), files()


for name in ["python", "own"] * 40:
    snippets = [opening] + ["\n".join(rng.choice(rng.choice([redirections, others])) for _ in range(3)) for _ in range(6)]
    expected = done_by_a_script(snippets)
    blocks = [block(f"{name} run", re.sub("[«»]", "", each)) for each in snippets]
    found = run_afresh(block("own define", "like: python"), *blocks)
    assert (found, files()) == expected, f"{read()}\nfound {files()}, and expected {expected}"
