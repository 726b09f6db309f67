#!/usr/bin/env python3
"""Runs the built-in python with its output redirected, and among a researcher's own modules."""
import sys
from harness import *

# A file that's left in place of sys.stdout gets what's printed, and no prompt.
write(
    block("python run", 'import sys\nf = open("o.txt", "w")\nsys.stdout = f\nprint(1)'),
    block("python run", "for i in (2, 3):\n    print(i)\n\nsys.stdout = sys.__stdout__\nf.close()\nprint(4)"),
    block("sh run", "cat o.txt"),
)
livenotes("run", "n.md")
equal(results(), current("", "4", "1\n2\n3"))

# If it's never put back, what's printed has reached the file by the snippet's end.
write(block("python run", 'import sys\nsys.stdout = open("o.txt", "w")\nprint(5)'))
livenotes("run", "n.md")
equal((results(), read("o.txt")), (current(""), "5\n"))

# A value goes in the result, and not in the file.
rows = """import contextlib, csv, sys
with open('out.csv', 'w') as f, contextlib.redirect_stdout(f):
    w = csv.writer(sys.stdout)
    for row in [(1, 2), (30, 40)]:
        w.writerow(row)"""
found = run_afresh(block("python run", rows), block("python run", "sys.stdout = open('log', 'w')\nprint('hello')\n6 * 7"))
equal((found, read("out.csv"), read("log")), (current("5\n7", "42"), "1,2\n30,40\n", "hello\n"))

# Meanwhile, all that a thread prints goes on reaching the file.
beside = """import sys, threading
sys.stdout = open('log', 'w')
t = threading.Thread(target=lambda: [print(n) for n in range(100_000)])
t.start()
while t.is_alive(): 'a'
"""
[(mark, text)] = run_afresh(block("python run", beside))
equal((mark, set(text.split()) - {"'a'"}, read("log").split()), ("current", set(), [str(n) for n in range(100_000)]))


def module(name):
    with open(f"{name}.py", "w") as file:
        file.write(f"print('my {name}')\n")


module("code")
write(block("python run", "1"), block("python run", "import code"))
livenotes("run", "n.md")
equal(results(), current("1", "my code"))

# Whatever they're called, none is run unasked, and each is imported just when python would import it.
for name in sys.stdlib_module_names:
    module(name)
livenotes("stop", "n.md")
lines = [f"import {name}" for name in sorted(sys.stdlib_module_names)]
usual = subprocess.run(["python3", "-c", "\n".join(lines)], capture_output=True, text=True, check=True)
write(block("python run", "1"), block("python run", "\n".join(lines)))
livenotes("run", "n.md")
equal(results(), current("1", usual.stdout.strip()))
