#!/usr/bin/env python3
"""Runs the built-in python among a researcher's own modules."""
import sys
from harness import *


def module(name):
    with open(f"{name}.py", "w") as file:
        file.write(f"print('my {name}')\n")


module("code")
write(block("python run", "1"), block("python run", "import code"))
livenotes("run", "n.md")
equal(results(), current("1", "my code"))

# Whatever they're called, none is run unasked, and each is imported just when python would import it.
for name in sys.stdlib_module_names:
    module(name)
livenotes("stop", "n.md")
lines = [f"import {name}" for name in sorted(sys.stdlib_module_names)]
usual = subprocess.run(["python3", "-c", "\n".join(lines)], capture_output=True, text=True, check=True)
write(block("python run", "1"), block("python run", "\n".join(lines)))
livenotes("run", "n.md")
equal(results(), current("1", usual.stdout.strip()))
