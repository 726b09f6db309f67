#!/usr/bin/env python3
"""Runs the built-in python among a researcher's own modules."""
from harness import *


def module(name):
    with open(f"{name}.py", "w") as file:
        file.write(f"print('my {name}')\n")


module("code")
write(block("python run", "1"), block("python run", "import code"))
livenotes("run", "n.md")
equal(results(), current("1", "my code"))
