#!/usr/bin/env python3
"""Has each built-in console print the same drawn bytes, which may end anywhere in a line or in an
escape sequence. The result has to be what a person saw before the console's next prompt."""
import random
from harness import *

rng = random.Random(1)

# How the output ends, and what can be seen of that.
endings = {
    "50%": "50%", "50%\n": "50%", "50%\r": "50%", "50%\r\r": "50%", "10%\r50%\r": "50%", "50%\r\n": "50%",
    "50%\b": "50", "50%\r\a": "50%", "50%\r\033[K": "50%", "50%\033": "50%", "50%\033[": "50%",
    "50%\033]0;title": "50%",
}


def in_bc(text):
    """bc has no way to write ESC, and a snippet can't hold one."""
    return None if "\033" in text else 'print "' + repr(text)[1:-1].replace("x08", "b").replace("x07", "a") + '"'


def in_sh(text):
    return "printf '" + "".join(f"\\{ord(c):03o}" for c in text) + "'"


printers = {
    "bc": in_bc,
    "python": lambda text: f"print({text!r}, end='')",
    "sh": in_sh,
    "sqlite": lambda text: f".separator | ''\nselect char({', '.join(str(ord(c)) for c in text)});",
}

for name, printer in printers.items():
    cases = [("a\n" * rng.randrange(3), ending) for ending in rng.sample([*endings] * 3, 3 * len(endings))]
    cases = [(printer(above + ending), above + endings[ending]) for above, ending in cases if printer(ending)]
    write(block("calc define", f"like: {name}"), *[block("calc run", snippet) for snippet, _ in cases])
    livenotes("run", "n.md")
    equal((name, results()), (name, current(*[seen for _, seen in cases])))
