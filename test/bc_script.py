#!/usr/bin/env python3
"""Draws bc snippets of any length, some of which come to a read(). Those are unfinished. The rest
have to give just what bc prints for them in a script, with the same errors under `try`."""
import random
from harness import *

rng = random.Random(1)

functions = "define ask() {\n\treturn read()\n}\ndefine twice(x) { return 2 * x; }"
readers = ["x = read()", "read()", "s += ask()", "if (1) {\nx = read()\n}", "for (i = 0; i < 50000; i++) {}; ask()"]
others = [
    "s", "last", "twice(s)", 'print "é\\t", s, "\\n"', '"read()\n"', "if (0) ask()", "/* read()\n*/", "# read()",
    "1 / 0", "1 +", "1 @ 2", "1 : 2", '"a: b\n"', "2 ^ 1.5", "return", "nosuch()", "2 ^ 300", "s += \\\n1", '"interrupted execution.\n"',
    "/*" + " long" * 4000 + "*/", '"' + "long" * 5000 + '\n"',
]


def draw(special):
    lines = [f"s += {n}" for n in range(rng.choice([0, 3, 100, 600, 3000]))]
    for line in special:
        lines.insert(rng.randint(0, len(lines)), line)
    return "\n".join([*lines, "s"])


def printed_in_a_script(snippets):
    """Errors have line numbers, and those count a probe before each snippet."""
    script = "".join(f'print "@end@"\n{each}\n' for each in snippets)
    done = subprocess.run(
        "BC_LINE_LENGTH=0 bc -lq 2>&1", shell=True, input=script, stdout=subprocess.PIPE, text=True, check=True
    )
    return [reply.rstrip() for reply in done.stdout.split("@end@")[1:]]


runs = []
for n, reader in enumerate(readers * 4):
    snippets = [functions, *[draw(rng.choices(others, k=4)) for _ in range(3)]]
    asking = draw([reader, *rng.choices(others, k=2)])
    write(*[block("bc try", each) for each in [*snippets, asking, "1"]], path=f"{n}.md")
    expected = current(*printed_in_a_script(snippets)) + [("unfinished", "")]
    runs.append((f"{n}.md", start("run", f"{n}.md", "--timeout", "30s"), expected))

for path, running, expected in runs:
    running.communicate(timeout=100)
    found = results(path)
    equal([mark for mark, _ in found], [mark for mark, _ in expected])
    equal(found, expected)
