#!/usr/bin/env python3
"""Draws bc snippets with errors, warnings and text that looks like them. A result has to be what bc
prints in a script, cut after the first error that it writes to its second stream."""
import random
from harness import *

rng = random.Random(1)

fine = [
    "s", "2 ^ 1.5", "ibase = 1; ibase = A", 'print "Runtime error (func=(main), adr=3): Divide by zero\\n"',
    '"(standard_in) 1: syntax error\n"', 'print "Runtime error (func=f, adr=1)"; 2 ^ 1.5', "looks()", "/* a: b */",
    'print "50%\\r"', 'print "Runtime warning (func=f, adr=1)"', 'print "illegal character: ^A\\n"', "if (0) 1 / 0",
]
failing = [
    "1 / 0", "1 +", "1 1", "1 @ 2", "1 : 2", "return", "nosuch()", "sqrt(-1)", "a[-1]", "print 1, 1 / 0, 2", "divide(0)",
    "for (i = 2; ; i--) 2 / i", "define f(x, x) { return 1; }",
]
# What would happen next makes no difference.
later = ["s", "1 / 0", "while (1) {}", "while (1) 1", "quit", "halt", "read()", "define f() {", '"']
functions = 'define divide(x) { return 1 / x; }\ndefine looks() { print "Runtime error (func=f, adr=1): a\\n"; }'


def in_a_script(lines, messages):
    """The two lines that aren't the snippets' stand for the probes, which errors count."""
    script = "\n".join(["", functions, "", *lines, ""])
    return subprocess.run(
        ["bc", "-lq"], input=script.encode(), stdout=subprocess.PIPE, stderr=messages, env={**os.environ, "BC_LINE_LENGTH": "0"}
    )


def seen(printed):
    lines = [line.rstrip("\r").rpartition("\r")[2].rstrip() for line in printed.decode().split("\n")]
    return "\n".join(lines).rstrip()


for wrong in [*failing * 3, *[None] * 10]:
    lines = [f"s += {n}" for n in range(rng.choice([0, 3, 300]))]
    for line in rng.choices(fine, k=4):
        lines.insert(rng.randint(0, len(lines)), line)
    lines += [wrong] if wrong else []
    messages = in_a_script(lines, subprocess.PIPE).stderr.splitlines()
    errors = [each for each in messages if not each.startswith(b"Runtime warning")]
    equal(bool(errors), bool(wrong))

    # One line may have several errors, and the result ends with the first.
    printed = in_a_script(lines, subprocess.STDOUT).stdout
    last = ("error", seen(printed.rpartition(errors[0])[0] + errors[0])) if wrong else ("current", seen(printed))
    expected = [("current", ""), last]
    rest = rng.choices(later, k=rng.randrange(3)) if wrong else []
    found = run_afresh(block("calc define", "like: bc"), block("calc try", functions), block("calc run", "\n".join(lines + rest)))
    assert found == expected, f"{read()}\nexpected {expected}"

# An error within a definition is one, but a snippet that only stops short is unfinished.
equal([mark for mark, _ in run_afresh(block("bc run", "define f() {\n1 +\n}"))], ["error"])
for short in ["if (1)", "while (0)", '"a', "1 + \\"]:
    equal((short, run_afresh(block("bc run", short))), (short, [("unfinished", "")]))

# The errors of a `try` aren't charged to the next snippet, even from its last line.
for wrong in failing:
    found = run_afresh(block("bc try", f"{functions}\n1 / 0\ny = 4\n{wrong}"), block("bc run", "y"))
    equal((wrong, found[0][0], found[1:]), (wrong, "current", current("4")))
