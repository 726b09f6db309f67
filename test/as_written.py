#!/usr/bin/env python3
"""Runs sh lines that bash would treat specially at a prompt. They mean what they do in a script."""
import random
import string
from harness import *

rng = random.Random(1)

require("bash")
os.environ["HOME"] = os.getcwd()

# For each way to get bash: what sh is, and the snippet that comes first.
ways = [("bash", ":"), ("sh", "bash --norc")]

for shell, opening in ways:
    with sh_as(shell):
        found = run_afresh(
            block("python run c", "print('Sheet1!B2')"),
            block("sh run", opening),
            block("sh run", "cell=none\ncell={{=c}}\necho $cell\necho wow!!"),
            block("sh run", "echo a >> log\n^a^b"),
        )
    equal((found[:3], found[3][0], read("log")), (current("Sheet1!B2", "", "Sheet1!B2\nwow!!"), "error", "a\n"))
    os.remove("log")

# Drawn lines have any character, in any place. Each has to print just what it does in a script.
plain = [*"!!!^^#%+,-./:=@_~aé1\t ", "!!", "!-1", "!$,", "!#", "!e", "!?a?"]


def text(choices):
    return "".join(rng.choices(choices, k=rng.randint(1, 5)))


def line():
    anything = [each for each in plain + [*string.punctuation] if each != "'"]
    return rng.choice([
        f"echo x{text(plain)}", f'echo "x{text(plain)}"', f"printf '%s\\n' '{text(anything)}'",
        f'echo "$(echo "x{text(plain)}")"', f"echo 'a\n{text(plain)}'", f'echo "a\n{text(plain)}"',
        f"cat <<E\n{text(plain)}\nE", f"^{text(['a', 'e', '^'])} 2>/dev/null; echo $?", "!e 2>/dev/null; echo $?",
        "! echo a; echo $?", f"echo a \\\nx{text(plain)}", "fc -s 2>/dev/null; echo end",
    ])


def printed_in_a_script(snippets):
    with open("script", "w") as file:
        file.write("".join(f"{each}\nprintf '\\0'\n" for each in snippets))
    replies = subprocess.run(["bash", "script"], capture_output=True, text=True).stdout.split("\0")[:-1]
    return ["\n".join(each.rstrip() for each in reply.rstrip().split("\n")) for reply in replies]


ways += [("bash", "sh"), ("sh", "exec bash --norc"), ("bash", "set -H"), ("sh", "bash --norc\nbash --norc +m")]
for shell, opening in ways * 2:
    snippets = ["\n".join(line() for _ in range(4)) for _ in range(15)]
    with sh_as(shell):
        found = run_afresh(block("lab define", "like: sh"), *[block("lab run", each) for each in [opening, *snippets]])
    for snippet, result, expected in zip([opening, *snippets], found, current("", *printed_in_a_script(snippets)), strict=True):
        assert result == expected, (shell, opening, snippet, result, expected)
