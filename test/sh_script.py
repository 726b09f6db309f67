#!/usr/bin/env python3
"""Draws sh snippets that print and change the prompts. A current result has to be just what its
snippet prints in a script, where the shell shows no prompts at all."""
import random
import shlex
import sys
from harness import *

rng = random.Random(1)

# Prompts and output are made of the same pieces, as printf reads them.
pieces = ["(lab) ", "a", "42", " ", r"\n", r"\t", "é", ">", "+", "<", "*", "=", ".", "'", '"', r"\033[1m"]
only_in_prompts = [r"\r", r"\b", r"\033]0;title\007", "$ ", r"\\[", "$PWD ", "$? ", "$(echo x)", "`echo y`"]
never_the_same = ["$((drawn += 1)) ", "$(date +%%N)"]


def text(choices):
    return shlex.quote("".join(rng.choices(choices, k=rng.randrange(4))))


def put_in_front():
    name = rng.choice(["PS1", "PS2"])
    front = text(pieces + only_in_prompts + never_the_same)
    return f'front=$(printf {front}; echo .); {name}="${{front%.}}${name}"'


def change_otherwise():
    name, other = rng.sample(["PS1", "PS2"], 2)
    return rng.choice([
        f"{name}='$ '", f"{name}=", f"unset {name}", f'{name}="${name} x"', f'{name}="${name} "',
        f'{name}="x ${other}"', f'{name}="${other}${name}"', f'{name}="${name} x ${name}"',
        f'{name}="x ${{{name}#?}}"', f'eval "{name}=\\"x ${name}\\""',
        f"{name}='$(echo oops >&2)'${name}", f"{name}=${name}'$(echo oops >&2)'",
    ])


def command(changes):
    return rng.choice([
        *changes,
        lambda: f"printf {text(pieces)}",
        lambda: f"printf {text(pieces)} >&2",
        lambda: f"(exit {rng.randrange(3)})",
        lambda: "echo $?",
        lambda: "PS1=$first PS2=$second",
        lambda: f"for i in 1 2\ndo {command(changes)}\ndone",
        lambda: "cat <<E\n(lab) $?\n\nE",
        lambda: "echo 'a\nb' \\\nc",
    ])()


def draw(changes, count):
    drawn = ["\n".join(command(changes) for _ in range(rng.randint(1, 3))) for _ in range(count)]
    return ["first=$PS1 second=$PS2", *drawn]


def printed_in_a_script(snippets):
    script = 'end() { printf "\\0"; return $1; }\n' + "".join(f"{each}\nend $?\n" for each in snippets)
    done = subprocess.run(["sh", "-c", script], stdout=subprocess.PIPE, stderr=subprocess.STDOUT)
    replies = done.stdout.decode().replace("\033[1m", "").split("\0")[:-1]
    return ["\n".join(line.rstrip() for line in reply.rstrip().split("\n")) for reply in replies]


def compare(snippets, may_be_unfinished):
    found = run_afresh(*[block("sh try", each) for each in snippets])
    expected = current(*printed_in_a_script(snippets))
    if may_be_unfinished and ("unfinished", "") in found:
        expected[found.index(("unfinished", "")):] = [("unfinished", "")]
    assert found == expected, f"{read()}\nexpected {expected}"


for _ in range(40):
    compare(draw([put_in_front] * 3, 8), may_be_unfinished=False)

for _ in range(25):
    compare(draw([put_in_front, change_otherwise, change_otherwise], 3), may_be_unfinished=True)

# A prompt within an alias doesn't end the snippet, in whichever way the next line waits.
waits = [
    "sleep 0.2", "sleep 0.2 | cat", "x=$(sleep 0.2)", "sleep 0.2 > fifo & read x < fifo",
    "sleep 0.2 > fifo & cat fifo",
    *[
        f'{sys.executable} -c "import os, select; pipe = os.pipe()[0]; {call}"'
        for call in ["select.select([pipe], [], [], 0.2)", "select.poll().poll(200)", "select.epoll().poll(0.2)"]
    ],
]
os.mkfifo("fifo")
for wait in waits:
    alias = "alias several=" + shlex.quote(f"echo a\n{wait}\necho b")
    compare([rng.choice([":", 'PS1="(lab) $PS1"']), alias, "several", "echo c"], may_be_unfinished=False)
