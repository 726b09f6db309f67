#!/usr/bin/env python3
"""Draws snippets whose jobs print before, between and after the prompts, in each built-in console
that can start one. A snippet has to give just what it printed, or be unfinished if it is."""
import random
from harness import *

rng = random.Random(1)

# Some of these look like prompts, or like the spaces and colors that may follow one.
pieces = ["a", "42", " ", "\t", "\n", "é", ">", "+", "<", "$$", '""', ">>> ", "(lab) ", "\033[1m"]


def printer(text, count, delay):
    """A shell command that prints the text `count` times, each in a write of its own."""
    escaped = "".join(f"\\{byte:03o}" for byte in text.encode())
    loop = f"i=0; while [ $i -lt {count} ]; do printf '{escaped}'; i=$((i + 1)); done"
    return f"sleep {delay}; {loop}" if delay else loop


flood = "while :; do printf '~'; done"
trickle = "while :; do printf '~'; sleep 0.02; done"


class Sh:
    name = "sh"
    setups = [
        "", 'PS1="(lab) $PS1"', 'PS1="$PS1 " PS2="$PS2  "', "PS1='$PWD '$PS1 PS2='$? '$PS2",
        r"""plain=$(printf '\033[0m'); PS1="(lab) $PS1"'$plain ' PS2=$PS2$plain""",
    ]
    silent = [":", "", "for i in 1 2\ndo :\ndone", ": 'a\nb'", "sleep 0.01"]
    unfinished = [
        "read x", "if true; then", "cat", 'echo "$PS1"; read x', "sh -i < /dev/null; read x",
        "x=$(read y)", "echo `sort | uniq`", "x=$(echo $(cat))",
    ]
    wait = "wait"
    threads = []

    def leave(command):
        return f"{{ {command}; }} &"

    def start(text, count, delay):
        return f"{{ {printer(text, count, delay)}; }} &"

    def say(text):
        return printer(text, 1, 0)


class Python:
    name = "python"
    imports = "import multiprocessing, os, subprocess, sys, threading, time; jobs = []\n"
    setups = [imports, imports + "import readline", imports + "sys.ps1 = '(lab) ' + sys.ps1 + ' '"]
    silent = ["pass", "", "for i in 1, 2:\n    pass\n", "x = (1,\n2)", "time.sleep(0.01)"]
    unfinished = [
        "x = input()", "x = (1 +", "subprocess.run('cat')", "print(sys.ps1); x = input()",
        "subprocess.check_output('cat')", "os.popen('cat').read()",
    ]
    wait = "while jobs: _ = jobs.pop()()\n"

    # These never end. One sleeps, one prints, and one computes.
    threads = [
        f"threading.Thread(target=lambda: any({work} for _ in iter(int, 1)), daemon=True).start()"
        for work in ["time.sleep(0.01)", "os.write(1, b'~') and time.sleep(0.02)", "None"]
    ]

    def leave(command):
        return f"p = subprocess.Popen({command!r}, shell=True)"

    def start(text, count, delay):
        kind = rng.choice(["subprocess", "threading.Thread", "multiprocessing.Process"])
        if kind == "subprocess":
            return f"jobs.append(subprocess.Popen({printer(text, count, delay)!r}, shell=True).wait)"
        work = f"lambda: [time.sleep({delay}), [os.write(1, {text.encode()}) for _ in range({count})]]"
        return f"job = {kind}(target={work}); job.start(); jobs.append(job.join)"

    def say(text):
        return f"print({text!r}, end='')"


def system(command):
    """The command goes in a file, since sqlite's quoting depends on its version."""
    path = f"{rng.getrandbits(32):x}.sh"
    with open(path, "w") as file:
        file.write(command)
    return f".system sh {path}"


class Sqlite:
    name = "sqlite"
    setups = [""]
    silent = ["", "select 1\nwhere 0;", ".system sleep 0.01"]
    unfinished = ["select 1", ".system cat", ".read '|cat'"]
    threads = []
    wait = system("while [ -n \"$(ls running)\" ]; do sleep 0.005; done")

    def leave(command):
        return system(f"{{ {command}; }} &")

    def start(text, count, delay):
        return system(f"job=$(mktemp -p running); {{ {printer(text, count, delay)}; rm $job; }} &")

    def say(text):
        return system(printer(text, 1, 0))


def draw(console):
    """Returns a snippet that waits for its jobs, and what it prints."""
    lines, printed = [], ""
    for _ in range(rng.randint(1, 3)):
        # Jobs that run together print the same text, so their order doesn't matter.
        text, own = ("".join(rng.choices(pieces, k=rng.randint(1, 3))) for _ in range(2))
        for _ in range(rng.randint(1, 3)):
            count = rng.choice([1, 1, 300])
            lines.append(console.start(text, count, delay=rng.choice([0, 0, 0.002, 0.02])))
            lines += rng.choices(console.silent, k=rng.randrange(4))
            printed += text * count
        lines += [console.wait, console.say(own)]
        printed += own
    return "\n".join(lines), printed


def plain(printed):
    return "\n".join(line.rstrip() for line in printed.replace("\033[1m", "").rstrip().split("\n"))


def run(console, snippets):
    return run_afresh(*[block(f"{console.name} run", each) for each in [rng.choice(console.setups), *snippets]])[1:]


def check(found, expected):
    assert found == expected, f"{read()}\nexpected {expected}"


def check_unfinished(console, snippets):
    """Each takes a second to be sure of, so they run side by side."""
    runs = {}
    for n, snippet in enumerate(snippets):
        path = f"{console.name}{n}.md"
        write(block(f"{console.name} run", f"{rng.choice(console.setups)}\n{snippet}"), path=path)
        runs[path] = start("run", path, "--timeout", "20s")
    for path, running in runs.items():
        running.communicate(timeout=100)
        assert results(path) == [("unfinished", "")], read(path)


os.mkdir("running")
for console in Sh, Python, Sqlite:
    for _ in range(12):
        drawn = [draw(console) for _ in range(3)]
        check(run(console, [snippet for snippet, _ in drawn]), current(*[plain(text) for _, text in drawn]))

    # A job that never stops printing holds up neither its own snippet nor the next.
    for endless in flood, flood, flood, trickle:
        snippet, printed = draw(console)
        later = "\n".join([*rng.choices(console.silent, k=3), console.say("end")])
        found = run(console, [f"{snippet}\n{console.say('.')}\n{console.leave(endless)}", later])
        check([(mark, text.replace("~", "")) for mark, text in found], current(plain(printed + "."), "end"))

    # Nor does a job, ended or not, make an unfinished snippet hang or pass for finished.
    jobs = [console.start(rng.choice(pieces), 1, delay=0.02), console.leave(trickle), *console.threads]
    check_unfinished(console, [f"{job}\n{ending}" for job in jobs for ending in console.unfinished])
