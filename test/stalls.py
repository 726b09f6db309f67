#!/usr/bin/env python3
"""Holds the keeper up at drawn instants of a run. That may change no result."""
import random
import signal
from concurrent.futures import ThreadPoolExecutor
from harness import *

rng = random.Random(1)

# For each console: a line that prints its process, a slow one, one that prints 1, and one that's stuck.
consoles = {
    "sh": ("echo $$", "sleep 0.02", "echo 1", "read x"),
    "python": ("import os, time; os.getpid()", "time.sleep(0.02)", "1", "input()"),
    "sqlite": (".system echo $PPID", ".system sleep 0.02", "select 1;", "select 1"),
}


def try_stalls(number, name, delays):
    path = f"{number}.md"
    pid, slow, one, stuck = consoles[name]
    write(block(f"{name} run", pid), path=path)
    livenotes("run", path)
    keeper = keeper_of(int(results(path)[0][1]))
    snippets = [pid, *[f"{slow}\n{one}"] * 10, stuck]
    write(*[block(f"{name} run", each) for each in snippets], path=path)
    running = start("run", path)
    for delay in delays:
        time.sleep(delay)
        os.kill(keeper, signal.SIGSTOP)
        time.sleep(1.2)
        os.kill(keeper, signal.SIGCONT)
    running.communicate(timeout=100)
    equal(results(path)[1:], current(*["1"] * 10) + [("unfinished", "")])


cases = [(n, name, [rng.uniform(0, 0.08) for _ in range(3)]) for n, name in enumerate([*consoles] * 3)]
with ThreadPoolExecutor(len(cases)) as pool:
    list(pool.map(lambda case: try_stalls(*case), cases))


# dash shows a prompt between an alias's lines. A process that ends just as the keeper looks at it
# mustn't make that count, so this tries many times at once.
def try_aliases(number):
    path = f"alias{number}.md"
    alias = "alias several='echo a\nsleep 0.11 | cat\necho b'"
    write(block("sh run", alias), *[block("sh run", "several")] * 40, path=path)
    livenotes("run", path)
    equal(results(path), current("", *["a\nb"] * 40))


with ThreadPoolExecutor(20) as pool:
    list(pool.map(try_aliases, range(20)))
