#!/usr/bin/env python3
"""Draws sqlite snippets that change how it prints. Their results have to be just what sqlite prints
for them in a script, where there's no probe."""
import random
from harness import *

rng = random.Random(1)
lines = [
    ".echo on", ".echo on", ".echo off", ".headers on", ".changes on", ".eqp on", ".mode json",
    ".mode box", ".mode line", ".mode list", ".print a", "select 1 as n, 'é';", "select\n2;", "-- a comment",
]


def printed_in_a_script(snippets):
    script = "".join(f"{each}\n" for each in snippets)
    return subprocess.run(["sqlite3", "-batch"], input=script, capture_output=True, text=True, check=True).stdout


for settings in ["like: sqlite", "like: sqlite\ncommand: sqlite3 -batch"] * 10:
    snippets = ["\n".join(rng.choices(lines, k=rng.randint(1, 3))) for _ in range(5)]
    run_and_stop(block("db define", settings), *[block("db run", each) for each in snippets])
    so_far = [printed_in_a_script(snippets[:count]) for count in range(len(snippets) + 1)]
    equal(results(), current(*[after[len(before):].rstrip() for before, after in zip(so_far, so_far[1:])]))
