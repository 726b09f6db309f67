#!/usr/bin/env python3
"""Runs sqlite snippets that open databases. One that can't is an error, though sqlite would go on."""
from harness import *


def message(name):
    return f'Error: unable to open database "{name}": unable to open database file'


found = run_afresh(
    block("sqlite run", "select 1;\n.open nodir/lab.db\n.shell touch after"),
    block("sqlite run", ".shell touch after"),
    block("db define", "like: sqlite"),
    block("db run", f".open lab.db\nselect '{message('lab.db')}';"),
)
equal(found, [("error", "1\n" + message("nodir/lab.db")), ("current", message("lab.db"))])
assert not os.path.exists("after")
