#!/usr/bin/env python3
"""Removes XDG_RUNTIME_DIR and makes it again, as a logout and a login do. That changes nothing."""
import shutil
from harness import *

runtime = os.environ["XDG_RUNTIME_DIR"]


def log_out_and_in():
    shutil.rmtree(runtime)
    os.mkdir(runtime, 0o700)


# An open transaction goes on, and stop ends it.
write(block("sqlite run", ".open db\ncreate table if not exists t(x);\nbegin;\ninsert into t values(1);"))
livenotes("run", "n.md")
listed = livenotes("consoles", "n.md")
log_out_and_in()
equal(livenotes("consoles", "n.md"), listed)
log_out_and_in()
write(read(), block("sqlite run", "insert into t values(2);\nselect sum(x) from t;"))
equal(livenotes("run", "n.md"), "n.md:9: sqlite: running\n2 of 2 results current\n")
equal(results(), current("", "3"))
log_out_and_in()
equal((livenotes("stop", "n.md"), processes_here("sqlite3")), ("stopped\n", []))
