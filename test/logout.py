#!/usr/bin/env python3
"""Removes XDG_RUNTIME_DIR and makes it again, as a logout and a login do. That changes nothing."""
import glob
import random
import shutil
import signal
from unittest.mock import patch
from harness import *

runtime = os.environ["XDG_RUNTIME_DIR"]


def log_out_and_in():
    shutil.rmtree(runtime)
    os.mkdir(runtime, 0o700)


# An open transaction goes on, and stop ends it.
write(block("sqlite run", ".open db\ncreate table if not exists t(x);\nbegin;\ninsert into t values(1);"))
livenotes("run", "n.md")
listed = livenotes("consoles", "n.md")
log_out_and_in()
equal(livenotes("consoles", "n.md"), listed)
log_out_and_in()
write(read(), block("sqlite run", "insert into t values(2);\nselect sum(x) from t;"))
equal(livenotes("run", "n.md"), "n.md:9: sqlite: running\n2 of 2 results current\n")
equal(results(), current("", "3"))
log_out_and_in()
equal((livenotes("stop", "n.md"), processes_here("sqlite3")), ("stopped\n", []))

# Whatever goes from the folder, between whichever commands, each snippet runs once in one console.
rng = random.Random(1)
losses = [
    log_out_and_in,
    lambda: shutil.rmtree(runtime),
    lambda: os.rename(runtime, f"moved{rng.random()}"),
    *[
        lambda name=name: [os.remove(path) for path in glob.glob(f"{runtime}/*/*/{name}")]
        for name in ["*", "socket", "*.lock"]
    ],
]
snippet = block("sh run", "echo >> runs; echo $$")
os.mkdir("sub")
for _ in range(10):
    # Other notes, of the same name or in the same folder, keep their own consoles.
    for path in ["sub/n.md", "other.md", "n.md"]:
        open("runs", "w").close()
        write(snippet, path=path)
        livenotes("run", path)
    pid = results()[0][1]
    for _ in range(8):
        rng.choice(losses)()
        if rng.random() < 0.5:
            equal(livenotes("consoles", "n.md").count("echo $$"), len(results()))
        else:
            write(read(), snippet)
            equal([each.wait(60) for each in [start("run", "n.md") for _ in range(3)]], [0] * 3)
        equal(results(), current(pid) * len(read("runs")))
        equal(os.stat(f"{runtime}/livenotes").st_mode & 0o077, 0)
    rng.choice(losses)()
    for path in ["n.md", "other.md", "sub/n.md"]:
        assert is_running(results(path)[0][1])
        equal((livenotes("stop", path), is_running(results(path)[0][1])), ("stopped\n", False))

# Jobs go on while nobody is logged in, and the keeper makes no folder then.
write(block("sh run", "(until [ -e go ]; do sleep 0.01; done; seq 100000; touch done) & echo $$"))
livenotes("run", "n.md")
pid = int(results()[0][1])
shutil.rmtree(runtime)
open("go", "w").close()
wait_until(lambda: os.path.exists("done"))
assert not os.path.exists(runtime)

# It doesn't come back to a folder that others can reach, even if it's called.
os.makedirs(f"{runtime}/livenotes")
os.chmod(f"{runtime}/livenotes", 0o777)
os.kill(keeper_of(pid), signal.SIGWINCH)
assert "closed to everyone else" in livenotes("consoles", "n.md", code=2)
time.sleep(0.5)
equal(os.listdir(f"{runtime}/livenotes"), [])
log_out_and_in()
assert "can carry on" in livenotes("consoles", "n.md")

# Another runtime folder has its own consoles. But stop ends those whose folder has gone.
with patch.dict(os.environ, {"XDG_RUNTIME_DIR": os.path.abspath("another")}):
    equal(livenotes("stop", "n.md"), "no consoles are running\n")
    shutil.rmtree(runtime)
    equal(livenotes("consoles", "n.md"), "no consoles are running\n")
    equal((livenotes("stop", "n.md"), is_running(pid)), ("stopped\n", False))


def log_out_during_a_run(*later):
    write(block("sh run", "echo $$ > stuck; while [ -e stuck ]; do sleep 0.05; done"), *later)
    running = start("run", "n.md")
    wait_until(lambda: os.path.exists("stuck") and read("stuck"))
    log_out_and_in()
    return running


# A run goes on, a console that it starts still takes tabs, and the next run waits for its turn.
first = log_out_during_a_run(
    block("plain define", "command: python3 -q -I\nprompt: >>>\ncontinuation: ..."), block("plain run", "len('a\t\tb')")
)
second = start("run", "n.md")
assert "waiting" in second.stdout.readline()
os.remove("stuck")
equal((first.wait(30), second.communicate(timeout=30)[0]), (0, "2 of 2 results current\n"))
equal(results(), current("", "4"))
livenotes("stop", "n.md")

# Such a wait can be interrupted, and stop ends the run.
first = log_out_during_a_run()
second = start("run", "n.md")
assert "waiting" in second.stdout.readline()
second.send_signal(signal.SIGINT)
equal(second.wait(10), -signal.SIGINT)
equal((livenotes("stop", "n.md"), is_running(int(read("stuck"))), first.wait(30)), ("stopped\n", False, 1))
