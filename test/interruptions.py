#!/usr/bin/env python3
"""Sends SIGINT to a console, or to all its processes, in the middle of work of several kinds. That
snippet mustn't be current, and the console must be told nothing more."""
import signal
from itertools import product
from harness import *

# For each console: a line that writes its process to `pid`, kinds of work, and a line that leaves `told`.
consoles = {
    "sh": (
        "echo $$ > pid",
        ["while :; do :; done", "while :; do sleep 0.1; done", "sleep 60 & wait", "while :; do x=$(sleep 0.1); done"],
        "touch told",
    ),
    "python": (
        "import os, subprocess, time; _ = os.system(f'echo {os.getpid()} > pid')",
        [
            "while True: pass\n", "time.sleep(60)", "subprocess.run(['sleep', '60'])",
            "try: time.sleep(60)\nexcept KeyboardInterrupt: pass\n",
        ],
        "open('told', 'w')",
    ),
    "sqlite": (
        ".system echo $PPID > pid",
        ["with recursive c(x) as (select 1 union all select x from c) select count(*) from c;"],
        ".system touch told",
    ),
}

for name, (write_pid, kinds, tell) in consoles.items():
    for work, is_to_all in product(kinds, [False, True]):
        write(*[block(f"{name} run", each) for each in [f"{write_pid}\n{work}", tell]])
        running = start("run", "n.md", "--timeout", "20s")
        wait_until(lambda: os.path.exists("pid") and read("pid"))
        pid = int(read("pid"))

        # A console ignores SIGINT for as long as system() is writing that file.
        wait_until(lambda: not int(re.search(r"SigIgn:\s*(\w+)", read(f"/proc/{pid}/status"))[1], 16) & 2)
        time.sleep(0.3)
        os.kill(-os.getpgid(pid) if is_to_all else pid, signal.SIGINT)
        running.communicate(timeout=100)
        equal((work, results(), os.path.exists("told")), (work, [("exited", "")], False))
        os.remove("pid")

# bc can't say what its process is, or leave a file. So it's started by a run of its own.
kinds = ["while (1) {}", "scale = 100000; a(1)", "2 ^ 2 ^ 30", "define f() { for (;;) {}; }\nf()"]
for name, work, is_to_all in product(["bc", "calc"], [*kinds, None], [False, True]):
    write(block("calc define", "like: bc"), block(f"{name} run", "s = 1"))
    livenotes("run", "n.md")
    [pid] = processes_here("bc")
    if work:
        write(read(), block(f"{name} run", work), block(f"{name} run", "s"))
        running = start("run", "n.md", "--timeout", "20s")
        assert running.stdout.readline().endswith("running\n")
        time.sleep(0.2)
    os.kill(-os.getpgid(pid) if is_to_all else pid, signal.SIGINT)
    if work:
        running.communicate(timeout=100)
        equal((work, results()), (work, current("") + [("exited", "")]))

    # It ends even if it was idle.
    wait_until(lambda: not is_running(pid))
    livenotes("stop", "n.md")
