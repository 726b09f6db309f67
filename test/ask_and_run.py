#!/usr/bin/env python3
"""Checks what a question leaves behind for later runs, however it ends, and that the two take turns."""
import shutil
import signal
from harness import *

# For each console: text that sets x, text that shows it, and text that's unfinished, exits or never ends.
python = ("x = {}", "x", "x = (", "raise SystemExit(3)", "while True: pass")
consoles = {
    "python": python,
    "plain": python,
    "sh": ("x={}", "echo $x", "if true; then", "exit 3", "while :; do :; done"),
    "bc": ("x = {}", "x", "if (1) {", "halt", "while (1) {}"),
    "sqlite": (
        "drop view if exists v; create view v as select {};", "select * from v;", "select '", ".exit 3",
        "with recursive c(x) as (select 1 union all select x from c) select count(*) from c;",
    ),
}
plain = block("plain define", "like: python\nprompt: {token}>\ncontinuation: {token}+")

for name, (assign, show, unfinished, leave, endless) in consoles.items():
    write(plain, block(f"{name} run", assign.format(11)))
    livenotes("run", "n.md")

    # What a question changes is there for the next one, but in no result. Nothing is replayed sooner.
    equal(ask(name, assign.format(99)), (0, "", ""))
    assert livenotes("consoles", "n.md").startswith(f"{name}: has to restart\n")
    equal(livenotes("run", "n.md"), "1 of 1 result current\n")
    equal(ask(name, show), (0, "99\n", ""))
    write(read(), block(f"{name} run", show))
    assert "restarting, since a question" in livenotes("run", "n.md")
    equal(results(), current("", "11"))

    for text, options, reason in [
        (unfinished, [], "unfinished"),
        (f"{show}\n{leave}", [], "exited.*\n  \\| 11\n"),
        (f"{show}\n{endless}", ["--timeout", "1s"], "interrupted: it ran past --timeout\n  \\| 11\n"),
        (f"{show}\n" * 200, ["--max-reply", "300"], "interrupted: it printed more than --max-reply\n  \\| 11\n"),
    ]:
        # Each time, a new snippet finds the console as the notes left it, and the limits are its own.
        code, output, errors = ask(name, text, *options)
        assert (code, output) == (1, "") and re.search(reason, errors), (name, text, code, output, errors)
        equal(ask(name, show), (2, "", f"livenotes: n.md: {name} isn't running\n"))
        write(read(), block(f"{name} run", show))
        livenotes("run", "n.md")
        equal(results()[-1:], current("11"))

# The reply to the first of these is the console's process.
first = block("sh run", "echo >> runs; x=old; echo $$")
stuck = "echo early; : > stuck; while [ -e stuck ]; do sleep 0.05; done; x=new; echo late"


def start_asking(text):
    pipe = subprocess.PIPE
    return subprocess.Popen([PROGRAM, "ask", "n.md", "sh", text], stdout=pipe, stderr=pipe, text=True)


def ending(asking):
    output, errors = asking.communicate(timeout=30)
    return asking.returncode, output, errors


def start_stuck():
    livenotes("stop", "n.md")
    write(first, block("bc run", "y = 5"))
    livenotes("run", "n.md")
    asking = start_asking(stuck)
    wait_until(lambda: os.path.exists("stuck"))
    return asking


# Ctrl-C, or killing the command, ends that console and no other.
for sent, errors in [(signal.SIGINT, "n.md: sh: interrupted\n  | early\n"), (signal.SIGKILL, "")]:
    asking = start_stuck()
    asking.send_signal(sent)
    equal(ending(asking), (-sent, "", errors))
    equal(ask("sh", "echo $x")[0], 2)
    assert not is_running(results()[0][1])
    equal(ask("bc", "y"), (0, "5\n", ""))
    os.remove("stuck")

asking = start_stuck()
livenotes("stop", "n.md")
equal(ending(asking), (1, "", "n.md: sh: interrupted\n  | early\n"))
os.remove("stuck")

# A run waits for a question.
asking = start_stuck()
write(read(), block("sh run", "echo $x"))
running = start("run", "n.md")
assert "waiting" in running.stdout.readline()
os.remove("stuck")
equal((ending(asking), running.wait(30), results()[-1:]), ((0, "early\nlate\n", ""), 0, current("old")))

# A question waits for a run, even after a logout. Giving up meanwhile does the console no harm.
for is_logged_out in [False, True]:
    write(first, block("sh run", stuck))
    running = start("run", "n.md")
    wait_until(lambda: os.path.exists("stuck"))
    if is_logged_out:
        shutil.rmtree(os.environ["XDG_RUNTIME_DIR"])
    patient, impatient = start_asking("echo $x"), start_asking("x=other")
    assert "waiting" in patient.stderr.readline() and "waiting" in impatient.stderr.readline()
    impatient.send_signal(signal.SIGINT)
    equal(ending(impatient)[:2], (-signal.SIGINT, ""))
    os.remove("stuck")
    equal((running.wait(30), ending(patient)[:2]), (0, (0, "new\n")))
    livenotes("stop", "n.md")

# Questions and runs that start together each go once, and no snippet is repeated.
os.remove("runs")
write(first)
livenotes("run", "n.md")
pairs = [(start_asking("n=$((n + 1))\necho $n"), start("run", "n.md")) for _ in range(8)]
equal(sorted(ending(asking)[:2] for asking, _ in pairs), [(0, f"{n}\n") for n in range(1, 9)])
equal(([running.wait(30) for _, running in pairs], read("runs")), ([0] * 8, "\n"))

# A reply that nobody is reading holds up no run.
asking = start_asking("seq 200000")
equal(asking.stdout.readline(), "1\n")
equal(livenotes("run", "n.md"), "1 of 1 result current\n")
equal((asking.stdout.read().split()[-1], asking.wait(30)), ("200000", 0))
