#!/usr/bin/env python3
"""Checks that consoles live on between runs, and what Ctrl-C, kills and other runs do to them."""
import signal
from harness import *

# Its reply is the console's process, and it leaves a line in `runs` each time it's run.
first = block("sh run pid", "echo >> runs; echo $$")
stuck = block("sh run", "x=half; echo $$ > stuck; while [ -e stuck ]; do sleep 0.05; done; x=whole")


def console():
    return int(results()[0][1])


def start_stuck():
    livenotes("stop", "n.md")
    write(first, stuck, block("sh run", "echo $x"))
    running = start("run", "n.md")
    wait_until(lambda: os.path.exists("stuck"))
    return running


def expect_restart():
    """The interrupted snippet is taken out, and nothing that it did may be left."""
    os.remove("stuck")
    write(first, block("sh run", "echo x is $x."))
    livenotes("run", "n.md")
    equal(results()[1:], current("x is ."))


# A console carries on, by whatever path the notes are named, and runs in their folder.
os.mkdir("elsewhere")
os.symlink("../n.md", "elsewhere/link.md")
write(first, block("python run", "{{=pid}}"))
livenotes("run", "elsewhere/link.md")
pid = console()
write(read(), block("sh run", "echo $$"))
livenotes("run", os.path.abspath("n.md"))
equal(results(), current(*[str(pid)] * 3))
equal(read("runs"), "\n")
equal(
    livenotes("consoles", "n.md"),
    f"sh: can carry on\n   1 | echo >> runs; echo $$\n   2 | echo $$\npython: can carry on\n   1 | {pid}\n",
)
assert os.path.islink("elsewhere/link.md")

# An edit restarts it, and the console that quoted it follows.
write(read().replace("```sh run\necho $$", "```sh run\necho $$ # edited"))
livenotes("run", "n.md")
assert console() != pid and not is_running(pid)
equal(results(), current(*[str(console())] * 3))

# A console that was killed between runs is restarted.
os.kill(console(), signal.SIGKILL)
wait_until(lambda: not os.path.exists(f"/proc/{console()}"))
time.sleep(0.5)
write(read(), block("sh run", "echo $$"))
livenotes("run", "n.md")
equal(results(), current(*[str(console())] * 4))

# Ctrl-C keeps the results so far.
running = start_stuck()
running.send_signal(signal.SIGINT)
equal(running.wait(30), -signal.SIGINT)
equal([mark for mark, _ in results()], ["current", "interrupted"])
equal(livenotes("consoles", "n.md"), "sh: has to restart\n   1 | echo >> runs; echo $$\n")
expect_restart()

# An interruption that comes from someone else leaves no current result either.
running = start_stuck()
wait_until(lambda: read("stuck"))
os.killpg(int(read("stuck")), signal.SIGINT)
equal(running.wait(30), 1)
equal([mark for mark, _ in results()], ["current", "exited"])
expect_restart()

# That's so in bc too, which would go on after it if it took itself to be interactive.
write(block("bc run", "s = 0\nwhile (1) s += 1\ns"), block("bc run", "s"))
running = start("run", "n.md", "--timeout", "20s")
wait_until(lambda: running.stdout.readline().endswith("running\n"))
time.sleep(0.3)
os.kill(*processes_here("bc"), signal.SIGINT)
running.wait(30)
equal((results(), processes_here("bc")), ([("exited", "")], []))

# Killing the command interrupts the snippet too.
start_stuck().kill()
expect_restart()

# stop ends a run, and leaves no console.
running = start_stuck()
equal(livenotes("stop", "n.md"), "stopped\n")
equal(running.wait(30), 1)
assert not is_running(console())
equal(livenotes("consoles", "n.md"), "no consoles are running\n")
equal(livenotes("stop", "n.md"), "no consoles are running\n")
expect_restart()

# The consoles die with a keeper that's killed, and the next run starts another.
os.kill(keeper_of(console()), signal.SIGKILL)
wait_until(lambda: not is_running(console()))
livenotes("run", "n.md")

# A snippet that finishes while the keeper gets no time, as on a machine that's swapping, has finished.
livenotes("stop", "n.md")
write(first)
livenotes("run", "n.md")
keeper = keeper_of(console())
write(first, stuck, block("sh run", "echo $x"))
running = start("run", "n.md")
wait_until(lambda: os.path.exists("stuck"))
os.kill(keeper, signal.SIGSTOP)
os.remove("stuck")
time.sleep(1.5)
os.kill(keeper, signal.SIGCONT)
running.wait(30)
equal(results()[1:], current("", "whole"))

# An edit during a run is kept, and the work isn't lost: the next run only recalls it.
running = start_stuck()
edited = "A new thought.\n" + read()
write(edited)
os.remove("stuck")
equal(running.wait(30), 3)
equal(read(), edited)
equal(livenotes("run", "n.md"), "3 of 3 results current\n")

# Runs that start together share one keeper, and each snippet runs once.
livenotes("stop", "n.md")
os.remove("runs")
write(first)
equal([each.wait(60) for each in [start("run", "n.md") for _ in range(6)]], [0] * 6)
equal(read("runs"), "\n")

# Notes that an editor has open for writing aren't replaced under it.
write(first)
with open("n.md", "a") as file:
    livenotes("run", "n.md", code=3)
    file.write("Typed late.\n")
equal(read(), first + "Typed late.\n")
equal(sorted(os.listdir()), ["elsewhere", "n.md", "runs", "runtime"])
