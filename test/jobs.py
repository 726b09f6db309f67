#!/usr/bin/env python3
"""Runs snippets that start work in the background."""
import sys
from itertools import product
from unittest.mock import patch
from harness import *

# A job that's started on one line and waited for on a later one prints into the result.
run_and_stop(*sh("echo a &\nwait"))
equal(results(), current("a"))

run_and_stop(*sh("for i in 1 2 3; do\n  echo $i &\ndone\nwait\necho end"))
[(_, text)] = results()
equal(sorted(text.split("\n")[:3]) + text.split("\n")[3:], ["1", "2", "3", "end"])

run_and_stop(*sh('PS1="(lab) $PS1"'), block("sh try", "(echo a; exit 3) &\nwait $!\necho $?"))
equal(results(), current("", "a\n3"))

echo = 'import subprocess\np = subprocess.Popen(["echo", "42"])\nstatus = p.wait()'
run_and_stop(block("python run n", echo), block("bc run", "{{=n}} + 1"))
equal(results(), current("42", "43"))

thread = "t = threading.Thread(target=lambda: print(sum(range(10**6))))"
run_and_stop(block("python run", f"import threading\n{thread}\nt.start()\nt.join()"))
equal(results(), current("499999500000"))

process = 'p = multiprocessing.Process(target=print, args=(4,), kwargs={"end": ""})'
run_and_stop(
    block("scratch define", "like: python"),
    block("scratch run", f"import multiprocessing\n{process}\np.start()\np.join()\nprint(2)"),
)
equal(results(), current("42"))

# A job's spaces are kept, and those after a prompt aren't.
run_and_stop(*sh('PS1="$PS1 "', "printf a; printf ' ' &\nwait\nprintf b"))
equal(results(), current("", "a b"))

# An inner shell that reads from elsewhere shows prompts, but they don't end the line.
run_and_stop(*sh("echo 'printf a' | sh -i; sleep 0.2; echo b", "sh -i < /dev/null; read x"), code=1)
[(mark, text), last] = results()
equal((mark, text[0], text[-1], "<" in text, last), ("current", "a", "b", False, ("unfinished", "")))

# A job can be waited for in a later snippet. What it printed is then in one result at most.
run_and_stop(*sh("echo a &", "wait", "echo b"))
assert results() in [current("a", "", "b"), current("", "a", "b"), current("", "", "b")], results()

# A job that prints a lot goes on while another console waits for it.
until_done = "import os, time\nwhile not os.path.exists('done'): time.sleep(0.01)"
run_and_stop(*sh("(sleep 0.2; seq 100000; touch done) &"), block("python run", until_done))
equal(results()[1:], current(""))

# A snippet that goes on to want input is unfinished.
said = run_and_stop(block("python run", f"{echo}\nname = input()"), code=1)
assert said.endswith("n.md:1: python: unfinished\n0 of 1 result current\n"), said

# So is one that wants input while a thread of its own goes on working.
loop = "import threading, time\ndef w():\n    while True: time.sleep(.01)\n"
worker = f"{loop}\nthreading.Thread(target=w, daemon=True).start()"
run_and_stop(
    block("python run", worker), block("python run", "input()"),
    block("scratch define", "like: python"), block("scratch run", f"{worker}\ninput()"),
    code=1,
)
equal(results(), [("current", ""), ("unfinished", ""), ("unfinished", "")])

# That's so even if python3 is a script that stays to wait for the real one.
os.mkdir("bin")
with open("bin/python3", "w") as file:
    file.write(f'#!/bin/sh\n"{sys.executable}" "$@"\nexit\n')
os.chmod("bin/python3", 0o755)
with patch.dict(os.environ, PATH=f"{os.path.abspath('bin')}:{os.environ['PATH']}"):
    run_and_stop(block("python run", worker), block("python run", "input()"), code=1)
equal(results(), [("current", ""), ("unfinished", "")])

# A snippet that's only slow beside a thread isn't.
run_and_stop(block("python run", f"{worker}\ntime.sleep(1.5); 1"))
equal(results(), current("1"))

# One that only polls for input while its job works isn't.
poll = "while p.poll() is None: _ = select.select([0], [], [], 0.1)\n"
run_and_stop(block("python run", f"import select, subprocess\np = subprocess.Popen(['sleep', '1.5'])\n{poll}\n1"))
equal(results(), current("1"))

# However much of a line a job would take from the terminal, the console doesn't run the rest.
readers = ["read x", "exec head -c 1", "exec head -c 4", "exec cat"]
pause = "until [ -s pid ] && grep -q ') S' /proc/$(cat pid)/stat; do sleep 0.01; done; rm pid"
for reader, terminal in product(readers, ["/dev/tty", "/dev/stderr"]):
    job = f"exec < {terminal} > /dev/null; echo $$ > pid; {reader}"
    popen = f"import os, subprocess; p = subprocess.Popen({job!r}, shell=True); _ = os.system({pause!r})"
    python = [block("python run", popen), block("python run", "123456")]
    run_and_stop(*python, *sh(f"sh -c '{job}' & {pause}\necho 123456"), code=1)
    equal(results(), current("") + [("unfinished", "")] * 2)

# Nor can a program that sqlite waits for take lines out of the middle of a long snippet.
rows = "".join(f"insert into t values({n});\n" for n in range(200))
run_and_stop(block("sqlite run", f"create table t(x);\n.system sleep 0.1; read x\n{rows}select count(*) from t;"), code=1)
equal(results(), [("unfinished", "")])

# A snippet can't pass for finished by printing what it knows of its prompt.
for text in ["sys.ps1", "open('/proc/self/cmdline').read()"]:
    run_and_stop(block("python run", f"import sys\nprint({text}, end=''); name = input()"), code=1)
    equal(results(), [("unfinished", "")])

# A job that redraws its line takes no prompt with it, and a snippet's names don't disturb one.
redraw = r"""p = subprocess.Popen(["printf", r"\r1\r2\r"])"""
run_and_stop(block("python run", f"import subprocess\ninput = str = code = 0\n{redraw}\n_ = p.wait()"))
equal(results(), current("2"))

# sqlite can start a job too. This one never stops printing.
run_and_stop(block("sqlite run", "select 'a';\n.system while :; do printf b; done &"), block("sqlite run", "select 1;"))
equal([(mark, text.replace("b", "").strip()) for mark, text in results()], current("a", "1"))

# In other consoles, a prompt counts only if it's the last thing printed.
plain = block("plain define", "command: python3 -q -I\nprompt: >>>\ncontinuation: ...")
popen = "import subprocess; p = subprocess.Popen(['echo', '42'])"
run_and_stop(plain, block("plain run", f"{popen}; _ = p.wait()"))
equal(results(), current("42"))

run_and_stop(plain, block("plain run", f"print('>>> ', end='', flush=True); {popen}; name = input()"), code=1)
equal(results(), [("unfinished", "")])
