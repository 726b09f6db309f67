#!/usr/bin/env python3
"""Runs notes through real consoles: prompts, continuations, unfinished input and failures."""
from harness import *


def run(*blocks, options=(), code=0):
    write(*blocks)
    return livenotes("run", "n.md", *options, code=code)


# Each built-in console takes several lines and tabs, and one can quote another.
run(
    block("python run n", "def f(x):\n\t\treturn x * 7\n\nf(6)"),
    block("python run", "for i in range(2):\n    print(i, end='é')"),
    block("bc run half", "define h(x) {\n\t\treturn x / 2\n}\nscale = 0\nh({{=n}})"),
    block("sqlite run", "select (\n{{=half}} + 1), 'a';"),
    block("sh run", "for x in a b\ndo\n\techo $x '```'\ndone; [ -t 0 ] && echo '```'"),
)
equal(results(), current("42", "0é1é", "21", "22|a", "a ```\nb ```\n```"))
livenotes("status", "n.md")

# A line can be far longer than a terminal's 4,095 bytes, even after a snippet resets the terminal.
long = "x" * 20000
run(block("python run", f"len('{long}')"), block("sh run", f"stty sane\nx={long}\necho ${{#x}}"))
equal(results(), current("20000", "20000"))

# A prompt that a busy snippet prints isn't believed, even where the prompts are fixed.
run(
    block("plain define", "command: python3 -q -I\nprompt: >>>\ncontinuation: ..."),
    block("plain run", "import time\n_ = print('>>> ', end='', flush=True), time.sleep(0.5), print(1)"),
    block("plain run", "if True:\n    print('>>>', end='')\n\n2"),
)
equal(results(), current(">>> 1", ">>>2"))

# Silence isn't unfinished input.
run(block("sh run", "sleep 1.5 | cat; echo slow"), block("sh run", "echo $(sleep 1.5; echo captured)"))
equal(results(), current("slow", "captured"))

# Unfinished input is recognized, and what follows it isn't swallowed as its end.
run(
    block("python run", "x = (1 +"), block("python run", "2)"),
    block("bc run", "define f(x) {"), block("bc run", "}"),
    block("sqlite run", "select 1"), block("sqlite run", ";"),
    block("sh run", "cat"), block("sh run", "echo no"),
    code=1,
)
equal(results(), [("unfinished", "")] * 4)

# That's so even if the reader's output is being captured.
run(block("sh run", "x=$(cat)"), options=["--timeout", "10s"], code=1)
equal(results(), [("unfinished", "")])

# bc's read() can't take lines of its snippet, wherever it is in a long one.
sums = [f"s += {n}" for n in range(1, 1001)]
for lines in [["x = read()", *sums], [*sums, "x = read()", *sums]]:
    run(block("calc define", "like: bc"), block("calc run", "\n".join(["s = 0", *lines, "s"])), code=1)
    equal(results(), [("unfinished", "")])
run(block("bc run", "\n".join(["s = 0", *sums, "s"])))
equal(results(), current("500500"))

# Nor is the probe taken as the end of a statement.
for opening in ["if (1)", "for (i = 0; i < 3; i++)"]:
    run(block("bc run", opening), code=1)
    equal(results(), [("unfinished", "")])

# A last line that ends in a carriage return isn't drawn over by the probe's answer.
run(block("bc run", r'print "a\n50%\r"'), block("python run", r'print("a\n50%", end="\r")'))
equal(results(), current("a\n50%", "a\n50%"))

# If sh or sqlite is left with its output redirected, its prompt goes there too.
run(block("sh run", "exec 2>err.txt"), block("sqlite run", ".output out.csv\nselect 1;"), code=1)
equal((results(), read("err.txt")[:1], read("out.csv")[:3]), ([("unfinished", "")] * 2, "<", "1\n<"))

# These are the ways to do without that.
run(
    block("sh run", "{\necho a >&2\necho b >&2\n} 2>err.txt"),
    block("sqlite run", ".output out.csv\nselect 1;\nselect 2;\n.output\n.once one.csv\nselect 3;"),
)
equal((results(), read("err.txt"), read("out.csv"), read("one.csv")), (current("", ""), "a\nb\n", "1\n2\n", "3\n"))

# A console that echoes its input echoes the probe, which is no part of the snippet.
run(block("sqlite run", ".echo on\nselect 1;"))
equal(results(), current("select 1;\n1"))

said = run(block("python run", "print('bye'); exit(5)"), block("bc run", "1"), code=1)
assert "n.md:1: python: the console exited with code 5\n  | bye\n" in said, said
equal(results(), [("exited", ""), ("current", "1")])

said = run(block("x define", "command: no-such-calculator\nprompt: >"), block("x run", "1"), code=1)
assert "x: didn't start: the console exited with code 127" in said, said
equal(results(), [])

run(block("sh run", "yes"), code=1)
equal(results(), [("interrupted", "")])

# An interrupted snippet gets to clean up, and one that ignores the interruption is killed.
run(
    block("python run", "import time\ntry: time.sleep(600)\nfinally: open('cleaned', 'w').close()"),
    block("sh run", "trap '' INT HUP; sleep 600 & echo $! > pid; wait"),
    options=["--timeout", "3s"],
    code=1,
)
equal(results(), [("interrupted", "")] * 2)
assert os.path.exists("cleaned")
assert not os.path.exists(f"/proc/{read('pid').strip()}")

# Notes that change during the run are left alone.
said = run(block("sh run", "echo edited >> n.md"), code=3)
equal(read(), block("sh run", "echo edited >> n.md") + "edited\n")
assert said.endswith("n.md changed meanwhile, so nothing was written\n"), said

# That's said even if the run had nothing new to write.
run(block("sh run", "[ -e again ] && sed -i s/again/edited/ n.md; :"))
livenotes("stop", "n.md")
open("again", "w").close()
livenotes("run", "n.md", code=3)
