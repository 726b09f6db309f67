#!/usr/bin/env python3
"""Asks real consoles questions, and checks the replies and the refusals."""
from harness import *


def reply(console, text):
    code, output, errors = ask(console, text, "--timeout", "8s")
    equal((code, errors), (0, ""))
    return output


def not_running(console):
    return 2, "", f"livenotes: n.md: {console} isn't running\n"


assert re.search(r"^  ask NOTES CONSOLE TEXT +give", livenotes("--help"), re.M)

notes = [
    block("calc define", "like: bc"),
    block("python run", "xs = [1.5, 2.5, 4]"),
    block("sqlite run", "create table t(n);\ninsert into t values (5), (7);"),
    block("calc run", "scale = 2; r = 1.5"),
    block("sh run", "site=north"),
]
write(*notes)
equal(ask("python", "1 + 1"), not_running("python"))
equal(livenotes("stop", "n.md"), "no consoles are running\n")
assert livenotes("run", "--timeout", "8s", "n.md").endswith("4 of 4 results current\n")

# An error is part of the reply.
equal(
    reply("python", "xs[7]\nlen(xs)"),
    'Traceback (most recent call last):\n  File "<console>", line 1, in <module>\nIndexError: list index out of range\n3\n',
)

# The console answers from what it has run, and quotes aren't filled in.
write("".join(notes).replace("[1.5, 2.5, 4]", "[100]"))
equal(reply("python", "sum(xs)\n'{{=a}}'"), "8.0\n'{{=a}}'\n")
equal(reply("sqlite", "select n from t where n > 9;"), "")
equal(reply("calc", "r / 4"), ".37\n")
equal(
    ask("sh", 'echo "$site', "--timeout", "8s"),
    (1, "", "n.md: sh: unfinished: the console still shows its continuation prompt\n"),
)
equal(ask("sh", "echo $site", "--timeout", "8s"), not_running("sh"))

# That's so even while the notes can't be run. A console that was never started stays so.
write(block("bc run", "1"), "```python run\n")
equal(reply("python", "len(xs)"), "3\n")
equal(ask("bc", "1"), not_running("bc"))
equal(ask("abacus", "1"), not_running("abacus"))

# A question may look like an option, or be empty.
equal(reply("python", "-xs[0]"), "-1.5\n")
equal(reply("sqlite", "-- both\nselect n from t;\n"), "5\n7\n")
equal([reply(console, "") for console in ["python", "sqlite", "calc"]], [""] * 3)

# A reply is plain text, and a refused question never reaches the console.
equal(reply("python", "print('\\x1b[1mé\t```  \\nold\\rnew\\n')"), "é\t```\nnew\n")
for character in "\x01\x03\x04\r\x1b\x7f":
    equal(
        ask("python", f"xs = [] # {character}"),
        (2, "", "livenotes: TEXT has a control character, which a snippet can't have\n"),
    )
equal(
    ask("python", b"xs = [] # \xff"),
    (2, "", "livenotes: TEXT has a character that a snippet can't have: it isn't UTF-8\n"),
)
equal(reply("python", "len(xs)"), "3\n")

# Each console replies as it would to `try` snippets, errors and all, one question after another.
questions = {
    "python": ["x = 2\n1 / 0\nx", "x +* 2", "def f():\n\n    return x\nf()", "import sys; print(x, file=sys.stderr)"],
    "sh": ["x=2\nfalse\necho $x", "(exit 7)", "echo $?", "cat <<end\n\t$x\nend", "printf 'no newline'"],
    "bc": ["x = 2\n1 / 0\nx", "x +* 2\nx", 'print "a: ", x'],
    "sqlite": ["select nothing from t;\nselect 2;", "select x;\nselect 3;", ".nonsense", "select 4;"],
    "plain": ["x = 2\n1 / 0\nx", "if x: x + 1"],
}
opening = [block("plain define", "like: python\nprompt: {token}>\ncontinuation: {token}+")]
opening += [block(f"{console} run", "") for console in questions]
asked = [(console, text) for console, texts in questions.items() for text in texts]
livenotes("stop", "n.md")
tried = run_afresh(*opening, *[block(f"{console} try", text) for console, text in asked])[len(questions):]
equal([mark for mark, _ in tried], ["current"] * len(asked))
write(*opening)
livenotes("run", "n.md")
equal([reply(console, text) for console, text in asked], [text and text + "\n" for _, text in tried])
