#!/usr/bin/env python3
"""Runs sh lines that are longer than the shell reads at once. No piece of one may run on its own."""
import random
from harness import *

rng = random.Random(1)
os.environ["HOME"] = os.getcwd()

# A syntax error is the same with 1,300 numbers after it as with 9.
line = "echo mean(kg) {{=xs}} | wc -w"
for count in 9, 1300:
    xs = block("python run xs", f"print(*range({count}))")
    [_, (mark, message)] = run_afresh(xs, block("sh run", f"{line}\ntouch after"), block("sh run", "touch after"))
    assert mark == "error" and "yntax error" in message and "not found" not in message, (count, mark, message)
    assert not os.path.exists("after")

    # In a try or a question, the next line runs.
    write(xs, block("sh try", f"{line}\necho on"))
    livenotes("run", "n.md")
    equal(results()[1], ("current", f"{message}\non"))
    code, reply, _ = ask("sh", line.replace("{{=xs}}", results()[0][1]) + "\necho on")
    equal((code, re.sub(r"\d+", "1", reply, 1)), (0, f"{message}\non\n"))
    livenotes("stop", "n.md")

# Padding a line changes nothing, wherever its mistake falls and whichever shell reads it. Each is
# its text with gaps, and any piece of what fills those would make a file if it ran by itself.
lines = [
    ": {} mean(kg) {}", ": {} ) {}", ": {} ;; {}", ": {} `fi` {}; echo a", "echo a; : {} | | : {}",
    "if true\nthen : {} ; done {}\nfi", ": '\n' {} ( {}",
    ": {} {}; echo a", ": {} {}; (exit 2)", "for i in 1 2\ndo : {} {}; echo $i\ndone",
]

# After these, bash quotes the padding in its message, and version 5.2 can corrupt its own heap.
not_for_bash = [": {} $(fi) {}", "cat > /dev/null <<E\n{} $(;) {}\nE"]
sizes = [0, 990, 2040, 4085, 8180, 20_000]
setups = [":", 'PS1="(lab) $PS1"', "PS1='$(sleep 0.01) '$PS1", "sh +m", "sleep 600 &", "dash +m\nsh +m", "bash --norc"]


def padding(size):
    filler = ' "' + "é;touch ran;" * (size // 13) + '"'
    return filler + " " * (size % 13 + rng.randrange(12))


def outcome(setup, drawn, fill):
    blocks = [block(f"lab {verb}", line.format(fill(), fill()) + "\necho $?") for verb, line in drawn]
    found = run_afresh(block("lab define", "like: sh"), block("lab run", setup), *blocks)
    return found[1:], os.path.exists("ran")


for shell, setup in [("sh", setup) for setup in setups] + [("bash", ":"), ("bash", "dash +m")]:
    if not all(map(shutil.which, [shell, *re.findall(".ash", setup)])):
        continue
    reader = [shell, *re.findall(".ash", setup)][-1]
    usable = lines + not_for_bash * (os.path.basename(os.path.realpath(shutil.which(reader))) != "bash")
    for _ in range(2):
        drawn = [("try", each) for each in rng.sample(usable, len(usable))] + [("run", each) for each in rng.sample(usable, 3)]
        with sh_as(shell):
            short = outcome(setup, drawn, lambda: "x")
            long = outcome(setup, drawn, lambda: "x" + padding(rng.choice(sizes)))
        assert long == short and not long[1], (shell, setup, drawn, long, short)

# Where /proc can't show the shell reading, it's given time to refuse each piece. Here it's behind
# a relay with two threads.
with open("reader.py", "w") as file:
    file.write("""import os, subprocess, threading
threading.Thread(target=threading.Event().wait, daemon=True).start()
shell = subprocess.Popen(["sh", "-i", "+m"], stdin=(pair := os.openpty())[1])
__import__("tty").setraw(pair[1])
while True: os.write(pair[0], os.read(0, 4096))
""")
found = run_afresh(block("sh run", "python3 reader.py"), block("sh try", f": ( {padding(5000)}\n: {padding(5000)}; echo on"))
equal((found[1][0], found[1][1].split("\n")[1:], os.path.exists("ran")), ("current", ["on"], False))
