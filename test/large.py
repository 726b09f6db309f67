#!/usr/bin/env python3
"""Runs long notes, long snippets and long replies, and saves beside a busy editor."""
import threading
from harness import *

count = 3000
write(
    block("python run s0", "0"),
    *[block(f"{'bc' if n % 2 else 'python'} run s{n}", f"{{{{=s{n - 1}}}}} + 1") for n in range(1, count)],
)
livenotes("run", "n.md")
equal(results(), current(*map(str, range(count))))
equal(livenotes("run", "n.md"), f"{count:,} of {count:,} results current\n")

# Far more is typed and printed than a terminal holds, so both have to go on at once.
write(block("sqlite run", "\n".join(f"select {n};" for n in range(50_000))))
livenotes("run", "n.md")
equal(results(), current("\n".join(map(str, range(50_000)))))

# This reply is just within the default limit, and is nearly all blank.
write(block("sqlite run", "select printf('%.*c', 16000000, char(10)) || 'end';"))
livenotes("run", "n.md")
assert read().endswith("\n" * 16_000_000 + "end\n```\n")

# So is this one, to a question. The next is about as long as an argument can be.
equal(ask("sqlite", "select printf('%.*c', 16000000, char(10)) || 'end';"), (0, "\n" * 16_000_000 + "end\n", ""))
equal(ask("sqlite", "select 1;\n" * 13_100), (0, "1\n" * 13_100, ""))

# A quote of several megabytes is one line of sh.
write(block("python run xs", "print('x' * 4_000_000)"), block("sh run", "x={{=xs}}; echo ${#x}"))
livenotes("run", "n.md")
equal(results()[1], ("current", "4000000"))

# An editor adds lines while the marks are saved again and again. Not one may be lost.
stale = block("bc run", "1") + block("result current 00", "1")


def add_lines():
    for n in range(20):
        with open("n.md", "a") as file:
            file.write(f"line {n}\n")
        time.sleep(0.001)


for _ in range(100):
    write(stale)
    editor = threading.Thread(target=add_lines)
    marking = start("mark", "n.md")
    editor.start()
    said = marking.communicate(timeout=60)[0]
    editor.join()
    aside = re.search(r"compare it with (.*)", said)
    kept = read() + (read(aside[1]) if aside else "")
    assert marking.returncode in (1, 3) and all(f"line {n}\n" in kept for n in range(20)), (said, kept)
