#!/usr/bin/env python3
"""Runs sh lines that are longer than the shell reads at once. No piece of one may run on its own."""
from harness import *

os.environ["HOME"] = os.getcwd()

# A syntax error is the same with 1,300 numbers after it as with 9.
line = "echo mean(kg) {{=xs}} | wc -w"
for count in 9, 1300:
    xs = block("python run xs", f"print(*range({count}))")
    [_, (mark, message)] = run_afresh(xs, block("sh run", f"{line}\ntouch after"), block("sh run", "touch after"))
    assert mark == "error" and "yntax error" in message and "not found" not in message, (count, mark, message)
    assert not os.path.exists("after")

    # In a try or a question, the next line runs.
    write(xs, block("sh try", f"{line}\necho on"))
    livenotes("run", "n.md")
    equal(results()[1], ("current", f"{message}\non"))
    code, reply, _ = ask("sh", line.replace("{{=xs}}", results()[0][1]) + "\necho on")
    equal((code, re.sub(r"\d+", "1", reply, 1)), (0, f"{message}\non\n"))
    livenotes("stop", "n.md")
