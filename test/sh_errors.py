#!/usr/bin/env python3
"""Runs sh snippets with lines that fail. One that says `run` has to stop at the first of them."""
import random
from harness import *

rng = random.Random(1)

write(block("sh run", "echo one\n(exit 7)\ntouch after"), block("result stale 00", "old"), block("sh run", "touch next"))
said = livenotes("run", "n.md", code=1)
assert "n.md:1: sh: error: a line ended with status 7\n" in said and "\nn.md:1: sh: error\n" in said, said
equal((results(), os.path.exists("after"), os.path.exists("next")), ([("error", "one")], False, False))
equal(livenotes("consoles", "n.md"), "sh: has to restart\n")
for command in "status", "mark":
    assert livenotes(command, "n.md", code=1).startswith("n.md:1: sh: error\n")

# The console is ended with its jobs, and the text is all that was printed, however long.
[(mark, text)] = run_afresh(block("sh run", "sleep 600 & echo $! > pid\nseq 5000\nnosuch"))
equal((mark, text.split("\n")[:-1]), ("error", [str(n) for n in range(1, 5001)]))
assert text.endswith("nosuch: not found") and not is_running(int(read("pid")))

# The empty line that finishes a snippet counts too, and one that exits keeps that mark.
equal(run_afresh(block("sh run", "false \\")), [("error", "")])
equal(run_afresh(block("sh run", "exit 1")), [("exited", "")])
equal([mark for mark, _ in run_afresh(block("sh run", "fi\necho no"))], ["error"])

# An escape sequence that's left open hides no error.
equal(run_afresh(block("sh run", r"printf 'a\033]0;'; false")), [("error", "a")])

# A later snippet sees the status that `try` left, and isn't charged with it.
equal(run_afresh(block("sh try", "false"), block("sh run", "# How?\n\necho $?")), current("", "1"))

# A console with settings of its own goes on.
own = block("own define", "like: sh\ncommand: PS1='{token}>' PS2='{token}+' sh -i +m")
equal(run_afresh(own, block("own run", "false\necho 1"), block("own try", "echo 2")), current("1", "2"))

# Each of these is a line with any that continue it, and what it prints.
fine = {
    "": "", " \t": "", "# false": "", "  # \\": "", "\\\n": "", "\\\n# a": "", "false || true": "",
    "false; echo $?": "1\n", "false &": "", "f() { false; }": "", "x=1": "", "$nothing": "", "eval '# a'": "",
    "false | true": "", "if false; then :; fi": "", "for i in 1\ndo\nfalse\n\necho a\ndone": "a\n",
    "echo 'sh: 1: x: not found' >&2": "sh: 1: x: not found\n", "cat <<E\nfalse\nE": "false\n",
    """echo '<$$"1"<$$>'""": '<$$"1"<$$>\n', ". /dev/null": "",
}
failing = {
    "false": "", "! true": "", "false # why": "", "false \\\n": "", "\\\nfalse \\\n# a": "", "echo a; (exit 255)": "a\n",
    "true &&\n# a\n\nfalse": "", "true | false": "", "x=$(false)": "", "{\necho a\nfalse\n}": "a\n",
    "grep x <<'#'\na\n#": "", "(exit 3) & wait $!": "",
    "{ echo a; false; } > /dev/null 2>&1": "",
}
setups = [":", 'PS1="(lab) $PS1"', "PS1='$(true) '$PS1", "PS1='$(false) '$PS1", "set -u", "sh +m"]


def check(setup, drawn):
    """Each snippet that gets to its end leaves its number in a file, and `try` keeps its status."""
    blocks, expected, ran = [block("lab define", "like: sh"), block("lab run", setup)], current(""), ""
    for n, (verb, lines) in enumerate(drawn):
        last = f"x=$?; echo {n} >> ran; (exit $x)" if verb == "try" else f"echo {n} >> ran"
        blocks.append(block(f"lab {verb}", "\n".join([*lines, last])))
        if expected[-1][0] == "error":
            continue
        first = next((at for at, line in enumerate(lines) if line in failing and verb == "run"), None)
        printed = "".join({**fine, **failing}[line] for line in lines[:None if first is None else first + 1])
        expected.append(("current" if first is None else "error", printed.rstrip()))
        ran += f"{n}\n" * (first is None)
    open("ran", "w").close()
    assert (run_afresh(*blocks), read("ran")) == (expected, ran), f"{read()}\nexpected {expected}"


def check_all(fine_lines):
    for setup in setups:
        lines = [line for line in fine_lines if (setup, line) != ("set -u", "$nothing")]
        check(setup, [each for line in lines for each in [("try", ["false"]), ("run", [line])]])
        for line in rng.sample([*failing], 7):
            drawn = [(verb, rng.choices(lines * 3 + [*failing], k=3)) for verb in rng.choices(["try", "run"], k=2)]
            check(setup, [*drawn, ("run", [rng.choice(lines), line, "false; echo $?"]), ("run", [""])])


check_all(fine)

# On some systems, sh is bash. That one announces its jobs.
if shutil.which("bash"):
    del failing["(exit 3) & wait $!"]
    with sh_as("bash"):
        check_all([line for line in fine if line != "false &"])
