#!/usr/bin/env python3
"""Runs sh snippets that change the shell's prompts."""
from harness import *

lab = 'PS1="(lab) $PS1"'

# An environment's name is in no result, so another console can calculate with one.
run_and_stop(
    block("sh run", "python3 -m venv --without-pip v\n. v/bin/activate"),
    block("sh run n", "python -c 'print(6 * 7)'"),
    block("bc run", "{{=n}} + 1"),
    block("sh run", "deactivate\necho done"),
)
equal(results(), current("", "42", "43", "done"))

run_and_stop(*sh(lab, "echo a\necho b"))
equal(results(), current("", "a\nb"))

run_and_stop(*sh('PS2="more $PS2"', "for i in 1 2\ndo echo $i\ndone"))
equal(results(), current("", "1\n2"))

# What a snippet prints stays, even if it's the same text or has no line ending.
run_and_stop(*sh(lab, "echo '(lab) x'\nprintf '(lab) '\necho y", "printf 42", "printf '(lab) '"))
equal(results(), current("", "(lab) x\n(lab) y", "42", "(lab)"))

run_and_stop(block("lab define", "like: sh"), block("lab try", f"{lab}\nfalse"), block("lab run", "echo $?"))
equal(results(), current("", "1"))

said = run_and_stop(*sh(lab, "if true; then"), code=1)
assert said.endswith("n.md:6: sh: unfinished\n1 of 2 results current\n"), said
equal(results(), [("current", ""), ("unfinished", "")])

# A line that a snippet leaves open isn't erased or hidden by the prompt.
run_and_stop(*sh(lab, r"printf 'done\r'", r"printf 'a\033]0;title'"))
equal(results(), current("", "done", "a"))

# The shell's options, and a shell inside it, work as they do without a change.
run_and_stop(*sh(lab, "set -eux", "echo a\nset +eux", "sh\necho b\nexit"))
equal(results(), current("", "", "+ echo a\na\n+ set +eux", "b"))

# Other changes that leave a prompt recognizable get their right result.
run_and_stop(*sh('PS1="(lab) $PS1 "', "PS2='> '", 'PS1="(new) ${PS1#(*) }"', "echo a"))
equal(results(), current("", "", "", "a"))

# The rest are unfinished, and so is text that never expands the same way, once there are jobs.
for change in [
    "PS1='$ '", "PS2=$PS1", "PS1='$(nosuch)'$PS1", "PS1='$((n += 1))'$PS1; true &",
    r'eval "PS1=\"x $PS1\""', 'PS2="$PS2 "\n' + r'eval "PS2=\"x $PS2\""',
    r'eval "PS1=\"x $PS1\""' + "; PS1='`'$PS1",
]:
    run_and_stop(*sh(change), code=1)
    equal(results(), [("unfinished", "")])

# A job that prints while a prompt is being expanded loses nothing. To time that, the front wakes
# the job and waits for it, the second time that it's expanded.
front = "$(echo >> count; [ $(wc -l < count) = 2 ] && echo > go && read x < gone; echo lab) "
job = "mkfifo go gone; { read x < go; echo job; echo > gone; } &"
run_and_stop(*sh(f"{job} PS1='{front}'$PS1\nwait\necho end"))
equal(results(), current("job\nend"))

# dash shows its prompt before each line of an alias, though it isn't ready for another snippet.
run_and_stop(*sh("alias x='echo a\nsleep 0.5 | cat; y=$(sleep 0.5)\necho b'\nx", "echo c"))
equal(results(), current("a\nb", "c"))

# The console carries on, with its environment.
write(*sh(f"{lab}; echo >> runs; x=1"))
livenotes("run", "n.md")
run_and_stop(read(), *sh("echo $x ${PS1%% *}"))
equal((results(), read("runs")), (current("", "1 (lab)"), "\n"))
