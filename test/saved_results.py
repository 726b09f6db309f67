#!/usr/bin/env python3
"""Checks that results which earlier versions saved stay current. Their stamps are written out here,
and must never be brought up to date."""
from harness import *

# They're current as they stand, and a run gives the very same notes.
saved = [
    block("python run", "1"), block("result current 4a6b667c15c298ea", "1"),
    block("sh run", "echo 2"), block("result current 99e5766b90d0843e", "2"),
    block("sqlite run", "select 3;"), block("result current b4696422b295f7ca", "3"),
]
write(*saved)
livenotes("status", "n.md")
run_and_stop(*saved)
equal(read(), "".join(saved))

# So are those of defined consoles. The exception is the built-in sh's first kind of stamp, which is
# stale because its result may hold part of a prompt.
write(
    block("given define", "like: sh\ncommand: PS1='{token}>' PS2='{token}+' sh -i +m"),
    block("calc define", "like: bc"),
    block("python run", "1"), block("result current 4a6b667c15c298ea", "1"),
    block("calc run", "2"), block("result current 0b3f1c018060e6bb", "2"),
    block("sqlite run", "select 3;"), block("result current b4696422b295f7ca", "3"),
    block("given run", "echo 4"), block("result current 85db52738f46973f", "4"),
    block("sh run", 'PS1="(lab) $PS1"'), block("result current 139bb2817e247497", "(lab)"),
)
livenotes("mark", "n.md", code=1)
equal(results(), current("1", "2", "3", "4") + [("stale", "(lab)")])

# What `like` fills in for a console with a setting of its own is in its stamps too.
write(
    block("p define", "like: python\nprompt: {token}>"),
    block("s define", "like: sh\nprompt: {token}>"),
    block("q define", "like: sqlite\nprobe: .print {token}"),
    block("b define", "like: bc\ncommand: bc -q"),
    block("c define", 'like: bc\nprobe: print "{token}"'),
    block("p run", "1"), block("result current 2dec0f2613de0102", "1"),
    block("s run", "echo 2"), block("result current 9f148eba230ebee9", "2"),
    block("q run", "select 3;"), block("result current b4696422b295f7ca", "3"),
    block("b run", "4"), block("result current 1e78407faa427189", "4"),
    block("c run", "5"), block("result current 58ba6c0a83ac4a2d", "5"),
)
equal(report("status"), (0, ["5 of 5 results current"]))

# Failures that were saved as current stay so, but no result does once `run` has become `try`.
write(
    block("python run", "1 / 0"),
    block(
        "result current ebed66ee941b852d",
        'Traceback (most recent call last):\n  File "<console>", line 1, in <module>\n'
        "ZeroDivisionError: division by zero",
    ),
    block("python run", "2"),
    block("result current 0fb13edc7b0ad6fc", "2"),
    block("sh run", "false"),
    "```result current 48d923cb2429e42b\n```\n",
    block("bc try", "3"),
    block("result current 561ee03303a13d44", "3"),
)
stale = "n.md:20: bc: stale: it was not produced by the text as it now stands"
equal(report("status"), (1, [stale, "3 of 4 results current"]))
