#!/usr/bin/env python3
"""Has defined consoles print what looks like their prompt, and go on working. They haven't finished."""
from harness import *

require("node")
node = "command: NODE_NO_READLINE=1 node\nprompt: >\ncontinuation: ..."
spin = "{ const t = Date.now(); while (Date.now() - t < 1000); }"
found = run_afresh(
    block("node define", node),
    block("node run", f"process.stdout.write('sum => '); {spin}; 42"),
    block("node run", "1 + 1"),
)
equal(found, current("sum => 42", "2"))
