#!/usr/bin/env python3
"""Starts runs with a pager set. No snippet may wait at it."""
from unittest.mock import patch
from harness import *


def results_with(settings, *blocks):
    with patch.dict(os.environ, settings):
        write(*blocks)
        start("run", "n.md", "--timeout", "20s").communicate(timeout=100)
        livenotes("stop", "n.md")
    return results()


[(mark, text)] = results_with({"MANPAGER": "less -R"}, block("python run", "help(len)"))
equal((mark, text.split("\n")[0]), ("current", "Help on built-in function len in module builtins:"))
