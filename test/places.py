#!/usr/bin/env python3
"""Runs notes in odd places. Each run works, or says at once why it can't."""
from glob import glob
from itertools import product
from unittest.mock import patch
from harness import *

os.mkdir("sub")
os.mkdir("real")
os.symlink("real", "link")

homes = [os.path.abspath(each) for each in ["a b", "link", "x" * 200, "\udcff"]] + ["home", ".", "sub/../home"]
for variable, home, path in product(["XDG_RUNTIME_DIR", "HOME"], homes, ["n.md", "sub/n.md"]):
    with patch.dict(os.environ, {"XDG_RUNTIME_DIR": "", variable: home}):
        write(block("bc run", "1"), path=path)
        if os.path.isabs(home):
            livenotes("run", path)

            # Its keeper is found again if it loses its socket.
            for socket in glob(f"{home}/**/socket", recursive=True, include_hidden=True):
                os.remove(socket)
            assert "can carry on" in livenotes("consoles", path)
            equal((results(path), livenotes("stop", path)), (current("1"), "stopped\n"))
        else:
            assert "has to be an absolute path" in livenotes("run", path, code=2)
equal(os.listdir("sub"), ["n.md"])

# Any name that the disk takes will do for notes, and a save leaves nothing beside them.
os.mkdir("names")
for name in ["a" * 240 + ".md", "a" * 255, "記" * 85, "-x.md", ".md", "a b\n'$.md", "\udcff" * 255]:
    path = f"names/{name}"
    write(block("bc run", "1"), path=path)
    livenotes("run", path)
    equal((results(path), os.listdir("names")), (current("1"), [name]))
    livenotes("stop", path)
    os.remove(path)
