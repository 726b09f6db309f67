"""Helpers for the scripts, each of which starts in an empty folder."""
import os
import re
import subprocess
import tempfile

PROGRAM = os.environ["PROGRAM"]
runtime = tempfile.TemporaryDirectory()
os.environ["XDG_RUNTIME_DIR"] = runtime.name


def block(info, body):
    return f"```{info}\n{body}\n```\n"


def write(*blocks, path="n.md"):
    with open(path, "w") as file:
        file.write("".join(blocks))


def read(path="n.md"):
    with open(path) as file:
        return file.read()


def results(path="n.md"):
    """Returns each result's mark and text."""
    found = re.findall(r"^(`{3,})result (\w+).*?\n(.*?)^\1$", read(path), re.M | re.S)
    return [(mark, text.removesuffix("\n")) for _, mark, text in found]


def current(*texts):
    return [("current", text) for text in texts]


def livenotes(*arguments, code=0):
    """Runs the program, checks its exit code, and returns all that it printed."""
    done = subprocess.run([PROGRAM, *arguments], capture_output=True, text=True, timeout=100)
    assert done.returncode == code, (arguments, done.returncode, done.stdout, done.stderr)
    return done.stderr + done.stdout


def equal(actual, expected):
    assert actual == expected, f"expected {expected!r:.2000}, but got {actual!r:.2000}"
