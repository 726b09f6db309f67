"""Helpers for the scripts, each of which starts in an empty folder."""
import atexit
import os
import re
import shutil
import subprocess
import time
from unittest.mock import patch

PROGRAM = os.environ["PROGRAM"]
os.environ["XDG_RUNTIME_DIR"] = os.path.abspath("runtime")


def block(info, body):
    return f"```{info}\n{body}\n```\n"


def sh(*snippets):
    return [block("sh run", snippet) for snippet in snippets]


written = set()


@atexit.register
def stop_all():
    for path in written:
        subprocess.run([PROGRAM, "stop", path], capture_output=True, timeout=60)


def write(*blocks, path="n.md"):
    written.add(path)
    with open(path, "w") as file:
        file.write("".join(blocks))


def read(path="n.md"):
    with open(path) as file:
        return file.read()


def results(path="n.md"):
    """Returns each result's mark and text."""
    found = re.findall(r"^(`{3,})result (\w+).*?\n(.*?)^\1$", read(path), re.M | re.S)
    return [(mark, text.removesuffix("\n")) for _, mark, text in found]


def current(*texts):
    return [("current", text) for text in texts]


def livenotes(*arguments, code=0):
    """Runs the program, checks its exit code, and returns all that it printed."""
    done = subprocess.run([PROGRAM, *arguments], capture_output=True, text=True, timeout=100)
    assert done.returncode == code, (arguments, done.returncode, done.stdout, done.stderr)
    return done.stderr + done.stdout


def report(command, *options):
    """Gives this command for n.md. Returns the exit code, and the lines of standard output."""
    done = subprocess.run([PROGRAM, command, *options, "n.md"], capture_output=True, text=True, timeout=100)
    return done.returncode, done.stdout.splitlines()


def ask(console, text, *options):
    """Returns the exit code, standard output and standard error. The notes have to be left alone."""
    before = read(), os.stat("n.md").st_mtime_ns
    done = subprocess.run([PROGRAM, "ask", *options, "n.md", console, text], capture_output=True, text=True, timeout=100)
    equal((read(), os.stat("n.md").st_mtime_ns), before)
    return done.returncode, done.stdout, done.stderr


def equal(actual, expected):
    assert actual == expected, f"expected {expected!r:.2000}, but got {actual!r:.2000}"


def run_afresh(*blocks, path="n.md", timeout="20s"):
    """Runs these notes in new consoles, whatever comes of it, and returns their results."""
    write(*blocks, path=path)
    start("run", path, "--timeout", timeout).communicate(timeout=100)
    livenotes("stop", path)
    return results(path)


def run_and_stop(*blocks, code=0):
    """Runs these notes, checks the exit code, and ends their consoles. Returns all that `run` printed."""
    write(*blocks)
    said = livenotes("run", "n.md", "--timeout", "20s", code=code)
    livenotes("stop", "n.md")
    return said


def start(*arguments):
    return subprocess.Popen([PROGRAM, *arguments], stdout=subprocess.PIPE, stderr=subprocess.STDOUT, text=True)


def require(program):
    """Skips the rest of the script if this program isn't installed."""
    if not shutil.which(program):
        with open(os.environ["SKIP_FILE"], "w") as file:
            file.write(f"{program} isn't installed")
        raise SystemExit


def sh_as(shell):
    """Within this context, new consoles find that sh is this shell."""
    folder = os.path.abspath(f"as-{shell}")
    if not os.path.exists(folder):
        os.mkdir(folder)
        os.symlink(shutil.which(shell), f"{folder}/sh")
    return patch.dict(os.environ, PATH=f"{folder}:{os.environ['PATH']}")


def wait_until(is_done):
    deadline = time.monotonic() + 30
    while not is_done():
        assert time.monotonic() < deadline, "it never happened"
        time.sleep(0.01)


def is_running(pid):
    try:
        return read(f"/proc/{pid}/stat").rpartition(")")[2].split()[0] != "Z"
    except (FileNotFoundError, ProcessLookupError):
        return False


def processes_here(name):
    """Returns the running processes of this program whose working folder is this one."""
    def is_here(pid):
        try:
            return read(f"/proc/{pid}/comm") == f"{name}\n" and os.path.samefile(f"/proc/{pid}/cwd", ".")
        except OSError:
            return False

    return [int(pid) for pid in os.listdir("/proc") if pid.isdigit() and is_here(pid)]


def keeper_of(pid):
    """Returns the keeper that this process runs under."""
    while "keep" not in read(f"/proc/{pid}/cmdline") or "stet-exec" in read(f"/proc/{pid}/comm"):
        pid = int(read(f"/proc/{pid}/stat").rpartition(")")[2].split()[1])
    return pid
