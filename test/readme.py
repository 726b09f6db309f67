#!/usr/bin/env python3
"""Follows the first run in README.md. Each command has to print, and write, just what's shown there."""
from harness import *

readme = read(os.path.join(os.path.dirname(__file__), "..", "README.md"))
section = re.search(r"^## A first run\n(.*?)^## ", readme, re.M | re.S)[1]
[(_, notes), *steps] = [found[1:] for found in re.findall(r"^(`{3,})(\w+)\n(.*?)^\1$", section, re.M | re.S)]
equal([kind for kind, _ in steps], ["console", "markdown", "console", "console"])

os.mkdir("bin")
os.symlink(PROGRAM, "bin/livenotes")
os.environ["PATH"] = f"{os.path.abspath('bin')}:{os.environ['PATH']}"
write(notes, path="notes.md")
for kind, text in steps:
    if kind == "markdown":
        equal(read("notes.md"), text)
        continue
    for command, shown in re.findall(r"^\$ (.*)\n((?:[^$].*\n)*)", text, re.M):
        done = subprocess.run(command, shell=True, stdout=subprocess.PIPE, stderr=subprocess.STDOUT, text=True, timeout=100)
        equal((command, done.stdout), (command, shown))
