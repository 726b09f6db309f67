#!/usr/bin/env python3
"""Draws sqlite snippets with errors. Each has to do what it does as a script, with `.bail on` just if
it says `run`, whatever the snippets above it did."""
import random
from harness import *

rng = random.Random(1)

files = {"good.sql": ".bail off\nselect 7;\n.quit\n", "bad.sql": "select 8;\nselect nope;\nselect 9;\n", "rows.csv": "1,2\n"}
for name, text in files.items():
    with open(name, "w") as file:
        file.write(text)

fine = [
    "insert into t values (1);", "select count(*) from t;", "select 'Parse error near line 1: no such column: x';",
    "select 'Runtime error near line 1: interrupted (9)';", ".system echo Error: no >&2; false", ".import --csv rows.csv t",
    "select 'a\n.bail off\n.quit\n';", "select t\n.a from t limit 1;", "/*\n.exit 1\n*/", "# don't", "select 1\ngo", "",
    ".bail off", ".read good.sql", ".once once.txt\nselect 1;", "insert into t values (1);\n" * 100 + "-- long",
]
failing = [
    "select nope;", "selec\n1;", "insert into t values (null);", "select 1; select nope; select 2;", ".nosuch", ".mode nosuch",
    ".read missing.sql", ".read bad.sql", 'select * from "interrupted (9)";', "select 1 union all select abs(1 << 63);",
    ".output out.txt\nselect nope;\n.output",
]


def unnumbered(text):
    return re.sub(r"near line \d+", "near line N", text).rstrip()


def in_a_script(verb, lines):
    """As in a console, output is buffered by lines, the schema is loaded, and `.bail off` does nothing."""
    kept = [{".bail off": "", ".read good.sql": "select 7;"}.get(line, line) for line in lines]
    done = subprocess.run(
        ["stdbuf", "-oL", "sqlite3", "-batch", *["-bail"] * (verb == "run"), "script.db"],
        input="\n".join(["select 1 from sqlite_schema where 0;", *kept, ""]),
        stdout=subprocess.PIPE, stderr=subprocess.STDOUT, text=True,
    )
    return "error" if verb == "run" and done.returncode else "current", unnumbered(done.stdout)


def rows(path):
    return subprocess.check_output(["sqlite3", path, "select count(*) from t"])


for wrong in failing * 3:
    drawn = [("run", ["create table t(a not null);"])]
    drawn += [(verb, rng.choices(fine + failing * (verb == "try"), k=4)) for verb in rng.choices(["run", "try"], k=4)]
    drawn += [("run", [*rng.choices(fine, k=3), wrong, *rng.choices(fine, k=3), "insert into t values (1);"])]
    expected = current("") + [in_a_script(*each) for each in drawn]
    equal([mark for mark, _ in expected], ["current"] * 6 + ["error"])
    blocks = [block(f"db {verb}", "\n".join(lines)) for verb, lines in [("run", [".open notes.db"]), *drawn]]
    found = [(mark, unnumbered(text)) for mark, text in run_afresh(block("db define", "like: sqlite"), *blocks)]
    assert (found, rows("notes.db")) == (expected, rows("script.db")), f"{read()}\nexpected {expected}"
    os.remove("notes.db")
    os.remove("script.db")


def marks(*snippets):
    return [mark for mark, _ in run_afresh(*[block(f"sqlite {verb}", text) for verb, text in snippets])]


# Any number of `try` snippets may fail, even where the notes have asked for `.bail on`.
equal(marks(("run", ".bail on"), *[("try", ".bail on\nselect nope;"), ("run", "select 1;")] * 40), ["current"] * 81)

# An exit isn't an error, whatever its code, and nothing runs after one. An error above it comes first.
later = "-- a comment\n" * 200 + ".system touch after"
for above in [], [("try", "select nope;")]:
    for verb in "run", "try":
        for leaving in ".exit 1", ".exit", ".quit", ".output out.txt\n.exit 1":
            equal((leaving, marks(*above, (verb, f"{leaving}\n{later}"))[len(above):]), (leaving, ["exited"]))
    equal(marks(*above, ("run", "select nope;\n.exit 1"))[len(above):], ["error"])
for rest in "", later:
    equal(marks(("run", f'."\\161uit"\n{rest}')), ["exited"])
assert not os.path.exists("after")

# The lines that are added aren't echoed into a result.
found = run_afresh(block("sqlite run", ".echo on"), block("sqlite try", ".bail on"), block("sqlite run", ".bail off\n.nosuch"))
equal(found[:2], current("", ".bail on"))
equal((found[2][0], found[2][1].split("\n")[:2]), ("error", [".bail off", ".nosuch"]))
