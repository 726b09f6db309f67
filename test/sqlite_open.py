#!/usr/bin/env python3
"""Runs sqlite snippets that open databases. One that can't is an error, though sqlite would go on."""
import random
from harness import *

rng = random.Random(1)


def message(name):
    return f'Error: unable to open database "{name}": unable to open database file'


found = run_afresh(
    block("sqlite run", "select 1;\n.open nodir/lab.db\n.shell touch after"),
    block("sqlite run", ".shell touch after"),
    block("db define", "like: sqlite"),
    block("db run", f".open lab.db\nselect '{message('lab.db')}';"),
)
equal(found, [("error", "1\n" + message("nodir/lab.db")), ("current", message("lab.db"))])
assert not os.path.exists("after")

# In a try or a question, it's only part of the reply, and no later snippet is charged with it.
write(block("sqlite try t", ".open nodir/lab.db\nselect 1;"), block("sqlite run", "select '{{=t}}';\n.read /dev/null"))
livenotes("run", "n.md")
equal(results(), current(*[message("nodir/lab.db") + "\n1"] * 2))
equal(ask("sqlite", ".open nodir/b.db\nselect 2;"), (0, message("nodir/b.db") + "\n2\n", ""))
livenotes("stop", "n.md")

# A drawn snippet is current just if its row is then in the file, however it opens that, and whatever
# it prints around there. Otherwise it's an error, and has run nothing more.
openings = [
    ".open NAME", ".op 'NAME'", '. "open" --new NAME', r".\157pen NAME", ".open file:NAME?mode=rwc", ".open --nofollow ./NAME",
    ".read open.sql", ".read '|cat open.sql'",
]
around = [
    "", "select 'MESSAGE';", ".print 'MESSAGE'", ".shell cat message >&2", ".output stderr\nselect 'MESSAGE';", ".echo on",
    ".output out.txt", ".once out.txt", ".bail off", r".shell printf '\\033]0;'", ".shell sleep 0.15", ".read say.sql",
    "select '\n.open MESSAGE';", ".open :memory:", "-- " + "long " * 300, ".connection 1", ".shell sh job.sh &",
]
for opening in openings:
    for name in ["lab.db", "nodir/lab.db"] * 4:
        files = {
            "open.sql": f".bail off\n.open {name}\n", "say.sql": f"select '{message(name)}';\n", "message": message(name) + "\n",
            "job.sh": "for i in $(seq 3000); do cat message; done",
        }
        for path, text in files.items():
            with open(path, "w") as file:
                file.write(text)
        lines = [*rng.sample(around, 3), opening, ".shell touch after", rng.choice(around[:12]), "create table t as select 7;", ".output"]
        snippet = "\n".join(lines).replace("NAME", name).replace("MESSAGE", message(name))
        [(mark, _)] = run_afresh(block("db define", "like: sqlite"), block("db run", snippet))
        saved = subprocess.run(["sqlite3", name, "select * from t"], capture_output=True, text=True).stdout
        expected = ("current", "7\n", True) if name == "lab.db" else ("error", "", False)
        assert (mark, saved, os.path.exists("after")) == expected, ([line[:40] for line in lines], name, mark, saved)
        for path in filter(os.path.exists, ["lab.db", "after"]):
            os.remove(path)
