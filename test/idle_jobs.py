#!/usr/bin/env python3
"""Leaves a job in each kind of console, and has it print more than a terminal holds at each time
when that console is idle. It has to get to its end, and none of that may be in a result."""
from harness import *

with open("job.sh", "w") as file:
    file.write("until [ -e go ]; do sleep 0.01; done; seq 100000; touch done")

# For each console: a snippet that leaves the job running, and one that prints 1.
consoles = {
    "sh": ("sh job.sh &", "echo 1"),
    "python": ("import subprocess; p = subprocess.Popen(['sh', 'job.sh'])", "1"),
    "sqlite": (".system sh job.sh &", "select 1;"),
    "own": ("sh job.sh &", "echo 1"),
}
own = block("own define", "command: PS1= sh +m\nprobe: printf %s {token}")
let_it_print = "touch go; until [ -e done ]; do sleep 0.01; done"

meanwhile = {
    "between runs": [],
    "another's snippet": [block("other define", "like: sh"), block("other run", let_it_print)],
    "another's start": [block("other define", f"like: bc\ncommand: {let_it_print}; bc -q"), block("other run", "")],
}

for name, (leave, one) in consoles.items():
    for time_to_print, blocks in meanwhile.items():
        write(own, block(f"{name} run", leave), *blocks)
        livenotes("run", "n.md", "--timeout", "10s")
        subprocess.run(let_it_print, shell=True, timeout=10)
        write(read(), block(f"{name} run", one))
        livenotes("run", "n.md")
        equal((name, time_to_print, results()[-1:]), (name, time_to_print, current("1")))
        livenotes("stop", "n.md")
        os.remove("go")
        os.remove("done")

# A job that never stops printing holds up neither another console, nor the next command.
write(block("sh run", "(until [ -e go ]; do sleep 0.01; done; exec yes) &"))
livenotes("run", "n.md")
open("go", "w").close()
write(read(), *[block("python run", "1")] * 100)
livenotes("run", "n.md", "--timeout", "10s")
equal(results()[1:], current(*["1"] * 100))
equal(livenotes("stop", "n.md"), "stopped\n")
