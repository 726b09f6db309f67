#!/usr/bin/env python3
"""Has defined consoles print what looks like their prompt, and go on working. They haven't finished.
But one that's really at its prompt has, whatever goes on in the background."""
from concurrent.futures import ThreadPoolExecutor
from itertools import product
from harness import *

spin = "{ const t = Date.now(); while (Date.now() - t < 1000); }"
with open("spin.py", "w") as file:
    file.write("import time\ndef spin(_=0):\n    t = time.time()\n    while time.time() - t < 1: pass\nif __name__ == '__main__': spin()\n")

node = {
    "prompts": "prompt: >\ncontinuation: ...", "texts": ["sum => ", "Summing..."],
    "line": "process.stdout.write('TEXT'); WORK; 42", "next": "1 + 1", "works": [spin],
    "setups": [
        "0", "setInterval(() => {}, 20); 0", "child_process.spawn('sh', ['-c', 'while sleep 0.01; do :; done']); 0",
        "new worker_threads.Worker('const t = Date.now(); while (Date.now() - t < 2000); setInterval(() => {}, 9)', {eval: true}); 0",
    ],
}
consoles = {
    "NODE_NO_READLINE=1 node": {
        **node,
        "works": [
            spin, "child_process.execSync('python3 spin.py')", "child_process.execSync('sleep 1')",
            "Atomics.wait(new Int32Array(new SharedArrayBuffer(4)), 0, 0, 1000)",
        ],
    },
    "cat | NODE_NO_READLINE=1 node -i": {**node, "setups": ["0"]},
    "python3 -q": {
        "prompts": "prompt: >>>\ncontinuation: ...", "texts": [">>> "],
        "line": "print('TEXT', end='', flush=True); _ = WORK; 42", "next": "1 + 1",
        "works": ["spin()", "pool.map(spin, [0])", "subprocess.run(['python3', 'spin.py'], stdout=subprocess.PIPE)"],
        "setups": ["from spin import spin; import multiprocessing, subprocess; pool = multiprocessing.Pool(2); 0"],
    },
    "PS1='$ ' sh -i +m": {
        "prompts": "prompt: $", "texts": ["in US$ "], "line": "printf 'TEXT'; WORK; echo 42", "next": "echo 2",
        "works": ["python3 spin.py | cat", "x=$(python3 spin.py)"], "setups": ["echo 0", "sleep 600 | cat & echo 0"],
    },
    "tclsh": {
        "prompts": "prompt: %", "texts": ["50% "], "next": "expr 1 + 1", "setups": ["after 1 {set a 0}; vwait a; set a"],
        "line": "puts -nonewline {TEXT}; flush stdout; WORK; expr 42",
        "works": ["set t [clock millis]; while {[clock millis] - $t < 1000} {}", "exec python3 spin.py"],
    },
}


def check(number, command, prompts, snippets, expected):
    path = f"{number}.md"
    blocks = [block("own define", f"command: {command}\n{prompts}"), *[block("own run", each) for each in snippets]]
    assert run_afresh(*blocks, path=path, timeout="30s") == current(*expected), read(path)


cases = [
    (command, it["prompts"], [setup, it["line"].replace("TEXT", text).replace("WORK", work), it["next"]], ["0", text + "42", "2"])
    for command, it in consoles.items() if all(map(shutil.which, re.findall("node|tclsh", command)))
    for setup, text, work in product(it["setups"], it["texts"], it["works"])
]

# A job or a thread that computes for good holds nothing up.
forever = {
    "NODE_NO_READLINE=1 node": ["new worker_threads.Worker('for (;;);', {eval: true}); 0", "child_process.exec('while :; do :; done'); 0"],
    "python3 -q": ["import threading; threading.Thread(target=exec, args=['while True: pass']).start(); 0"],
    "PS1='$ ' sh -i +m": ["while :; do :; done & echo 0"],
    "tclsh": ["exec sh -c {while :; do :; done} &; expr 0"],
}
cases += [
    (command, consoles[command]["prompts"], [setup, consoles[command]["next"]], ["0", "2"])
    for command in {case[0] for case in cases} for setup in forever.get(command, [])
]
with ThreadPoolExecutor(3) as pool:
    list(pool.map(lambda number: check(number, *cases[number]), range(len(cases))))
