# Reviews
Each review is as it was written. Since then, these have been fixed:
- from the first, bugs 1 and 2, the failed `.open` in point 5, the snippets that are left out in point 6,
  and the read-only notes in point 10
- from the second, bugs 1, 2 and 3

## 2027-01-07, at a61a338
On the built program, with Python 3.11, dash, sqlite 3.40, GNU bc and node 22, I tried:
- about 100 questions: empty, unfinished, failing, spelled like options, and at the edges of the limits
- errors, `try`, redirected output, changed terminal modes and inner shells in the built-in consoles
- signals, `stop`, an edit and a rename during a run, signals and `stop` during a question, and seven
  commands waiting for one run
- notes that run other notes or themselves, that are cut short, or that are reached through a link
- 10,000 snippets, and quotes of 15 MB and of 100,000 lines

I didn't try a second user or machine, NFS, ARM or a real logout.

### Bugs, worst first
**1. `python` writes the values of expressions into a file that `sys.stdout` is set to.**

````markdown
```python run
import contextlib, csv, sys
with open('out.csv', 'w') as f, contextlib.redirect_stdout(f):
    w = csv.writer(sys.stdout)
    for row in [(1, 2), (30, 40)]:
        w.writerow(row)
```
````

- Right: out.csv has the rows `1,2` and `30,40`, as it does after a script. README.md says "The file
  gets only what your code prints."
- Seen: it has four rows, `1,2`, `5`, `30,40` and `7`. The result is empty and current, and `run` exits
  with 0. Likewise, after `sys.stdout = open(…)`, `sys.stdout.write('hello\n')` leaves `hello` and `6`.

**2. A syntax error in a long `sh` line is marked current, and the snippet goes on.**

````markdown
```python run xs
print(*range(1300))
```
```sh run
echo mean(kg) {{=xs}} | wc -w
touch after
```
```sh run
echo next
```
````

- Right: the second result is `error`, `touch` isn't run, and the third has no current result, by rule
  13 in NOTES.md. That's what happens with `range(900)`, where the line is under 4 KB.
- Seen, in 19 runs of 20: all three are current, `after` exists, and `run` exits with 0. A piece from
  the middle of the quoted data is also run as a command, whose name varies:

      sh: 1: Syntax error: "(" unexpected
      sh: 1: 536: not found
      0

**3. README.md's `node` console takes about 60 ms a line, so a quoted table takes minutes.**

````markdown
```node define
command: NODE_NO_READLINE=1 node
prompt: >
continuation: ...
```
```python run xs
for i in range(2000): print(i, ',')
```
```node run
const xs = [
{{=xs}}
]
xs.length
```
````

- Right: seconds. `node -i` takes 6 s for the same lines, and a defined Python console takes 0.4 s for
  2,000 lines.
- Seen: the right result, after 126 s. With 200 lines, it's about 13 s.

**4. `stop` can't end the consoles once the notes are moved and a link is left in their place.**

Run notes that have the `sh` snippet `echo $$`. Then:

    mkdir s; mv n.md s/; ln -s s/n.md n.md; livenotes stop n.md

- Right: that shell ends, either at `stop`, or after a minute as it does when its notes have gone.
- Seen: `stop` and `consoles` say "no consoles are running", and the shell is still alive 65 s later.
  `stop n.md` ended it only after the link was removed.

### For the owner to decide
I saw each of these. They're documented, or could be meant, but they could hurt.

1. **A question that only looks can cost data, by the replay that follows it.** With `.open lab.db`,
   `create table if not exists …` and an `insert` above, ask `select 1;`, add a snippet and run: the row
   is in the file twice, and all is current. With `mkdir out` and then `echo 42`, the replay fails, and
   its error replaces the saved `42`. Should `ask` warn, or have a way to promise that it only looks?
2. **A forgotten semicolon ends the console.** `ask n.md sqlite 'select * from t'` is unfinished, so the
   tables in memory are gone. After a question has ended a console, a plain `run` doesn't bring it back.
3. **One `run` can run a new snippet twice, first with a value that it then replaces.** Label a random
   number `x` in `python`. Add the `sh` snippet `echo {{=x}} >> log` below it, edit a `python` snippet
   below that, and run: log gets both the old `x` and the new. If the `sh` snippet fails on the old
   value, it's left marked `error`, under a value that it was never given.
4. **Files that `python` has left open lose their data at `stop`.** After `f = open('o', 'w')` and
   `print('data', file=f)`, o stays empty, where a script's would be written. No page says so.
5. **Some failures are marked current, with exit code 0:**
   - a failed `insert` in a console that's `like: sqlite` with `command: sqlite3 -batch lab.db`
   - a loop that someone else's SIGINT cuts short, in an `sh` with a command of its own
   - `.open nodir/lab.db` in `sqlite`, after which all the work is in memory only
   - an `.import` that rejects a row other than its last, as with `sqlite3 -bail`
6. **Snippets are left out, or run, with no warning.** One that's indented four spaces in a list is
   skipped: `x=1`, an indented `x=2` and `x` give a current `1`. A `<!--` that's never closed hides all
   that's below, where outdated results go on saying `current`. And a `<!--` after text on its line
   hides nothing, so the snippet below it runs.
7. **A prompt lands in the user's file** after `exec 2>log`, and also when `.once file` is a `sqlite`
   snippet's last line. Both are marked unfinished.
8. **Showing a value sets `_` in `python`,** as at its own prompt. So after `gettext.install('x')` and
   `_('a')`, `_('b')` is a TypeError, though it works in a script.
9. **A reader under `capture_output=True` waits silently** for Ctrl-C or `--timeout`. So does a snippet
   that calls `ask` on its own notes.
10. **A save replaces read-only notes,** and other hard links to them keep the old text.

### What's called proved
I planted these slips together in a copy, and `stet prove` still proved all 169 claims. README.md now
says that these parts are only tested.
- `python` is sent only a snippet's first line.
- A prompt that reports an error is taken for one that doesn't. Bug 2 is in the same gap.
- `bc` stops at its warnings, and not at its errors.
- `ask` takes its lock on the notes themselves, and not in the keeper's folder.
- A built-in console wins over the notes' definition of that name.
- Changing the command of a console that has a probe leaves its results current.
- A result's mark is always read as `stale`.
- The exit code is 0 with one stale result.
- A console that's quietly at work for a second is taken to want input.

## 2027-01-07, at 4b6d836
The code is the same as above, so those four bugs are still open. With the same programs, and bash 5.2,
I looked elsewhere:
- what consoles inherit: bash as `sh`, `MAIL`, `nohup`, ignored signals and open descriptors
- consoles defined for node, gdb, tclsh, bash, bc and Python's own prompt, with output that's like a prompt
- about 50 more snippets for the built-in consoles, with process pools, asyncio, triggers and `.read`
- a killed keeper, a closed terminal, a console that has ended, odd file names, and notes with an ACL
- 1,500 random Markdown files. None caused a panic, and `run`, `status` and `mark` always agreed.
- quotes of 100,000 lines in `sqlite` and `bc`, replies of 10 MB, and 300 jobs. None took 30 s.

For bugs 1 and 3, I put a link named `sh` to bash first on `PATH`, as test/sh_errors.py does. I didn't
try a system where /bin/sh is bash, such as Fedora or Arch, nor anything that the first review left out.

### Bugs, worst first
**1. Where `sh` is bash, running an `sh` snippet deletes all but 500 lines of the user's shell history.**

Give `HOME` a .bash_history of 5,000 lines, and a .bashrc that sets `HISTSIZE` and `HISTFILESIZE` to
100000 without exporting them. Run notes whose only snippet is the `sh` snippet `echo hi`.

- Right: .bash_history is left alone. Nothing in the notes touches it.
- Seen: it has 500 lines as soon as `run` has exited, with 0 and no warning. After `stop`, the snippet's
  lines have been added to it too.

**2. In README.md's `node` console, a snippet's answer lands under the next snippet, and both are current.**

````markdown
```node define
command: NODE_NO_READLINE=1 node
prompt: >
continuation: ...
```
```node run
process.stdout.write('sum => '); var s = 0; for (let i = 0; i < 1e8; i++) s += i; s
```
```node run
1 + 1
```
````

- Right: `sum => 4999999950000000` and `2`, by rule 1. That's how it goes with `sum: `. README.md says
  that a fixed prompt is checked against what the console is doing, and excepts only a snippet that
  then waits on a pipe or a socket. This one only computes.
- Seen, in 5 runs of 5, with exit code 0: the first result is `sum =`, and that's what a quote of it
  gets. The second is:

      4999999950000000
      > 2

  With `Summing...` as the text, the first result is `Summing4999999950000000` and a line with `>`. A
  snippet that prints `a -> ` and awaits a timer is cut short too.

**3. In bash, an `sh` line with a `!` in a word is skipped or rewritten, and the result is current.**

````markdown
```python run c
print('Sheet1!B2')
```
```sh run
cell=none
cell={{=c}}
echo $cell
```
````

- Right: `Sheet1!B2`, as with dash, or with the same bash on a script. Failing that, `error`. By rule 1,
  a current result's console has finished every line of its snippet.
- Seen: the second line never runs, the third does, and `run` exits with 0. The current result is:

      sh: !B2: event not found
      none

  And `echo wow!!` runs with the previous line in place of `!!`. The skipped line also happens where
  `sh` is dash, after a snippet has started `bash --norc`.

**4. `you have mail` becomes part of a current `sh` result.**

With `MAIL` naming a mailbox, as a login often sets it, run the `sh` snippet `x=6`. A second later,
append a line to the mailbox. Add `echo $((x * 7))` as a second snippet, and run again.

- Right: `42`, which is all that the snippet prints.
- Seen: the two lines `42` and `you have mail`, marked current. A snippet that quotes it gets both.

**5. A keeper whose only console has ended stays on, with its old environment.**

Run the `python` snippet `import mylib`, which fails. Wait two minutes, and run again with a `PYTHONPATH`
that has mylib.

- Right: it's imported. The console was ended at its error, and NOTES.md says that the keeper ends "after
  a minute with no consoles". Meanwhile, `consoles` should list none, as it's for living ones.
- Seen: the same ModuleNotFoundError, until `stop`. `consoles` says "python: has to restart", while `ask`
  says that it isn't running.

### For the owner to decide
I saw each of these. They're documented, or could be meant, but they could hurt.

1. **Trimming a reply changes the data that's quoted.** `values (1),(null),(3),(null),(null);` reaches
   `python` as three rows, and not five. After `.mode tabs`, a row that ends in a null loses that column.
   All is current.
2. **A carriage return within a line drops all that's before it.** `paste -d, a b` on files with CRLF
   endings gives the current rows `,10` and `,20`, with no first column.
3. **`exec < data` in `sh` runs the file's lines as commands,** as it would at a prompt. A line
   `touch ran` in the data made that file. The snippet is then marked exited.
4. **Where `sh` is bash, a result has its notices of jobs,** such as `[1] 24845` and `[1]+  Done`. The
   number is a process's, so a replay changes the result. No page says so.
5. **`consoles n.md | less` holds up every `run`** while a long listing is unread. The run says that it's
   "waiting for another run".
