# Reviews

## 2027-01-07, at a61a338
On the built program, with Python 3.11, dash, sqlite 3.40, GNU bc and node 22, I tried:
- about 100 questions: empty, unfinished, failing, spelled like options, and at the edges of the limits
- errors, `try`, redirected output, changed terminal modes and inner shells in the built-in consoles
- signals, `stop`, an edit and a rename during a run, signals and `stop` during a question, and seven
  commands waiting for one run
- notes that run other notes or themselves, that are cut short, or that are reached through a link
- 10,000 snippets, and quotes of 15 MB and of 100,000 lines

I didn't try a second user or machine, NFS, ARM or a real logout.

### Bugs, worst first
**1. `python` writes the values of expressions into a file that `sys.stdout` is set to.**

````markdown
```python run
import contextlib, csv, sys
with open('out.csv', 'w') as f, contextlib.redirect_stdout(f):
    w = csv.writer(sys.stdout)
    for row in [(1, 2), (30, 40)]:
        w.writerow(row)
```
````

- Right: out.csv has the rows `1,2` and `30,40`, as it does after a script. README.md says "The file
  gets only what your code prints."
- Seen: it has four rows, `1,2`, `5`, `30,40` and `7`. The result is empty and current, and `run` exits
  with 0. Likewise, after `sys.stdout = open(…)`, `sys.stdout.write('hello\n')` leaves `hello` and `6`.

**2. A syntax error in a long `sh` line is marked current, and the snippet goes on.**

````markdown
```python run xs
print(*range(1300))
```
```sh run
echo mean(kg) {{=xs}} | wc -w
touch after
```
```sh run
echo next
```
````

- Right: the second result is `error`, `touch` isn't run, and the third has no current result, by rule
  13 in NOTES.md. That's what happens with `range(900)`, where the line is under 4 KB.
- Seen, in 19 runs of 20: all three are current, `after` exists, and `run` exits with 0. A piece from
  the middle of the quoted data is also run as a command, whose name varies:

      sh: 1: Syntax error: "(" unexpected
      sh: 1: 536: not found
      0

**3. README.md's `node` console takes about 60 ms a line, so a quoted table takes minutes.**

````markdown
```node define
command: NODE_NO_READLINE=1 node
prompt: >
continuation: ...
```
```python run xs
for i in range(2000): print(i, ',')
```
```node run
const xs = [
{{=xs}}
]
xs.length
```
````

- Right: seconds. `node -i` takes 6 s for the same lines, and a defined Python console takes 0.4 s for
  2,000 lines.
- Seen: the right result, after 126 s. With 200 lines, it's about 13 s.

**4. `stop` can't end the consoles once the notes are moved and a link is left in their place.**

Run notes that have the `sh` snippet `echo $$`. Then:

    mkdir s; mv n.md s/; ln -s s/n.md n.md; livenotes stop n.md

- Right: that shell ends, either at `stop`, or after a minute as it does when its notes have gone.
- Seen: `stop` and `consoles` say "no consoles are running", and the shell is still alive 65 s later.
  `stop n.md` ended it only after the link was removed.

### For the owner to decide
I saw each of these. They're documented, or could be meant, but they could hurt.

1. **A question that only looks can cost data, by the replay that follows it.** With `.open lab.db`,
   `create table if not exists …` and an `insert` above, ask `select 1;`, add a snippet and run: the row
   is in the file twice, and all is current. With `mkdir out` and then `echo 42`, the replay fails, and
   its error replaces the saved `42`. Should `ask` warn, or have a way to promise that it only looks?
2. **A forgotten semicolon ends the console.** `ask n.md sqlite 'select * from t'` is unfinished, so the
   tables in memory are gone. After a question has ended a console, a plain `run` doesn't bring it back.
3. **One `run` can run a new snippet twice, first with a value that it then replaces.** Label a random
   number `x` in `python`. Add the `sh` snippet `echo {{=x}} >> log` below it, edit a `python` snippet
   below that, and run: log gets both the old `x` and the new. If the `sh` snippet fails on the old
   value, it's left marked `error`, under a value that it was never given.
4. **Files that `python` has left open lose their data at `stop`.** After `f = open('o', 'w')` and
   `print('data', file=f)`, o stays empty, where a script's would be written. No page says so.
5. **Some failures are marked current, with exit code 0:**
   - a failed `insert` in a console that's `like: sqlite` with `command: sqlite3 -batch lab.db`
   - a loop that someone else's SIGINT cuts short, in an `sh` with a command of its own
   - `.open nodir/lab.db` in `sqlite`, after which all the work is in memory only
   - an `.import` that rejects a row other than its last, as with `sqlite3 -bail`
6. **Snippets are left out, or run, with no warning.** One that's indented four spaces in a list is
   skipped: `x=1`, an indented `x=2` and `x` give a current `1`. A `<!--` that's never closed hides all
   that's below, where outdated results go on saying `current`. And a `<!--` after text on its line
   hides nothing, so the snippet below it runs.
7. **A prompt lands in the user's file** after `exec 2>log`, and also when `.once file` is a `sqlite`
   snippet's last line. Both are marked unfinished.
8. **Showing a value sets `_` in `python`,** as at its own prompt. So after `gettext.install('x')` and
   `_('a')`, `_('b')` is a TypeError, though it works in a script.
9. **A reader under `capture_output=True` waits silently** for Ctrl-C or `--timeout`. So does a snippet
   that calls `ask` on its own notes.
10. **A save replaces read-only notes,** and other hard links to them keep the old text.

### What's called proved
I planted these slips together in a copy, and `stet prove` still proved all 169 claims. README.md now
says that these parts are only tested.
- `python` is sent only a snippet's first line.
- A prompt that reports an error is taken for one that doesn't. Bug 2 is in the same gap.
- `bc` stops at its warnings, and not at its errors.
- `ask` takes its lock on the notes themselves, and not in the keeper's folder.
- A built-in console wins over the notes' definition of that name.
- Changing the command of a console that has a probe leaves its results current.
- A result's mark is always read as `stale`.
- The exit code is 0 with one stale result.
- A console that's quietly at work for a second is taken to want input.
