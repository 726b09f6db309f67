# Notes

## Rules that must always hold
1. A result is current only if its console ran exactly the snippets above it, in order, and finished
   every line of its own snippet, in order, and only if each result that it quotes is current too. After
   `run` or `mark`, no other result says `current`. README.md gives the limits for custom consoles.
2. Results that an earlier version saved as current stay current, even tracebacks, until their snippets
   run again, unless the notes are refused.
3. A console whose snippet was interrupted, left unfinished or marked `error` is never told anything
   again. Nor is one whose question was interrupted or left unfinished.
4. A console carries on, and repeats no work, unless something that it was told has changed. A question
   counts as a change.
5. Nothing in my notes changes except the result blocks, and those are never written over notes that
   changed during the run.
6. `ask` never changes my notes, never starts a console, and never runs a snippet from my notes.
7. A current `sh` result has all that its snippet printed, and no part of a prompt. In any built-in
   console, a snippet that waits for its jobs finishes, and its result has all that they printed. The
   one exception is a clock in front of `sh`'s prompt.
8. No line of a `run` snippet runs after its error, and neither its result nor any that depends on it
   is current. What a snippet prints never makes it an error, and never hides one. This is for the
   built-in consoles.
9. A line of `sh` runs as it's written, and no piece of one ever runs on its own.
10. Consoles leave my shell's history alone, and `python` puts in my files only what my code prints.
11. Logging out and in never leaves a console alive that `stop` can't end.
12. Consoles are closed to other users, and to other machines that share my home folder.

## Other rules
### Notes and results
- Notes are UTF-8, and a snippet's text has no control character but tab.
- A snippet or a definition that's indented at all, even outside a list, is refused. So is one in a
  block quote, or below a `<!--` that's never closed. Inside a closed comment or a longer fence it's only
  text, also where that is itself indented or quoted.
- Notes are refused if any block is never closed, or holds an opening fence of its own kind and length,
  which is what a lost closing fence looks like. To show such a line, give the block a longer fence.
- A result is the `result` block directly beneath a snippet. One that's edited by hand is stale. One
  that has lost its snippet is marked stale, and never removed.
- A stale result keeps its stamp, so undoing the edit makes it current again.
- A result stays current once its console has gone, so notes can be checked on another machine.
- Replies are plain text, without colors, redrawn lines or spaces at the ends of lines. In a built-in
  console, a last line that ends in a carriage return is kept.
- A snippet that's interrupted, unfinished or exits keeps its old text under the new mark. What it
  printed goes to standard error, and its console is ended, with all that it started. As after an error,
  it holds up what depends on it, and the next `run` tries it again.
- `run` brings every console to its last snippet, even if the results were current already. But one
  that has got there, and has since ended or been asked a question, is left as it is.
- Removing snippets from a console's end restarts nothing. Removing all of them stops it.

### Saving
- Notes that another program has open for writing count as changed, if there's anything to write. Linux
  shows such a program only for your own files, on a local disk.
- Notes are read-only if their owner has no permission to write them, even for root. `run` still runs
  their snippets. If there's then anything to write, it says so and exits with 2, as `mark` does. Once
  writing is allowed, the next `run` repeats no work.
- Saved notes keep their owner and permissions. If they're edited twice within the instant of a save, one
  version is left beside them, and the message names it.

### Questions
- A question may have several lines, and is read as a `try` snippet, without its quotes filled in. Its
  reply is printed as a result would hold it, or not at all if it's empty. `--timeout`, `--max-reply` and
  Ctrl-C work as for `run`. Text that's spelled like one of `ask`'s options needs `--` before it.
- `ask` exits with 0 after a reply. If the text is interrupted, is unfinished or exits, standard error says
  which, with the end of what was printed, and the exit code is 1, except after Ctrl-C. That console comes
  back when `run` next has something new for it, or after `stop` and `run`.
- `ask` exits with 2 if the console isn't running. It does so before it looks for the console if the text
  isn't UTF-8, or has a control character other than tab and line feed.
- `ask` waits for a `run` of the same notes. It doesn't read them, so they may have a mistake in them.
- What a question does is there for later questions, until its console restarts. `consoles` says that the
  console has to restart, and lists only snippets.

### Errors
- Warnings aren't errors, nor is a failure within a job or a thread. In `python`, an exception is one
  wherever its message goes.
- Changing `run` to `try`, or back, is an edit, except in a custom console. After an error in a `try`,
  `python` goes on with the next statement at the top level, and in `sh` the next snippet still sees `$?`.
- A failed `sh` line's status goes to standard error. An `sh` that exits at one, as after `set -e`, is
  marked exited.
- `sh` is given a long line 1,000 bytes at a time, so that none of it runs after a syntax error. If /proc
  can't show an inner shell reading, as under `sudo`, that has 50 ms to refuse each piece.
- None of a `python` snippet runs if it has a syntax error or stops short. A traceback's lines count from
  the start of the snippet that the code is in, with its quotes filled in.
- If a `bc` line has several errors, the result ends with the first one's message. `bc` is given up to
  1,000 bytes at a time, so it may have begun later lines as it's ended. For rule 8, it's enough that
  nothing from them is kept. Text that's printed by a library in `BC_ENV_ARGS` can pass for an error.
- The line numbers in `sqlite`'s and `bc`'s messages count all that the console has been given, and
  not from the snippet's start. In `sqlite`, they start again after each `try`.
- `sqlite` exits with 1 at an error, so two other such exits are marked `error` too: `.exit 1` in a
  file that's `.read`, and someone else's SIGINT between two statements, once a `try` has had an error.
- In a `try`, `sqlite` still exits at a `.bail on` that comes after an error, or that's in a `.read`
  file with one.
- An `.open` has failed if, during that line or the `.read` that it's in, a message says so of the
  database that's then in use, and that has no file. So a job, or that file, could forge one only for a
  database that's in memory anyway. After any such message, `sqlite` is given up to three lines that
  check it, and what's printed meanwhile is dropped.
- If someone else sends SIGINT to a built-in console, it ends, and its snippet is marked exited,
  unless a snippet has set its own handler. If only a program that a snippet runs is interrupted, what
  was printed is the reply.

### When a snippet has finished
- If a snippet ends at a continuation prompt, any console but the built-in `python` gets one empty
  line. If it's still there, the snippet is unfinished. So is one that reads its terminal for a second
  with no prompt, as `input()` does. In a built-in console, that's so even while a job or one of its
  own threads works or prints.
- In a built-in console, neither a program that a snippet runs nor `bc`'s `read()` can take that snippet's
  later lines. A job that's still going holds nothing up. But if it's reading the terminal when a line is
  due, that snippet is unfinished. In `python`, all of a snippet's lines are due at its start.
- Where /proc can't show that a snippet is stuck, it waits for Ctrl-C or `--timeout`. That's so if the
  reader's output is captured by a poll, or in any way in a custom console. It's also so if a thread is
  at work in the reader's process, unless the reader is a built-in console's main thread.
- A prompt isn't believed while a thread that the console had at its first prompt is computing. Nor is
  it while a later thread or program is, unless something reads the terminal or one of those first
  threads may be listening to it. If that never ends, the snippet waits for Ctrl-C or `--timeout`.
- In a custom console, a prompt or a probe's answer counts only if it's the last thing printed. A prompt's
  text can pass for one while the snippet awaits an event, a pipe or a socket, sleeps while another thread
  or a job does, or leaves its work to a new thread, a job or another machine and goes on listening.

### Changed prompts
- In the built-in `sh`, text in front of `PS1` or `PS2` is in no result. It may have colors, several lines,
  or parts that the shell expands. Spaces or colors after a prompt, and putting a saved prompt back, give
  right results too.
- Any other change makes a snippet unfinished, at the latest when the shell shows that prompt: replacing
  or unsetting one, adding text or a command after it, using one in the other, or expanding one with
  `eval`. So does text in front that fails to expand, or has a command that prints an error or is traced.
- So does text in front that expands differently each time, such as a clock, once the shell has started a
  background job. A process that the shell doesn't know as its job, as after `(command &)`, can lose what
  it prints in the instant that text in front is being expanded.
- Once a prompt has been changed, and in an inner shell, each prompt runs a subshell, and commands in
  front of it run twice.
- The built-in `python` never shows `sys.ps1` or `sys.ps2`, so changing them makes no difference.

### What consoles are given
- Consoles have `PAGER`, `MANPAGER` and `GIT_PAGER` set to `cat`, and `HISTFILE` and `HISTFILESIZE`
  empty.
- `sh` has `PROMPT_COMMAND` and a few variables named `livenotes_…`, which its prompts need. It also has
  `histchars` empty and `HISTIGNORE` set to `*`, so in a bash there, `!` and `^` mean what they do in a
  script.
- A `python` snippet can set `sys.stdout` or `sys.stderr` to a file, for a while or for good, and values
  still go in the result. The console keeps descriptor 255 for them. If a snippet sets `sys.displayhook`,
  `sys.stdout` is the terminal while that shows a value, for other threads too.
- A process that a `python` snippet forks ends at the end of that snippet.
- `sqlite` is given a `.bail` line before each snippet, and after each `.bail` or `.read` in one. After
  `.echo on`, those are left out of results, but not out of a file that `.output` names.
- `bc` reads its snippets from `/dev/./tty`. Its errors still say `(standard_in)`, which takes the place
  of that name, before a space, anywhere in a reply.

### The keeper
- Consoles run in the notes' folder. The keeper's own folder is under `XDG_RUNTIME_DIR`, or else `HOME`,
  which has to be an absolute path.
- The keeper ends at `stop`. It also ends after a minute without a command, if the notes have gone or it
  remembers no console. It remembers one that has ended, as at an error, and `consoles` says that this
  has to restart. So a keeper whose only console has ended stays on, with its old environment.
- Consoles and their jobs outlast a logout, unless the system kills your processes then. After the login,
  commands reach the same ones, and `run`, `ask` and `consoles` wait for a run that's still going.
- Each `XDG_RUNTIME_DIR` has its own consoles. If a login is given another path, `run` starts new ones,
  but `stop` also ends those whose folder has been removed.
