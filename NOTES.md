# Notes

## Rules that must always hold
1. A result is current only if its console ran exactly the snippets above it, in order, and finished
   every line of its own snippet, in order, and only if each result that it quotes is current too. After
   `run` or `mark`, no other result says `current`. README.md gives the limits for consoles that the
   notes define.
2. Results that an earlier version saved as current stay current, even tracebacks, until their snippets
   run again, unless the notes are refused.
3. A console whose snippet was interrupted, left unfinished or marked `error` is never told anything
   again. Nor is one whose question was interrupted or left unfinished.
4. A console carries on, and repeats no work, unless something that it was told has changed. A question
   counts as a change.
5. Nothing in my notes changes except the result blocks, and those are never written over notes that
   changed during the run.
6. `ask` never changes my notes, never starts a console, and never runs a snippet from my notes.
7. A current `sh` result has all that its snippet printed, and no part of a prompt. In any built-in
   console, a snippet that waits for its jobs finishes, and its result has all that they printed. The
   one exception is a clock in front of `sh`'s prompt.
8. No line of a `run` snippet runs after its error, and neither its result nor any that depends on it
   is current. What a snippet prints never makes it an error, and never hides one. This is for the
   built-in consoles, and those that are only `like` one.
9. A line of `sh` runs as it's written, and no piece of one ever runs on its own.
10. Consoles leave my shell's history alone, and `python` puts in my files only what my code prints.
11. Logging out and in never leaves a console alive that `stop` can't end.
12. Consoles are closed to other users, and to other machines that share my home folder.

## Other rules
- A result stays current once its console has gone, as long as the text above it is what that console
  ran. So notes can be checked on another machine.
- If a `bc` line has several errors, the result ends with the first one's message. For rule 8, it's
  enough there that nothing from after an error is kept.
- In a console with settings of its own, changing `run` to `try` isn't an edit.
- A `sh` that exits at a failed line, as after `set -e`, is marked exited.
- A traceback's lines count the snippet with its quotes filled in. A process that a `python` snippet
  forks ends at the end of that snippet.
- If a `python` snippet sets `sys.displayhook`, `sys.stdout` is the terminal while that shows a value,
  for other threads too. The console keeps descriptor 255 for values.
- The line numbers in `sqlite`'s and `bc`'s messages count all that the console has been given, and
  not from the snippet's start. In `sqlite`, they start again after each `try`.
- `sqlite` is given a `.bail` line before each snippet, and after each `.bail` or `.read` in one. After
  `.echo on`, those are left out of results, but not out of a file that `.output` names.
- An `.open` has failed if, during that line or the `.read` that it's in, a message says so of the
  database that's then in use, and that has no file. So a job, or that file, could forge one only for a
  database that's in memory anyway. After any such message, `sqlite` is given up to three lines that
  check it, and what's printed meanwhile is dropped.
- The files and the clock that a snippet reads aren't tracked. After they change, stop the consoles
  and run the notes again.
- A result is the `result` block directly beneath a snippet. One that's edited by hand is stale. One
  that has lost its snippet is marked stale, and never removed.
- A stale result keeps its stamp, so undoing the edit makes it current again.
- A snippet that's interrupted, unfinished or exits keeps its old text under the new mark. What it
  printed goes to standard error, and its console is ended, with all that it started.
- If a snippet ends at a continuation prompt, any console but the built-in `python` gets one empty
  line. If it's still there, the snippet is unfinished. So is one that reads its terminal for a second
  with no prompt, as `input()` does. In a built-in console, that's so even while a job or one of its
  own threads works or prints.
- Where /proc can't show that a snippet is stuck, it waits for Ctrl-C or `--timeout`. That's so if the
  reader's output is captured in a console that isn't built in, or by a poll, as Python's
  `capture_output=True` does. It's also so if a thread is at work in the reader's process, unless the
  reader is a built-in console's main thread.
- A prompt isn't believed while a thread that the console had at its first prompt is computing. Nor is
  it while a later thread or program is, unless something reads the terminal or one of those first
  threads may be listening to it. If that never ends, the snippet waits for Ctrl-C or `--timeout`.
- If someone else sends SIGINT to a built-in console, it ends, and its snippet is marked exited,
  unless a snippet has set its own handler. If only a program that a snippet runs is interrupted, what
  was printed is the reply.
- A failed snippet holds up the later ones on its console, and those that quote any of them. It's
  tried again by the next `run`.
- `run` brings every console to its last snippet, even if the results were current already. But one
  that has got there, and has since ended or been asked a question, is left as it is.
- `ask` doesn't read the notes, so they may have a mistake in them. What a question does is there for
  later questions, until its console restarts. `consoles` lists only snippets.
- A question is UTF-8, with no control character but tab and line feed. Any other is refused before its
  console is looked for.
- Removing snippets from a console's end restarts nothing. Removing all of them stops it.
- A quote is the whole reply, however many lines it has. It can only name a snippet above.
- Replies are plain text, without colors, redrawn lines or spaces at the ends of lines. In a built-in
  console, a last line that ends in a carriage return is kept.
- Consoles have `PAGER`, `MANPAGER` and `GIT_PAGER` set to `cat`, and `HISTFILE` and `HISTFILESIZE`
  empty.
- `bc` reads its snippets from `/dev/./tty`. Its errors still say `(standard_in)`, which takes the place
  of that name, before a space, anywhere in a reply.
- `sh` has `PROMPT_COMMAND` and a few variables named `livenotes_…` in its environment, which its
  prompts need. Once a prompt has been changed, and in an inner shell, each prompt runs a subshell,
  and commands in front of it run twice.
- `sh` also has `histchars` empty and `HISTIGNORE` set to `*`. So a bash there keeps no history, and `!`
  and `^` mean what they do in a script.
- Notes are UTF-8, and a snippet's text has no control character but tab.
- A snippet or a definition that's indented at all, even outside a list, is refused. So is one in a
  block quote, or below a `<!--` that's never closed. Inside a closed comment or a longer fence it's only
  text, also where that is itself indented or quoted. A comment has to start its line or its list item.
- Notes are refused if any block is never closed, or holds an opening fence of its own kind and length,
  which is what a lost closing fence looks like. To show such a line, give the block a longer fence.
- Consoles run in the notes' folder, with the environment of the `run` that started their keeper. Its
  folder is under `XDG_RUNTIME_DIR`, or else `HOME`, which has to be an absolute path.
- The keeper ends at `stop`. It also ends after a minute without a command, if the notes have gone or it
  remembers no console. It remembers one that has ended, as at an error, and `consoles` says that this
  has to restart. So a keeper whose only console has ended stays on, with its old environment.
- A run that's going on at a logout carries on, and `run`, `ask` and `consoles` after the login wait
  for it.
- Each `XDG_RUNTIME_DIR` has its own consoles. If a login is given another path, `run` starts new ones,
  but `stop` also ends those whose folder has been removed.
- Notes that another program has open for writing count as changed, if there's anything to write.
- Notes are read-only if their owner has no permission to write them, whoever runs the command. `run`
  still runs their snippets, since only that shows whether there's anything to write.
- A save puts a new file in the notes' place. It has their owner and permissions, but other hard links
  keep the old text.
- If the notes are edited twice within the instant of a save, one version is left beside them, and
  the message names it. On a disk that can't exchange two files, such as NFS, an edit in that instant
  can be missed.
