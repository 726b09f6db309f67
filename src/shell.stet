// The built-in sh. It's typed at a line at a time, and each prompt says how the last command ended.
import ./driver { Driver, left_at_continuation }
import ./prompts { Cue, mark_word }
import ./terminal { Reading, Terminal }
import ./typist { piece_bytes, typed }

pub data Shell { token: Text }

pub Shell is Driver {
  fn command(self) -> Text { command_for(@token) }

  // A snippet may start an inner shell, which shows the same prompts.
  fn may_nest(self) -> Bool { true }

  fn type_snippet(
    edit self,
    terminal: Terminal,
    input: Str,
    expects_errors: Bool,
    edit reading: Reading,
  ) {
    // Each line is typed once, in order, and all that may follow is one empty line.
    claim before Shell.type_line(_, _, text, _) {
      done = Shell.type_line.calls.size
      done <= input.lines().size and text == "{input.lines().get(done) else ""}\n"
    }

    // A snippet has only finished if none was left out, and it didn't end at a continuation prompt.
    claim if succeeds {
      Shell.type_line never failed
        and Shell.type_line.calls.size >= input.lines().size
        and (input.lines().is_empty() or last Shell.type_line returned :ready | :failed(_))
    }

    // Unless errors are expected, nothing is typed after one, and the snippet doesn't finish.
    claim before Shell.type_line(_, _, _, _) {
      expects_errors or not has_failed(input.lines(), cues())
    }

    claim if succeeds { expects_errors or not has_failed(input.lines(), cues()) }

    // If they are, no status is held against it.
    claim if expects_errors { Shell.check_status never called }

    var cue = Cue.ready, has_command = false
    for at, line in input.lines() {
      invariant cues().size == at and if at > 0 { cues()[at - 1] == cue }
      invariant expects_errors or not has_failed(input.lines(), cues())
      invariant every first in 0..at {
        if not is_no_command(input.lines()[first])
            and every between in first..at { cues()[between] == :continuation } {
          has_command and cue is :continuation
        }
      }

      has_command = (has_command and cue is :continuation) or not is_no_command(line)
      cue = @type_line(terminal, "{line}\n", edit reading)
      if has_command and not expects_errors { @check_status(cue, reading) }
    }

    // An empty line ends a line that ends with a backslash.
    if cue is :continuation {
      cue = @type_line(terminal, "\n", edit reading)
      if has_command and not expects_errors { @check_status(cue, reading) }
    }

    if cue is :continuation { fail left_at_continuation() }
  }
}

// What the console showed after each line so far.
spec fn cues() -> [Cue?] { Shell.type_line.calls.map(call => call.result) }

// Whether one of these lines has a command that, with any lines that continue it, has failed.
spec fn has_failed(lines: [Str], shown: [Cue?]) -> Bool {
  any last in 0..shown.size {
    shown[last] is some(:failed(_)) and any first in 0..min(last + 1, lines.size) {
      not is_no_command(lines[first])
        and every between in first..last { shown[between] == :continuation }
    }
  }
}

// Whether the shell has nothing to run for this line, so that it leaves $? as it was.
fn is_no_command(line: Str) -> Bool {
  text = line.trim_start()
  text is "" | "\\" or text.starts_with("#")
}

fn Shell.check_status(self, cue: Cue, reading: Reading) {
  if cue is :failed(status) {
    fail @error_after(reading.transcript, "error: a line ended with status {status}")
  }
}

// What dash shows after a syntax error, without waiting for the end of the line.
const syntax_error = Cue.failed(2)

// sh is given no more than it reads at once, and nothing after it has refused a line.
spec fn may_give(piece: [u8], seen: Reading) -> Bool {
  piece.size <= piece_bytes
    and (Terminal.feed<Shell> never called or seen.sieve.cue != syntax_error)
}

fn Shell.type_line(edit self, terminal: Terminal, text: Str, edit reading: Reading) -> Cue {
  // All of the text is typed, once and in order, unless sh has refused it partway.
  claim if succeeds {
    (typed() == text and last Terminal.converse<Shell> returned result)
      or (result == syntax_error and text.bytes.starts_with(typed()))
  }

  claim before Terminal.feed<Shell>(_, _, piece, seen) { may_give(piece, seen) }
  claim before Terminal.converse<Shell>(_, _, piece, seen) { may_give(piece, seen) }

  terminal.prepare()

  // At a syntax error, dash drops what it has read, and would take the rest for a new line.
  var rest = text
  while rest.size > piece_bytes {
    invariant typed() + rest.bytes == text.bytes

    piece = rest.first_bytes(piece_bytes)
    terminal.feed(edit self, piece, edit reading)
    if reading.sieve.cue == syntax_error {
      reading.accept_cue()
      return syntax_error
    }

    rest = rest[piece.size..]
  }

  terminal.converse(edit self, rest, edit reading)
}

// The rest of this file gives the shell its prompts. Since a snippet can change them, they have
// every form that prompts.stet gives.
//
// A prompt that a snippet has expanded and then saved can't describe its front any more, so it
// mustn't be recognized. That's why it has quotes, which eval removes, and $$ in its mark, which
// the next expansion replaces.

const backtick = "\\`"

// The shell expands all of a prompt before it prints any, so this runs first, in a subshell. Its
// arguments are $?, the prompt, and our own part of that. Descriptor 3 is the terminal.
const describe_prompt = [
  `set +euv`,
  // It says nothing if the prompts have been mixed or doubled, or if a command follows our part.
  `case ${PS1%"$livenotes_ps1"*}${PS2%"$livenotes_ps2"*} in *\$livenotes_mark*) exit;; esac`,
  `case ${2#*"$3"} in *\$\(* | *` + backtick + `*) exit;; esac`,
  // An inner shell may be reading a pipe or a file.
  `[ -t 0 ] || command printf \~`,
  // A trace of : expands the text after our part just as a prompt does. bash repeats the dot.
  `case $2 in *"$3") ;; *) (set +x; exec 2>&1; PS4=.,${2#*"$3"}`,
  `{ set -x; (exit "$1"); } 2>/dev/null; :);; esac`,
  `set -- "$1" "${2%"$3"*}"`,
  `command printf "<%s(" "$livenotes_mark" >&3`,
  // Plain text is its own copy. In bash, \ and ! aren't plain.
  `case $2 in *[\$\\!` + backtick + `]*) ;; *) command printf =%s. "$2"; exit;; esac`,
  // Other text may never expand the same way twice, so it's only copied if a job could be printing.
  `if [ "$!" ]; then command printf =; exec 3>&1; else command printf \*; exec 3>/dev/null; fi`,
  // It's expanded again either way. Errors from that have already been printed once, before the
  // first mark, so here they spoil the description.
  `set -- "$1" "$(command printf "<<%s 2>/dev/null\n%s.\n%s" livenotes_end "$2" livenotes_end)"`,
  `(exit "$1")`,
  `eval "{ command -p cat >&3; } $2" 2>&1`,
].join("; ")

// In bash, a command in front of a prompt changes $? for the rest of it. So bash first saves that,
// plus 1, and a prompt uses what's saved only once. Other shells ignore PROMPT_COMMAND.
const save_status =
  `livenotes_saved=0 PROMPT_COMMAND='{ livenotes_saved=$(($? + 1)); } 2>/dev/null'`

const last_status = `$(((livenotes_saved ? livenotes_saved - 1 : $?) + (livenotes_saved = 0)))`

// Returns the settings for PS1 or PS2, and for a copy of it that snippets leave alone.
fn prompt_settings(number: Int, ending: Str) -> Text {
  // With # in place of ##, the match would take quadratic time.
  changes = `${PS1##"$livenotes_ps1"}${PS2##"$livenotes_ps2"}${livenotes_pid#$$}`

  // This only gives the mark. But on the way it notices a changed prompt or an inner shell, and
  // until there has been one, no subshell is needed.
  watchful_mark = `${livenotes_mark#".${livenotes_changed:=` + changes + `}"}`
  subshell =
    "(set -- \"$?\" \"$PS{number}\" \"$livenotes_ps{number}\"; eval \"$livenotes_describe\")"
  description = "$\{livenotes_changed:+?$( {subshell} 3>&2 2>/dev/null)}"
  prompt = "<{watchful_mark}\"{last_status}\"{description}<$livenotes_mark{ending}"
  "PS{number}='{prompt}' livenotes_ps{number}='{prompt}'"
}

// The shell reads this from descriptor 3 as it starts. Without it, SIGINT would bring it back to
// its prompt, and a snippet that someone else interrupted would look finished.
const startup = "trap 'exit 130' INT; ENV=; exec 3<&-"

// As in a script, bash takes ! and ^ as they are, and keeps no line that another could bring back.
// These are variables, and not options, so that they reach a bash that a snippet starts.
const no_history = "histchars= HISTIGNORE='*'"

// Returns the command that starts the shell.
fn command_for(token: Str) -> Text {
  [
    "ENV=/proc/self/fd/3 livenotes_changed= livenotes_pid=$$ livenotes_mark='{mark_word(token)}'",
    "livenotes_describe='{describe_prompt}'",
    save_status,
    no_history,
    prompt_settings(1, ">"),
    prompt_settings(2, "+"),
    "exec sh -i +m 3<<'end'\n{startup}\nend",
  ].join(" ")
}
