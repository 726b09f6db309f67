// The built-in sh. Its prompts have every form that prompts.stet gives, since a snippet can change
// them.
//
// A prompt that a snippet has expanded and then saved can't describe its front any more, so it
// mustn't be recognized. That's why it has quotes, which eval removes, and $$ in its mark, which
// the next expansion replaces.
import ./prompts { Cue, mark_word }

const backtick = "\\`"

// The shell expands all of a prompt before it prints any, so this runs first, in a subshell. Its
// arguments are $?, the prompt, and our own part of that. Descriptor 3 is the terminal.
const describe_prompt = [
  `set +euv`,
  // It says nothing if the prompts have been mixed or doubled, or if a command follows our part.
  `case ${PS1%"$livenotes_ps1"*}${PS2%"$livenotes_ps2"*} in *\$livenotes_mark*) exit;; esac`,
  `case ${2#*"$3"} in *\$\(* | *` + backtick + `*) exit;; esac`,
  // An inner shell may be reading a pipe or a file.
  `[ -t 0 ] || command printf \~`,
  // A trace of : expands the text after our part just as a prompt does. bash repeats the dot.
  `case $2 in *"$3") ;; *) (set +x; exec 2>&1; PS4=.,${2#*"$3"}`,
  `{ set -x; (exit "$1"); } 2>/dev/null; :);; esac`,
  `set -- "$1" "${2%"$3"*}"`,
  `command printf "<%s(" "$livenotes_mark" >&3`,
  // Plain text is its own copy. In bash, \ and ! aren't plain.
  `case $2 in *[\$\\!` + backtick + `]*) ;; *) command printf =%s. "$2"; exit;; esac`,
  // Other text may never expand the same way twice, so it's only copied if a job could be printing.
  `if [ "$!" ]; then command printf =; exec 3>&1; else command printf \*; exec 3>/dev/null; fi`,
  // It's expanded again either way. Errors from that have already been printed once, before the
  // first mark, so here they spoil the description.
  `set -- "$1" "$(command printf "<<%s 2>/dev/null\n%s.\n%s" livenotes_end "$2" livenotes_end)"`,
  `(exit "$1")`,
  `eval "{ command -p cat >&3; } $2" 2>&1`,
].join("; ")

// In bash, a command in front of a prompt changes $? for the rest of it. So bash first saves that,
// plus 1, and a prompt uses what's saved only once. Other shells ignore PROMPT_COMMAND.
const save_status =
  `livenotes_saved=0 PROMPT_COMMAND='{ livenotes_saved=$(($? + 1)); } 2>/dev/null'`

const last_status = `$(((livenotes_saved ? livenotes_saved - 1 : $?) + (livenotes_saved = 0)))`

// Returns the settings for PS1 or PS2, and for a copy of it that snippets leave alone.
fn prompt_settings(number: Int, ending: Str) -> Text {
  // With # in place of ##, the match would take quadratic time.
  changes = `${PS1##"$livenotes_ps1"}${PS2##"$livenotes_ps2"}${livenotes_pid#$$}`

  // This only gives the mark. But on the way it notices a changed prompt or an inner shell, and
  // until there has been one, no subshell is needed.
  watchful_mark = `${livenotes_mark#".${livenotes_changed:=` + changes + `}"}`
  subshell =
    "(set -- \"$?\" \"$PS{number}\" \"$livenotes_ps{number}\"; eval \"$livenotes_describe\")"
  description = "$\{livenotes_changed:+?$( {subshell} 3>&2 2>/dev/null)}"
  prompt = "<{watchful_mark}\"{last_status}\"{description}<$livenotes_mark{ending}"
  "PS{number}='{prompt}' livenotes_ps{number}='{prompt}'"
}

// The shell reads this from descriptor 3 as it starts. Without it, SIGINT would bring it back to
// its prompt, and a snippet that someone else interrupted would look finished.
const startup = "trap 'exit 130' INT; ENV=; exec 3<&-"

// As in a script, bash takes ! and ^ as they are, and keeps no line that another could bring back.
// These are variables, and not options, so that they reach a bash that a snippet starts.
const no_history = "histchars= HISTIGNORE='*'"

// Returns the command that starts the shell.
pub fn command(token: Str) -> Text {
  [
    "ENV=/proc/self/fd/3 livenotes_changed= livenotes_pid=$$ livenotes_mark='{mark_word(token)}'",
    "livenotes_describe='{describe_prompt}'",
    save_status,
    no_history,
    prompt_settings(1, ">"),
    prompt_settings(2, "+"),
    "exec sh -i +m 3<<'end'\n{startup}\nend",
  ].join(" ")
}

// Whether the shell has nothing to run for this line, so that it leaves $? as it was.
pub fn is_no_command(line: Str) -> Bool {
  text = line.trim_start()
  text is "" | "\\" or text.starts_with("#")
}

// What dash shows after a syntax error, without waiting for the end of the line.
pub const syntax_error = Cue.failed(2)
