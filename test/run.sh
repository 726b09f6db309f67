#!/bin/sh
# Tries the built program's command line.
set -e
echo 'Only prose.' > notes.md
[ "$("$PROGRAM" status notes.md)" = '0 of 0 results current' ]
"$PROGRAM" --help | grep -q usage

# Consoles aren't kept where another user could reach them.
mkdir -p open/livenotes
chmod 755 open/livenotes
XDG_RUNTIME_DIR=$PWD/open "$PROGRAM" run notes.md 2>&1 | grep -q 'closed to everyone else'

# The keeper starts in the notes' folder, where a relative path to its socket would lead elsewhere.
mkdir sub
cp notes.md sub
XDG_RUNTIME_DIR=runtime timeout 10 "$PROGRAM" run sub/notes.md 2>&1 | grep -q 'has to be an absolute path'
