#!/bin/sh
# Tries the built program's command line.
set -e
echo 'Only prose.' > notes.md
[ "$("$PROGRAM" status notes.md)" = '0 of 0 results current' ]
"$PROGRAM" --help | grep -q usage
