#!/bin/sh
# Tests the exit codes of the built program, $PROGRAM. It runs in an empty folder.
set -eu

"$PROGRAM" --help > out
grep -q usage out

code=0
"$PROGRAM" missing.json --feed 127.0.0.1:1 --listen "127.0.0.1:$PORT" 2> err || code=$?
[ "$code" = 2 ]
grep -q 'no such file' err
