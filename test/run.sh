#!/bin/sh
# Tests the built program, $PROGRAM. It runs in an empty folder.
set -eu

"$PROGRAM" --help | grep -q usage

code=0
"$PROGRAM" --kitchen . run 2> err || code=$?
test $code = 2
grep -q kitchen.json err
