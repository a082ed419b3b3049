#!/bin/sh
# Tests that the built program, $PROGRAM, starts. It runs in an empty folder.
set -e

"$PROGRAM" --help | grep -q usage
code=0
"$PROGRAM" run --policy missing.json --state state 2> err || code=$?
test $code = 2
grep -q missing.json err
