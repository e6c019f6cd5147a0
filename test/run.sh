#!/bin/sh
# Tests how the built program, $PROGRAM, starts. It runs in an empty folder.
set -eu

"$PROGRAM" --help | grep -q usage

code=0
"$PROGRAM" missing 2> err || code=$?
[ "$code" = 2 ]
grep -q config.json err
