#!/bin/sh
# Tests the built program, $PROGRAM, with real files. It runs in an empty folder.
set -eu

mkdir drop
echo '13/03/2021, 18:00 - Ann: Hello' > drop/ann.txt
"$PROGRAM" drop history
grep -q Hello history/index.html
