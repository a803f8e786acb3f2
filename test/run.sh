#!/bin/sh
# Runs the built program, $PROGRAM, with its own copy of Python, on the files in examples/.
set -eu
examples=$(dirname "$0")/../examples

"$PROGRAM" "$examples/policy.json" "$examples/transcript.csv" > report
diff "$examples/report.txt" report

code=0
"$PROGRAM" "$examples/policy.json" absent 2> error || code=$?
test "$code" = 2
grep -q 'absent: no such file or folder' error
