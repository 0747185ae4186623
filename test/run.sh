#!/bin/sh
# Runs README.md's example through the built program, $PROGRAM.
set -eu

example=$(dirname "$0")/../example
TZ=PST8PDT,M3.2.0,M11.1.0 "$PROGRAM" "$example/rows.csv" "$example/shake.csv" "$example/sweep.csv" \
  "$example/pickup.csv" --rain "$example/rain.csv" > report.txt
diff "$example/report.txt" report.txt

code=0
"$PROGRAM" "$example/rows.csv" missing.csv 2> error.txt || code=$?
test "$code" = 2
grep -q 'missing.csv: no such file or folder' error.txt
