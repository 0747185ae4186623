#!/bin/sh
# Tries the built program, $PROGRAM. It runs in an empty folder.
set -eu

printf 'row,start_lat,start_lon,end_lat,end_lon\n1,45,7,45.001,7\n' > rows.csv
test "$("$PROGRAM" rows.csv)" = "1 111"
