#!/bin/sh
# Tries the built program, $PROGRAM. It runs in an empty folder.
set -eu

printf 'row,start_lat,start_lon,end_lat,end_lon\n1,45,7,45.001,7\n' > rows.csv
printf 'machine,step,time,lat,lon,working\nA,shake,2026-08-10 08:00,45,7,1\n' > log.csv
"$PROGRAM" rows.csv log.csv --show machines --csv | grep -qx A,shake,1,0,0,0,0
