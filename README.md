# Shaken, Swept and Picked Up

`almonds` turns orchard machines' position logs into passes along the rows. It shows how long the
nuts lay drying, which stretches a harvest step missed, and what lay out in the rain.

## Running it
Build it with `stet build`, and try the small ranch in example/:

    TZ=America/Los_Angeles tmp/main example/rows.csv \
      example/shake.csv example/sweep.csv example/pickup.csv --rain example/rain.csv

That prints [example/report.txt](example/report.txt), which includes:

    Skipped stretches
    row  from_m  to_m  length_m  missed  sign                     note
    2        49    80        31  sweep   a later step went ahead

| Option | What it does |
|-|-|
| `--rain FILE` | Reads a rain log. |
| `--show NAME` | Prints just that table: `rows`, `drying`, `skipped`, `rain`, `doubts` or `machines`, which make up the usual report, or `passes` or `history`. It can be repeated. |
| `--csv` | Prints the one table that `--show` names as CSV. |
| `--as-of TIME` | Reports on the harvest as it stood then. The default is the last fix, or the end of the last rain if that's later. |
| `--min-skip METRES` | Lists only skips that are at least this long, 5 by default. Raise it if fixes are further apart than that. Shorter skips still count as unfinished. |

It exits with 2 for bad input, naming the file and the line, and with 3 if its output was lost.

## The files
All are CSV with a header. Columns may come in any order, and others are ignored.

| File | Columns | |
|-|-|-|
| Rows | `row,start_lat,start_lon,end_lat,end_lon` | Each row is **the middle of the alley that the machines drive**, as a straight line. Blocks may point different ways. Places are reported in metres from a row's start. |
| Logs | `machine,step,time,lat,lon,working` | `step` is `shake`, `sweep` or `pickup`, and `working` is 1 or 0. Files and lines may come in any order. A fix every few seconds is best, and a silence of over a minute counts as no work. |
| Rain | `start,end,mm` | One line for each spell. Spells may not overlap. |

A time is `2026-08-20T21:30:00Z`, or with another offset, or `2026-08-20 14:30` in local time. The
report is in local time, which `TZ` can set.

## How a pass gets its row
A pass runs from one turn to the next, and goes to one row as a whole. A machine that crosses into the
next row partway along makes a pass in each. `--show passes` says why a pass got its row:
- `position`: the median of its fixes is in the middle of the row, and they don't leave for another.
- `turn`: it isn't, but the widths of the turns since a clear pass say how many rows it moved over.
- `doubtful`: neither settles it, the turns disagree, it's so close a call that one fix could tip it,
  it has too few fixes, or they left the row. It counts in the likelier row. The stretches that it
  worked are marked, and so are the skips that it might explain.

There are three limits:
- One stray fix can move a pass whose evidence is evenly split, and those that were guessed from it.
  NOTES.md says why that can't be avoided. Such passes are marked doubtful, but not without fail: in
  random drives that drifted by about half a row, 1 in 100 of those that a stray moved had no mark.
- With only two or three fixes to a row, a stray that's near enough to look like driving can still
  move a pass or lose it. Log at least four fixes along the shortest row.
- If the receiver is off by most of a row's spacing, and stays so, a pass looks clear in the wrong row.
  Nothing in a log can show that.

## What's proved and what's tested
Proved, for every input:
- If all but one of the fixes sampled along a pass are within 30% of the row spacing from a row's
  line, and their median isn't that near to another row, the pass is assigned to that row, whatever
  the one fix or the turns say. Finding where passes begin and end, picking their samples, and that a
  stray doesn't move a pass that a turn settled, are only tested.
- A pass works a metre exactly when one of its moves crosses that metre with the machinery on at every
  fix, strays included. Cutting the log into those moves is only tested.
- Each row's finished, partly harvested and untouched lengths add up to its full length, and so do
  its stretches.
- A metre is finished exactly when it was shaken, and every shake was followed by a sweep and then a
  pickup. Putting its visits in time order is only tested.
- Rain is found between two times exactly when a logged spell covers some moment between them. That
  those are the times of the shake and the pickup, and the listing of wet stretches, is only tested.

Only tested: reading the files, the map projection, spotting strays, settling doubt by turns, drying
times, skips, and the printed tables. The tests put a stray at every fix of a drive, and
test/season.py checks a simulated season of 1,200 drifting passes against what was really driven. No
real machine's log has been tried.

Ten million fixes over 6,000 rows take about 20 seconds and 850 MB.
