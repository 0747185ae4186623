# Shaken, Swept and Picked Up

`almonds` turns orchard machines' position logs into passes along the rows. It shows how long the
nuts lay drying, which stretches a harvest step missed, and what lay out in the rain.

## Running it
Build it with `stet build`, and try the small ranch in example/:

    TZ=America/Los_Angeles tmp/main example/rows.csv \
      example/shake.csv example/sweep.csv example/pickup.csv --rain example/rain.csv

That prints [example/report.txt](example/report.txt), which includes:

    Skipped stretches
    row  from_m  to_m  length_m  missed  sign                     note
    2        49    80        31  sweep   a later step went ahead
    4         0   120       120  pickup  the step has moved on
    5         0   120       120  shake   the step has moved on

| Option | What it does |
|-|-|
| `--rain FILE` | Reads a rain log. |
| `--plan FILE` | Reads a plan of how long each variety has to dry. |
| `--show NAME` | Prints just that table: `rows`, `varieties`, `ready`, `early`, `drying`, `skipped`, `rain`, `doubts` or `machines`, which make up the usual report, or `passes` or `history`. It can be repeated. The usual report has `varieties` only if the layout has that column, and `ready` and `early` need `--plan`. |
| `--csv` | Prints the one table that `--show` names as CSV. |
| `--as-of TIME` | Reports on the harvest as it stood then, and leaves out later fixes. The default is the last fix, or the end of the last rain if that's later. |
| `--min-skip METRES` | Lists only skips and jobs that are at least this long, 5 by default. Raise it if fixes are further apart than that. Shorter skips still count as unfinished. |

`--rain`, `--plan`, `--as-of` and `--min-skip` are refused if they're given more than once, even with the same value.

In choosing the default time, a fix is passed over as wrongly dated if no machine has an earlier one in the
30 days before it. If that leaves none, the last fix is used. Several wrongly dated fixes together still
need `--as-of`. In all of this, [lost lines](#when-a-log-loses-its-position) count as fixes do.

It exits with 2 for bad input, naming the file and the line, and with 3 if its output was lost.

## The files
All are CSV with a header. Columns may come in any order, and others are ignored. The working signal has to stay
on between trees, and not just while a trunk is gripped. Rows are neighbors if they run alongside within 12 m, and a
block is all the rows that are linked so.

| File | Columns | |
|-|-|-|
| Rows | `row,start_lat,start_lon,end_lat,end_lon` | Each row is **the middle of the alley that the machines drive**, as a straight line. Blocks may point different ways. Places are reported in metres from a row's start. There may be a `variety` column too, with no blank cells. Names match exactly. Without it, every row's variety is `all`. |
| Logs | `machine,step,time,lat,lon,working` | `step` is `shake`, `sweep` or `pickup`, and `working` is 1 or 0. Files and lines may come in any order. A fix every few seconds is best, and over a minute with no position counts as no work. `lat` and `lon` may both be blank, but not just one. |
| Rain | `start,end,mm` | One line for each spell. Spells may not overlap. |
| Plan | `variety,sweep_days,pickup_days,rain_days` | One line for each of the layout's varieties, and for any others. Days are of 24 hours, run from 0 to 365, and may have fractions. |

A time is `2026-08-20T21:30:00Z`, or with another offset, or `2026-08-20 14:30:00` in local time. A log's
times need their seconds, and others don't. The report is in local time, which `TZ` can set.

## When a log loses its position
A log's line whose `lat` and `lon` are both blank is a *lost line*. Its other cells are checked as usual.
- A pass carries on from the position before to the position after, if those are at most a minute apart.
  But if a lost line between them says that the machinery was off, that ground isn't worked.
- If the two positions are in different alleys, the way between them is work in neither. That holds too if the
  lost lines were weeded out, or if a burst hides the way.
- If they're over a minute apart, it's a gap in the log, however many lost lines lie in it, and whatever strays or
  bursts lie there too. With no lost line between them, a pass carries on across a stray.
- In judging skips, a machine's log ends at its last position.

Lost lines count in neither `fixes` nor `strays`, so a machine that has only those is listed with zeros. They're
counted below the table of machines, except in CSV:

    No position: 3 lines from S1 (shake).

Each time counts once, and not at all if the machine also has a position then, or it's after the report's time.

## When fixes leap away and back
Fixes that leap away and back within a minute, at over twice the machine's usual speed, are a *burst* of bad
fixes, whichever way they leap and however far. Their positions aren't used, and they're counted among the
`strays`. The ground between the good fixes around them is worked, unless the signal was off at any line from
the one to the other.

Its limits are these:
- Fixes that don't come back within the minute, or that begin or
  end a log, are taken as real, with no mark of doubt. If they lie along the row, they can finish ground that
  was never worked.
- A leap has to be 5 m more than twice the usual speed allows. Fixes that slide away more gently are taken as real.
- A real dash, there and back at over 5 m/s, by a machine that's usually much slower, is taken for a burst.
- A burst can be missed, or take in good fixes beside it, if the fixes are very scattered or some 30 m apart.
- A row that has no good fix beside it gets no pass.

## How a pass gets its row
A pass runs from one turn to the next, and goes to one row as a whole. A machine that crosses into the
next row partway along makes a pass in each. `--show passes` says why a pass got its row:
- `position`: the median of its fixes is in the middle of the row, and they don't leave for another.
- `turn`: it isn't, but the widths of the turns since a clear pass say how many rows it moved over.
- `doubtful`: neither settles it, the turns disagree, it's so close a call that one fix could tip it,
  it has too few fixes, or they left the row. It counts in the likelier row. The stretches that it
  worked are marked, and so are the skips that it might explain.

An alley may be entered as several rows that lie end to end in one block, as on each side of a pond. A drive along
it is settled as if it were one row, and is listed as a pass in each part where it has a pass's least travel.

The limits of all this are:
- One stray fix can move a pass whose evidence is evenly split, and those that were guessed from it.
  NOTES.md says why that can't be avoided. Such passes are marked doubtful, but not without fail: in
  random drives that drifted by about half a row, 1 in 100 of those that a stray moved had no mark.
- With only two or three fixes to a row, a stray that's near enough to look like driving can still
  move a pass or lose it. Log at least four fixes along the shortest row.
- If the receiver is off by most of a row's spacing, and stays so, a pass looks clear in the wrong row.
  Nothing in a log can show that.
- A machine that cuts the rows' corners along a steeply slanted headland can get a short pass there, and
  unclear passes next to it may then be guessed wrongly. They're marked doubtful.

## When ground counts as skipped
Unfinished ground is listed with the surest of these signs that it has:
- `a later step went ahead`: a later step has gone over it.
- `done elsewhere in the row`: the step that it's waiting for has since worked in its row.
- `done in the rows on both sides`: that step has since worked in both of the rows next to it.
- `the step has moved on`: it's in a gap of up to three rows that the step hasn't done, between two done
  rows or between one and the block's edge. Of the step's passes in those done rows, take the one that
  ended last. Its machine has since worked in another row, or it ended over 24 hours before the report's
  time. If an alley in or beside the gap is cut into two rows, its other part doesn't count as another.

Skips are judged within a variety. Other varieties' rows are passed over in finding the rows on both sides,
and a gap and its borders. Only work in the same variety shows that a machine has moved on. A day's wait
still does, unless the machine is working row by row toward the gap through other varieties' rows, and has
done at least four of them in the last 24 hours. The search goes through just one part of an alley that's
cut in two, so if the parts are of different varieties, it can overlook work in the other.

Work in another block can be moving on, even straight across a road. So if a machine works two blocks at
once, the last three rows of one are listed while it's in the other.

If a machine's log ends while it's working in a row, the ground ahead of it there isn't skipped, unless
another machine has passed it by. Over 24 hours after its last fix, that ground is judged like any other.

A gap of four rows or more, or a block that the step hasn't begun, looks like work that's still to come,
however long it waits. It isn't listed, so check the table of rows too.

## When nuts are ready
Each metre is judged by its own times. Its nuts are ready for a step at the later of:
- their last shake, plus the plan's days for that step;
- the end of the last spell that rained on them, plus `rain_days`. That's the spell's logged end, even if
  it's after the pickup or the report's time.

`--show ready` lists the work to do, soonest first. It has a line for each row and each step that nuts lying
there need next, whether or not they were skipped, and whether or not their metres touch. `ready_at` is the
latest of their ready times, rounded up to the minute, and the line is `drying` until then.

`--show early` lists each row where nuts were picked up before they were ready, however few the metres.
`hours_early` is the worst shortfall, rounded up.

In both tables, a line is marked doubtful if a doubtful pass worked any of its metres.

## What's proved and what's tested
The proofs go by the passes that the program finds in the logs. That it finds every pass that was driven, in
the right row, and no others, is only tested. So ground can still be called finished, or left out of the rain
table, because a pass was made up or some work was missed. The limits above and [REVIEWS.md](REVIEWS.md) have
the known cases.

Proved, for every input:
- **Strays.** One stray fix doesn't change the row that's chosen for a clear pass, whatever the turns say, or
  make it look like a crossing. A pass is clear if three or more fixes are sampled along it, all but one are
  within 30% of the row spacing from the row's line, and their median isn't that near to another row too.
  Picking those samples is only tested. So is what a stray does to other passes: those with few fixes, those
  that turns settle, and close calls. So is that one beside a loss isn't taken for a change of alleys.
- **Machinery off.** A pass works a metre only between two of its machine's fixes, one short of that metre and
  one past it. The machinery was on at both and at every line between, strays, bursts and lost lines included, and
  the metre's time lies between theirs. If lines share a time and any is off, that time counts as off. Merging logs
  makes up no position, and loses no time that has one, up to the report's time.
  It isn't proved that the two fixes are in the pass's row. That a leap or a drive elsewhere between them is no
  work is only tested, and so is that no travel with the machinery on is left out.
- **No position.** Between those two fixes, the log never goes more than a minute without a position. If a lost
  line lies between them, they're at most a minute apart, whatever other fixes lie there too. That the two are good
  positions, and not strays or part of a burst, is only tested. So is that a pass carries on across a shorter loss.
- **Lengths.** Each row's finished, partly harvested and untouched lengths add up to its full length,
  and its stretches cover each metre once.
- **Finished ground.** A metre is finished if, and only if, it was shaken, and each shake was followed by a
  sweep and then a pickup. It's untouched if, and only if, no pass worked it. The rows' lengths and the
  stretches' progress both go by that.
- **Rain.** Every metre of a wet stretch had nuts lying out in logged rain before the report's time, and no
  metre of a dry stretch did. Nuts lie out from their shake until they've been swept and picked up. How much
  rain they got is only tested, and so is which of them got wet, on ground that was harvested twice.
- **Wrong dates.** The line that sets the default time, lost or not, is the last one with an earlier line in
  the 30 days before it, or the last of all if there's no such line. That later rain extends the time is only
  tested, and the rain's date is taken on trust.
- **Work to do.** A job is never ready before all its nuts have had their days, both since their last shake and
  since the end of the last spell that had rained on them by the report's time. A job's length is just the metres
  that need its step next, and all such metres have a job, though `--min-skip` hides short ones. That a job isn't
  kept waiting too long is only tested, and so is matching each row to its variety's days.

The proofs stop at those figures. Printing them is only tested, as are reading the files, the map projection,
finding a fix's place along a row, spotting strays, bursts, crossings and changes of alley during a loss,
settling doubt by turns, sharing a pass among a cut alley's parts, the marks of doubt,
counting lost lines, drying times, skips, the varieties' totals, early pickups, the order of the jobs, that
varieties and a plan leave the other tables alone, and that the order of the lines makes no difference.

The tests compare the printed tables with a plain model of each metre, on generated harvests. They put
a stray at every fix of drives that are clear, sparse, settled by turns or close calls. They drive
every short route through a block, and test/season.py checks a simulated season of 1,200 drifting
passes against what was really driven. Skips are compared with a model of their own, for every set of
rows that a step could miss in a block of six, of one variety or two, and a steady machine's log is cut
short at every fix to see that nothing ahead of it is listed. Lost lines are tried in generated outages,
with bad fixes among them, across turns, and against the same logs with those lines weeded out. Bursts are drawn
in any direction, beside any switch. Drives along cut alleys are compared with the same drives along whole ones.
No real machine's log has been tried.

Ten million fixes over 6,000 rows take about 20 seconds and 850 MB.
