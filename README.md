# Shaken, Swept and Picked Up
Almonds are shaken onto the ground, left to dry, swept into lines and picked up, each by a different machine.
`almonds` is a command for the ranch manager who has those machines' position logs. It works out which rows each
machine worked, and reports how long the nuts lay drying, which stretches a step missed, and what lay out in the
rain. Given a plan, it also says what's ready to sweep or pick up.

## Running it
From the top of this project, build the program and run it on the small ranch in example/:

    stet build
    TZ=America/Los_Angeles tmp/main example/rows.csv \
      example/shake.csv example/sweep.csv example/pickup.csv --rain example/rain.csv

The first file is the layout of the rows. The next three are the machines' logs, in which each line with a position
is a *fix*. The command prints [example/report.txt](example/report.txt), which includes this table:

    Skipped stretches
    row  from_m  to_m  length_m  missed  sign                     note
    2        49    80        31  sweep   a later step went ahead
    4         0   120       120  pickup  the step has moved on
    5         0   120       120  shake   the step has moved on

Its first line says that the sweeper missed 31 m of row 2, which the pickup machine has since driven over.

| Option | What it does |
|-|-|
| `--rain FILE` | Reads a rain log. |
| `--plan FILE` | Reads a plan of how long each variety has to dry. |
| `--show NAME` | Prints just that table: `rows`, `varieties`, `ready`, `early`, `drying`, `skipped`, `rain`, `doubts` or `machines`, which make up the usual report, or `passes` or `history`. It can be repeated. The usual report has `varieties` only if the layout has that column, and `ready` and `early` need `--plan`. |
| `--csv` | Prints the one table that `--show` names as CSV. |
| `--as-of TIME` | Reports on the harvest as it stood then, and leaves out later fixes. The default is the last fix, or the end of the last rain if that's later. |
| `--min-skip METRES` | Lists only skips and jobs that are at least this long, 5 by default. Raise it if fixes are further apart than that. Shorter skips still count as unfinished. |

`--rain`, `--plan`, `--as-of` and `--min-skip` are refused if they're given more than once, even with the same value.

In choosing the default time, a line of a log is passed over as wrongly dated if no machine has an earlier one in
the 30 days before it. If that leaves none, the last line is used. A line counts here even if it has no position.

The command exits with 2 for bad input, naming the file and the line, and with 3 if its output was lost.

## The files
Every file is CSV with a header. Columns may come in any order, and others are ignored.

| File | Columns | Notes |
|-|-|-|
| Rows | `row,start_lat,start_lon,end_lat,end_lon` | Each row is **the middle of the alley that the machines drive**, as a straight line. Blocks may point different ways. Places are reported in metres from a row's start. There may be a `variety` column too, with no blank cells. Names match exactly. Without it, every row's variety is `all`. |
| Logs | `machine,step,time,lat,lon,working` | `step` is `shake`, `sweep` or `pickup`, and `working` is 1 or 0. Files and lines may come in any order. A fix every few seconds is best, and over a minute with no position counts as no work. `lat` and `lon` may both be blank, but not just one. |
| Rain | `start,end,mm` | One line for each spell. Spells may not overlap. |
| Plan | `variety,sweep_days,pickup_days,rain_days` | One line for each of the layout's varieties, and for any others. Days are of 24 hours, run from 0 to 365, and may have fractions. |

A time is `2026-08-20T21:30:00Z`, or with another offset, or `2026-08-20 14:30:00` in local time. A log's
times need their seconds, and others don't. The report is in local time, which `TZ` can set.

A log's working signal has to stay on between trees, and not just while a trunk is gripped.

Rows are neighbors if they run alongside within 12 m, and a *block* is all the rows that are linked so. An alley may
be entered as several rows that lie end to end in one block, as on each side of a pond. That's a *cut alley*, and the
rows are its *parts*.

## What the report means
A *pass* is one machine's drive along a row, from one turn to the next. It works the metres where the machinery was
on. A metre is *finished* once its nuts have been shaken, swept and picked up, *untouched* if no pass has worked it,
and otherwise *partly harvested*. A *stretch* is some metres of a row that have the same history. A *skip* is
unfinished ground that a step seems to have passed by, as opposed to ground that it hasn't reached yet.

### How a pass gets its row
Fixes wander, so a pass goes to one row as a whole. A machine that crosses into the next row partway along makes a
pass in each. `--show passes` says why a pass got its row:
- It's settled by `position` if the median of its fixes is in the middle of the row, and they don't leave for another.
- Failing that, it's settled by `turn` if the widths of the turns since a clear pass say how many rows it moved over.
- It's `doubtful` if neither settles it, the turns disagree, it's so close a call that one fix could tip it, it has
  too few fixes, or they left the row. It counts in the likelier row. The stretches that it worked are marked, and so
  are the skips that it might explain.

A drive along a cut alley is settled as if the alley were one row, and is listed as a pass in each part where it
travelled far enough for one.

### When ground counts as skipped
Unfinished ground is listed with the surest of these signs that it has. With none of them, it's just waiting.
- `a later step went ahead` means that a later step has gone over it.
- `done elsewhere in the row` means that the step that it's waiting for has since worked in its row.
- `done in the rows on both sides` means that the step has since worked in both of the rows next to it.
- `the step has moved on` means that it's among up to three undone rows, which lie between two done rows or between
  one and the block's edge, and that the step has left them. Of the step's passes in those done rows, take the one
  that ended last. The step has left if that pass's machine has since worked in another row, or if the pass ended
  over 24 hours before the report's time. Another part of one of these alleys doesn't count as another row, so long
  as the parts are in line.

Skips are judged within a variety. Other varieties' rows are passed over in finding the undone rows and the done ones
beside them. Only work in the same variety shows that a machine has moved on. A day's wait still does, unless the
machine is working row by row toward the undone rows through other varieties', and has done at least four of them in
the last 24 hours.

If a machine's log ends while it's working its way along a row, the ground ahead of it there isn't skipped, unless
another machine has passed it by, or one of the [limits](#skips-and-jobs) applies. Over 24 hours after its
last fix, that ground is judged like any other.

### When nuts are ready
Each metre is judged by its own times. Its nuts are ready for a step at the later of:
- their last shake, plus the plan's days for that step;
- the end of the last spell that rained on them, plus `rain_days`. That's the spell's logged end, even if
  it's after the pickup or the report's time.

`--show ready` lists the work to do, soonest first. It has a line for each row and each step that nuts lying
there need next, whether or not they were skipped, and whether or not their metres touch. `ready_at` is the
latest of their ready times, rounded up to the minute, and the line is `drying` until then.

`--show early` lists each row where nuts were picked up before they were ready, however few the metres.
`hours_early` is the worst shortfall, rounded up.

In both tables, a line is marked doubtful if a doubtful pass worked any of its metres.

### When fixes are bad
A *stray* is a lone fix that's far from the course of those around it. A *burst* is some fixes that leap away and back
within a minute, at over twice the machine's usual speed, whichever way they leap and however far. Their positions
aren't used, and the table of machines counts both as `strays`. The ground between the good fixes around them is worked,
unless the signal was off at any line from the one to the other.

### When a log loses its position
A log's line whose `lat` and `lon` are both blank is a *lost line*. Its other cells are checked as usual.
- A pass carries on from the good fix before a loss to the good fix after it, if those are at most a minute apart,
  though a turn or a good fix that's taken for a stray [can stop it](#bad-fixes-and-losses). If a lost line between
  them says that the machinery was off, that ground isn't worked.
- If the two fixes are in different alleys, the way between them is work in neither. That holds too if the lost lines
  were weeded out, or if a burst hides the way.
- If they're over a minute apart, it's a *gap* in the log, however many lost lines lie in it, and whatever strays or
  bursts lie there too. With no lost line between them, a pass carries on across a stray.
- In judging skips, a machine's log ends at its last position.

Lost lines count in neither `fixes` nor `strays`, so a machine that has only those is listed with zeros. They're
counted below the table of machines, except in CSV:

    No position: 3 lines from S1 (shake).

Each time counts once, and not at all if the machine also has a position then, or it's after the report's time.

## Known limits
No real machine's log has been tried.

### Passes
- One stray fix can move a pass whose evidence is evenly split, and those that were guessed from it.
  [NOTES.md](NOTES.md) says why that can't be avoided. Such passes are marked doubtful, but not without fail: in
  random drives that drifted by about half a row, 1 in 100 of those that a stray moved had no mark.
- With only two or three fixes to a row, a stray that's near enough to look like driving can still move a pass or
  lose it. Log at least four fixes along the shortest row. A row that has no good fix beside it gets no pass, unless
  it's a part of a cut alley.
- If the receiver is off by most of a row's spacing, and stays so, a pass looks clear in the wrong row. Nothing in a
  log can show that.
- A machine that cuts the rows' corners along a steeply slanted headland can get a short pass there, and unclear
  passes next to it may then be guessed wrongly. They're marked doubtful.

### Bad fixes and losses
- Bad fixes that don't come back in time to be a burst, or that begin or end a log, are taken as real, with no mark
  of doubt. If they lie along the row, they can finish ground that was never worked.
- A leap has to be 5 m more than twice the usual speed allows. Fixes that slide away more gently are taken as real.
- A real dash, there and back at over 5 m/s, by a machine that's usually much slower, is taken for a burst.
- A burst can be missed, or take in good fixes beside it, if the fixes are very scattered or some 30 m apart.
- A loss of under a minute that takes in a turn can leave worked ground listed as a sure skip.
- A good fix after a loss can be called a stray, and the pass then doesn't carry on to it.

### Skips and jobs
- The ground ahead of a working machine can be listed as skipped if it has just backed up, taken over a row from
  another machine, or entered a row.
- A cut alley's part that's slightly out of line can get the rows ahead of a steady machine listed.
- The search for undone rows goes through just one part of a cut alley, so if the parts are of different varieties,
  it can overlook work in the other.
- Work in another block can be moving on, even straight across a road. So if a machine works two blocks at once, the
  last three rows of one are listed while it's in the other.
- Four or more undone rows side by side, or a block that the step hasn't begun, look like work that's still to come,
  however long they wait. They aren't listed, so check the table of rows too.
- A doubtful shake doesn't mark the job in its other row, which may then look ready though its last nuts are fresh.

### Rain and dates
- Nuts whose shake wasn't logged aren't in the rain table, even if they were later swept.
- Several wrongly dated lines together, or a wrongly dated spell of rain, can set the report's time. Use `--as-of` then.

### Time and memory
Ten million fixes over 6,000 rows take 6 or 7 seconds and 610 MB. slow/large_ranch.py measures that.

## What's proved and what's tested
The proofs go by the passes that the program finds in the logs. That it finds every pass that was driven, in the
right row, and no others, is only tested. So ground can still be called finished, or left out of the rain table,
because a pass was made up or some work was missed. The limits above have the known cases.

These things are proved for every input:
- **Strays.** One stray fix doesn't change the row that's chosen for a clear pass, whatever the turns say, or
  make it look like a crossing. A pass is clear if three or more fixes are sampled along it, all but one are
  within 30% of the row spacing from the row's line, and their median isn't that near to another row too.
  Picking those samples is only tested. So is what a stray does to other passes: those with few fixes, those
  that turns settle, and close calls. So is that one beside a loss isn't taken for a change of alleys.
- **Machinery off.** A pass works a metre only between two of its machine's fixes, one short of that metre and
  one past it. The machinery was on at both and at every line between, strays, bursts and lost lines included, and
  the metre's time lies between theirs. If lines share a time and any is off, that time counts as off. Merging logs
  makes up no position, and loses no time that has one, up to the report's time.
  It isn't proved that the two fixes are in the pass's row. That a drive elsewhere between them, or a move that's
  too fast, is no work is only tested, and so is that no travel with the machinery on is left out.
- **No position.** Between those two fixes, the log never goes more than a minute without a position. If a lost
  line lies between them, they're at most a minute apart, whatever other fixes lie there too. That the two are good
  positions, and not strays or part of a burst, is only tested. So is that a pass carries on across a shorter loss.
- **Lengths.** Each row's finished, partly harvested and untouched lengths add up to its full length,
  and its stretches cover each metre once.
- **Finished ground.** A metre is finished if, and only if, it was shaken, and each shake was followed by a
  sweep and then a pickup. It's untouched if, and only if, no pass worked it. The rows' lengths and the
  stretches' progress both go by that.
- **Rain.** Every metre of a wet stretch had nuts lying out in logged rain before the report's time, and no
  metre of a dry stretch did. Nuts lie out from a shake that the logs show until they've been swept and picked
  up. How much rain they got is only tested, and so is which of them got wet, on ground that was harvested twice.
- **Wrong dates.** The line that sets the default time, lost or not, is the last one with an earlier line in
  the 30 days before it, or the last of all if there's no such line. That later rain extends the time is only
  tested, and the rain's date is taken on trust.
- **Work to do.** A job is never ready before all its nuts have had their days, both since their last shake and
  since the end of the last spell that had rained on them by the report's time. A job's length is just the metres
  that need its step next, and all such metres have a job, though `--min-skip` hides short ones. That a job isn't
  kept waiting too long is only tested, and so is matching each row to its variety's days.

The proofs stop at those figures. The rest is only tested:
- Reading the files and printing the tables are only tested. So is that the order of the lines makes no difference.
- The steps from fixes to passes are only tested. They are the map projection, finding a fix's place along a row,
  spotting strays, bursts, crossings and changes of alley during a loss, settling doubt by turns, and sharing a pass
  among a cut alley's parts.
- The drying times, the skips, the marks of doubt, the count of lost lines, the varieties' totals, the early pickups
  and the order of the jobs are only tested. So is that varieties and a plan leave the other tables alone.

The tests compare the printed tables with a plain model of each metre, on generated harvests. They put a stray at
every fix of drives that are clear, sparse, settled by turns or close calls. They drive every short route through a
block, and test/season.py checks a simulated season of 1,200 drifting passes against what was really driven. Skips are
compared with a model of their own, for every set of rows that a step could miss in a block of six, of one variety or
two, and a steady machine's log is cut short at every fix to see that nothing ahead of it is listed. Lost lines are
tried in generated outages, with bad fixes among them, across turns, and against the same logs with those lines weeded
out. Bursts are drawn in any direction, beside any switch. Drives along cut alleys are compared with the same drives
along whole ones.

## Finding your way in the code
`stet prove --thorough` runs the proofs, and `stet test --thorough --scripts` runs the tests. NOTES.md has the rules
that must always hold, and the finer ones that this page leaves out. A log goes through the modules of src/ in this order:
1. `logs` merges each machine's lines, and `layout` and `alleys` give the rows.
2. `standings` judges each fix, by `strays` and `bursts`, and `tracks` splits the log at its gaps.
3. `runs` finds each drive along an alley. It takes the `stays` beside one, splits them into `legs` and again at
   `crossings`, picks their `samples`, and shares them into `portions`, one for each row.
4. `choice` decides which runs are real, and `passes` and `work` say which metres they worked.
5. `harvest` gives each metre its `history`, and joins the metres into `stretches`.
6. `skips` and `readiness` judge those, and `report` prints the tables.

The tests of the whole command are in src/command/, and src/orchard.tests has the helpers that lay out rows and drive
machines.
