# Reviews

Still open are bugs 2 and 3 of the first review, and 4, 6 and 7 of the second. The other bugs are fixed, and the owner
has settled all the questions.

## 2027-01-09, after lost lines were added
All of it was tried on the built program:
- About 57,000 simulated drives with losses of up to a minute, in rows and across turns, compared with what
  was driven. Most were run again with a stray next to a loss.
- Odd files (cut short, given twice, linked, piped, with a BOM, CRLF, quotes, repeated columns or odd names),
  and odd times (years 0 and 9999, a leap second, the clock change). Each was read or refused cleanly.
- 6,000 rows, 6,000 varieties, a million lost lines, and three days parked in a row. None took over 4 seconds.

### Bugs, worst first
**1. A loss across a turn can make up a pass, so ground that was driven with the machinery off is finished.**
P1 works row 1 toward its start, and its last fix before the loss is 1.6 m off the line. Fifty seconds later
it's found 4 m into row 3, where it pauses, and its next fix reads 3 m. It then drives row 3, switched off
until 63 m. Save this as log.csv:

    machine,step,time,lat,lon,working
    P1,pickup,2026-08-20 13:00:00,37.051099,-120.260000,1
    P1,pickup,2026-08-20 13:00:10,37.050919,-120.260000,1
    P1,pickup,2026-08-20 13:00:20,37.050739,-120.260000,1
    P1,pickup,2026-08-20 13:00:30,37.050559,-120.259982,1
    P1,pickup,2026-08-20 13:00:40,,,1
    P1,pickup,2026-08-20 13:00:50,,,1
    P1,pickup,2026-08-20 13:01:00,,,1
    P1,pickup,2026-08-20 13:01:10,,,1
    P1,pickup,2026-08-20 13:01:20,37.050036,-120.259849,1
    P1,pickup,2026-08-20 13:01:30,37.050027,-120.259849,1
    P1,pickup,2026-08-20 13:01:40,37.050207,-120.259849,0
    P1,pickup,2026-08-20 13:01:50,37.050387,-120.259849,0
    P1,pickup,2026-08-20 13:02:00,37.050568,-120.259849,1
    P1,pickup,2026-08-20 13:02:10,37.050748,-120.259849,1
    P1,pickup,2026-08-20 13:02:20,37.050928,-120.259849,1
    P1,pickup,2026-08-20 13:02:30,37.051108,-120.259849,1

    TZ=America/Los_Angeles tmp/main example/rows.csv example/shake.csv example/sweep.csv log.csv \
      --rain example/rain.csv --show rows --show skipped --show rain --show passes

- Right: two passes. Row 3 has 57 m finished, and its first 63 m are skipped and lay out in the rain
  (NOTES.md, rules 2, 4 and 5). The program says just that if the fourth fix is on the line, at -120.260000.
- Seen: a third pass, `back` along row 3 for 59 m, settled by `position`. Row 3 has 116 m finished, no skip
  listed, and only 4 m in the rain table. Nothing is marked doubtful.

Weeding out the lost lines gives the same passes. In simulated drives with many long losses, about 1 in 1,000
had a pass that wasn't driven.

**2. A good fix after a loss is called a stray, and the pass doesn't carry on to it.** A shaker stands for
7 s at each tree and then moves 5 m in 3 s, along a row of 200 m. It's always on, and logs an exact fix every
second. Its lines from 151 s to 199 s are lost, and its last fix is at 200 s, 97 m along.
- Right: 97 m worked and no strays, as with no lines lost. The two positions are 50 s apart, so the pass
  carries on (TICKET.md).
- Seen: 72 m worked, and 1 stray.

**3. The ground ahead of a working machine is called skipped if it has just backed up.** In a row of 120 m,
a shaker works to 60 m, backs up to 40 m switched off, and works forward again. Its log ends there, at 52 m,
switched on. It moves at 1 m/s, with a fix every 2 s.
- Right: no skip. README.md says that if a log ends while the machine is working in a row, the ground ahead
  of it isn't skipped.
- Seen: 60 to 120 m is listed as `done elsewhere in the row`.

**4. The drying table doesn't give the latest sweep.** A row is shaken on August 1, swept on the 6th and again
on the 9th, and picked up on the 10th.
- Right: `swept` is the 9th, as NOTES.md says that the table gives "its latest sweep". If the first sweep is
  what's wanted, it's the note that's wrong.
- Seen: the 6th.

### For the owner to decide
Each of these follows README.md or NOTES.md, but could hurt. None was marked doubtful.
- **Should a skip say that the machine had no position there?** These were all worked, in a loss of under a
  minute, and are listed as sure skips:
  - The last 75 m of a row, when the loss ran on into a turn that was made switched off.
  - The last 29 m of two rows, when the loss covered the turn between them, though the machine stayed on.
  - A whole row of 60 m, with the machine on, and good fixes just past both of its ends.
- **Should nuts be listed in the rain if only the shaker's log missed them?** A shaker lost its position for
  over a minute, across 35 m, and stayed on. That ground was later swept, but is left out of the rain table.
- **Should a stray start the minute again?** This is NOTES.md's open question. With two strays 300 m off among
  the lost lines, 165 m counted as worked across 165 s with no good position, and the log showed no gap.
- **Should lost lines with a wrong date set the report's time?** Two of them, dated a year ahead, turned nuts
  that were shaken minutes before the last position to `ready`, though they needed 7 days. Only the date in the
  title of the table of rows shows it. A spell of rain with the wrong year also moves the report's time.
- **Should rows over 12 m apart be neighbors?** In a layout that lists only every other alley, 13.4 m apart,
  a row that was missed between two done rows isn't listed.

## 2027-01-09, a second look, at layouts, skips and plans
The review above was mostly of lost lines and odd files, so this one left those out. On the built program:
- 12,500 simulated drives with a drifting receiver, in blocks that were square, tapered, stepped, end to end,
  or had alleys cut in two, compared with what was driven. Where the drift stayed under two thirds of the row
  spacing, only the cut alleys had long errors with no mark of doubt (4 drives in 2,500, see bugs 2 and 5).
- Rules 7, 8 and 11 on 2,000 slanted or uneven blocks of up to three varieties, at any bearing, in both
  hemispheres and across longitudes 0 and 180. They held. None of those blocks had a cut alley.
- Bursts of bad fixes, two machines in one row, and options that were given twice.
- Plans with second shakes, unswept pickups, and rain during a pickup or between two lots. All were right.
- Three days parked in a short row with a noisy receiver. It made up thousands of passes, but took under a second.

### Bugs, worst first
Unless a case says otherwise, rows run north and are 6.7 m apart, and a machine moves at 1 m/s with a fix every
2 s. It drives 4 or 5 m past each end of a row. Where rain is mentioned, it falls two days later.

**1. Three bad fixes can finish ground that was driven with the machinery off.** A row of 120 m has been shaken
and swept. P1 picks up to 50 m, and drives the rest switched off, with a fix every 5 s. Its fixes at 25, 30 and
35 m read 70 m too far along, so the log goes 15, 20, 95, 100, 105, 40, 45, 50.
- Right: 50 m finished, and 50 to 120 m skipped and in the rain (NOTES.md, rules 2, 4 and 5). The program says
  just that if only one or two of those fixes are bad.
- Seen: 105 m finished. Only 105 to 120 m is skipped and in the rain. There are no strays, and no mark of doubt.

**2. When a turn settles a pass along an alley that's cut in two, one part of the alley is lost.** Rows 1 and 2
are 200 m long. The third alley is 3a, from 0 to 90 m, and 3b, from 110 to 200 m. A shaker that's always on goes
south along row 1, north along row 2 and south along all of the third alley. Its fixes are on the line in row 1,
1.8 m toward row 1 in row 2, and 3.5 m toward row 2 in the third alley. It switches off 5 m past the end.
- Right: 3a and 3b are both shaken, and both in the rain table (rule 5). If the third alley is entered as one
  row, all of it is, settled by `turn`.
- Seen: a pass in 3b, settled by `turn`, and none in 3a. All of 3a is a sure skip, and it's left out of the rain
  table. Nothing is doubtful, and NOTES.md allows losing the rest of a pass only for one that's marked so.

**3. A burst of fixes at 0,0 loses work if the rows run east and west.** Some loggers write that when they have no
position. A shaker works all of a row of 120 m that runs east, with a fix every 5 s. Its eight fixes from 45 to
80 m have `lat` and `lon` of 0. The good fixes around them are 45 s apart. The ranch is at 37.05, -120.26.
- Right: one pass of 120 m. NOTES.md says that the ground counts as worked if fixes leap away and back within
  a minute. The program says just that if the row runs north.
- Seen: two passes. 40 to 85 m is a sure skip, and is left out of the rain table. Three such fixes are enough.

**4. The rows ahead of a steady machine are called skipped, if a cut alley's parts aren't exactly in line.** Rows
1, 2 and 4 are 300 m long. The third alley is 3a, from 0 to 240 m, and 3b, from 270 to 300 m, whose far end was
entered 0.4 m to the east. A shaker works rows 1 and 2, and its log ends 100 m along 3a, switched on.
- Right: no skips (rule 8, and README.md on an alley's other part). There are none without the 0.4 m.
- Seen: all of 3b and all of row 4 are listed as `the step has moved on`.

**5. A pass beside a cut alley can go to that alley, though its position and its turn both say otherwise.** The
layout is that of bug 2. A shaker goes south along row 2, while its fixes drift evenly from 2.4 m to 4.0 m toward
the third alley. It then goes north along row 1, with its fixes 1.9 m toward row 2.
- Right: rows 1 and 2 are shaken. The first pass's median is nearer to row 2, and the turn agrees. If the third
  alley is entered as one row, the program settles it so, by `turn`.
- Seen: a doubtful pass of 90 m in 3b, with no `other_row`. Row 2 is skipped, and left out of the rain table.
  Here that skip is marked doubtful, but in a simulated drive a row of 400 m was lost so with no mark on its skip.

**6. The ground ahead of a machine that took over a row is called skipped.** In a row of 120 m, S1 shakes to 40 m,
switches off, and its log ends at 42 m. An hour later S2 starts at 40 m, and its log ends at 70 m, switched on.
- Right: no skip. README.md says that the ground ahead isn't skipped "unless another machine has passed it by",
  and S1 never got there.
- Seen: 70 to 120 m is listed as `done elsewhere in the row`.

**7. So is the ground ahead of a machine that has only just entered a row.** Of three rows of 120 m, a shaker works
1 and 3, and its log ends 10 m into row 2, switched on.
- Right: no skip, by the same sentence of README.md. It may be the sentence that's wrong, as a pass needs 15 m.
- Seen: all of row 2 is listed as `done in the rows on both sides`.

### For the owner to decide
- **Should a second `--rain` be refused, or read as well?** The last one wins, without a word. Run the example with
  `--rain example/rain.csv --rain early.csv`, where early.csv has only a shower on August 1, and the rain table
  says `None.` for nuts that got 6.5 mm. Logs may be in several files, so a manager could expect that of rain too.
- **Should a doubtful pass mark the other row's lines too?** Only its skips are marked. A row was shaken, and six
  days later a doubtful shake beside it had that row as its `other_row`. Its job was `ready`, with no note, though
  its last nuts may have been minutes old.
