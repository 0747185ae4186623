# Reviews

## 2027-01-09, after lost lines were added
All of it was tried on the built program:
- About 57,000 simulated drives with losses of up to a minute, in rows and across turns, compared with what
  was driven. Most were run again with a stray next to a loss.
- Odd files (cut short, given twice, linked, piped, with a BOM, CRLF, quotes, repeated columns or odd names),
  and odd times (years 0 and 9999, a leap second, the clock change). Each was read or refused cleanly.
- 6,000 rows, 6,000 varieties, a million lost lines, and three days parked in a row. None took over 4 seconds.

### Bugs, worst first
**1. A loss across a turn can make up a pass, so ground that was driven with the machinery off is finished.**
P1 works row 1 toward its start, and its last fix before the loss is 1.6 m off the line. Fifty seconds later
it's found 4 m into row 3, where it pauses, and its next fix reads 3 m. It then drives row 3, switched off
until 63 m. Save this as log.csv:

    machine,step,time,lat,lon,working
    P1,pickup,2026-08-20 13:00:00,37.051099,-120.260000,1
    P1,pickup,2026-08-20 13:00:10,37.050919,-120.260000,1
    P1,pickup,2026-08-20 13:00:20,37.050739,-120.260000,1
    P1,pickup,2026-08-20 13:00:30,37.050559,-120.259982,1
    P1,pickup,2026-08-20 13:00:40,,,1
    P1,pickup,2026-08-20 13:00:50,,,1
    P1,pickup,2026-08-20 13:01:00,,,1
    P1,pickup,2026-08-20 13:01:10,,,1
    P1,pickup,2026-08-20 13:01:20,37.050036,-120.259849,1
    P1,pickup,2026-08-20 13:01:30,37.050027,-120.259849,1
    P1,pickup,2026-08-20 13:01:40,37.050207,-120.259849,0
    P1,pickup,2026-08-20 13:01:50,37.050387,-120.259849,0
    P1,pickup,2026-08-20 13:02:00,37.050568,-120.259849,1
    P1,pickup,2026-08-20 13:02:10,37.050748,-120.259849,1
    P1,pickup,2026-08-20 13:02:20,37.050928,-120.259849,1
    P1,pickup,2026-08-20 13:02:30,37.051108,-120.259849,1

    TZ=America/Los_Angeles tmp/main example/rows.csv example/shake.csv example/sweep.csv log.csv \
      --rain example/rain.csv --show rows --show skipped --show rain --show passes

- Right: two passes. Row 3 has 57 m finished, and its first 63 m are skipped and lay out in the rain
  (NOTES.md, rules 2, 4 and 5). The program says just that if the fourth fix is on the line, at -120.260000.
- Seen: a third pass, `back` along row 3 for 59 m, settled by `position`. Row 3 has 116 m finished, no skip
  listed, and only 4 m in the rain table. Nothing is marked doubtful.

Weeding out the lost lines gives the same passes. In simulated drives with many long losses, about 1 in 1,000
had a pass that wasn't driven.

**2. A good fix after a loss is called a stray, and the pass doesn't carry on to it.** A shaker stands for
7 s at each tree and then moves 5 m in 3 s, along a row of 200 m. It's always on, and logs an exact fix every
second. Its lines from 151 s to 199 s are lost, and its last fix is at 200 s, 97 m along.
- Right: 97 m worked and no strays, as with no lines lost. The two positions are 50 s apart, so the pass
  carries on (TICKET.md).
- Seen: 72 m worked, and 1 stray.

**3. The ground ahead of a working machine is called skipped if it has just backed up.** In a row of 120 m,
a shaker works to 60 m, backs up to 40 m switched off, and works forward again. Its log ends there, at 52 m,
switched on. It moves at 1 m/s, with a fix every 2 s.
- Right: no skip. README.md says that if a log ends while the machine is working in a row, the ground ahead
  of it isn't skipped.
- Seen: 60 to 120 m is listed as `done elsewhere in the row`.

**4. The drying table doesn't give the latest sweep.** A row is shaken on August 1, swept on the 6th and again
on the 9th, and picked up on the 10th.
- Right: `swept` is the 9th, as NOTES.md says that the table gives "its latest sweep". If the first sweep is
  what's wanted, it's the note that's wrong.
- Seen: the 6th.

### For the owner to decide
Each of these follows README.md or NOTES.md, but could hurt. None was marked doubtful.
- **Should a skip say that the machine had no position there?** These were all worked, in a loss of under a
  minute, and are listed as sure skips:
  - The last 75 m of a row, when the loss ran on into a turn that was made switched off.
  - The last 29 m of two rows, when the loss covered the turn between them, though the machine stayed on.
  - A whole row of 60 m, with the machine on, and good fixes just past both of its ends.
- **Should nuts be listed in the rain if only the shaker's log missed them?** A shaker lost its position for
  over a minute, across 35 m, and stayed on. That ground was later swept, but is left out of the rain table.
- **Should a stray start the minute again?** This is NOTES.md's open question. With two strays 300 m off among
  the lost lines, 165 m counted as worked across 165 s with no good position, and the log showed no gap.
- **Should lost lines with a wrong date set the report's time?** Two of them, dated a year ahead, turned nuts
  that were shaken minutes before the last position to `ready`, though they needed 7 days. Only the date in the
  title of the table of rows shows it. A spell of rain with the wrong year also moves the report's time.
- **Should rows over 12 m apart be neighbors?** In a layout that lists only every other alley, 13.4 m apart,
  a row that was missed between two done rows isn't listed.
