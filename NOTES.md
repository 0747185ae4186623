# Notes
There are no open questions about the spec. README.md explains the terms that are used here.

## Rules that must always hold
1. A pass never hops across a tree row because of one stray fix. (It can't hold for a dead heat: change
   a log from row 1 to row 2 a fix at a time, and some one fix tips it. See the limits in README.md.)
2. Travel with the machinery switched off counts as no work, even beside a burst or a loss of position, and
   even if only a stray, a burst's fix or a lost line says that it was off.
3. Each row's finished, partly harvested and untouched lengths add up to its full length.
4. No ground is called finished while nuts that were shaken onto it are still to be swept or picked up.
5. Nuts that lay out in logged rain after a logged shake are always listed, and nuts that didn't never are.
6. The order of the logs, and of the lines in them, makes no difference.
7. Waiting ground in a group of up to three of a variety's rows that a step hasn't done is skipped once the work
   beside it is over a day old, unless rule 8 says otherwise.
8. The rows ahead of a lone machine that's working steadily across a block, row by row, are never called
   skipped. The known exception is a cut alley with a part that's slightly out of line.
9. A variety that no machine has worked in a block has no skips there.
10. Nuts are never called ready before they've had their days, both since their last shake and since the
    last rain on them.
11. Skips, varieties and the plan have no say in any pass, length, drying time or rain, and the plan has none
    in the skips.
12. No ground is counted as worked across more than a minute with no position, or across lost lines with over a
    minute between good positions.
13. A pass along a cut alley counts in each part that it worked.

## Other rules
### The files
- Of a machine's fixes that share a time, one is kept, and it's one that's switched off if there is one.
  If a lost line at that time is off, the fix keeps its position and counts as off.
- A machine that's logged under two steps counts as two machines.
- A time with no offset is refused in the hour when the clocks change.
- A cell loses the spaces around it.
- A row's length is rounded to whole metres, and every row has to lie within 100 km of the first.
- Parallel rows that are less than 2 m apart are refused, as one row that was entered twice.
- A cut alley's parts may point either way, and be up to 2 m out of line.
- A plan is checked in full, even its extra varieties, and even if no table that's shown needs it. Its days
  are kept to the nearest microsecond, and `pickup_days` may be less than `sweep_days`.

### Work
- Travel from one good fix to the next is work only if the signal is on at both, and at every line between. So each
  switch, even at a stop, can leave a sliver unworked.
- A move along a row at more than 15 m/s, plus 10 m of wander, isn't work.
- `minutes_on_outside_passes` goes by lost lines' signals too, but takes in no time in a gap, or before a
  machine's first position or after its last.

### Bursts and losses
- A burst's minute runs from the last good fix to the next. So with a fix every 5 s, eleven bad fixes are a burst
  and twelve aren't. Time on lost lines doesn't count toward it, so a burst within a long loss is still one.
- For a burst, the usual speed is that of the nine moves before it or the nine after, whichever is more, and at
  least 0.5 m/s. Fixes that keep up the pace of their leaps are real driving, up to 5 m/s. So are fixes that come
  within 5 m of where the machine would have been. One good fix between two bursts is taken as part of them.
- Where lost lines were weeded out, a loss is a long wait between fixes, judged by the nine waits around it. One of
  10 s or more has to be half as long again as the shortest, and a shorter one three times their median.
- The positions around a loss are in different alleys if they're over 60% of the row spacing apart sideways, or
  over 40% with a tree row between them. The fixes within 15 s of each, and at least three, have to bear that out,
  so a lone fix in another alley is outvoted. If the machine goes on the same way in the next row, it has crossed.
- A position in the headland, past the rows' ends, is in no alley. So if a machine is last seen working partway
  along a row, and is found past the end of the next, the rest of its row counts as worked. The same goes for a loss
  that begins in the headland. But a loss that moved the machine aside doesn't count toward a pass's least travel.

### Passes
- A pass needs 15 m of travel (half the row, if that's less), even if it's one part of a crossing, and
  has to lie within three quarters of the row spacing. Other work shows only in the table of machines.
- A pass with under three fixes beside its row is doubtful, and so is one whose fixes all disagree.
  One fix beside the row is enough only if the fixes around it are past both of the row's ends.
- Besides at a turn, a pass ends at a gap in the log, where the machine backs up, or seems to, by over 15 m, and
  where three or more good fixes in a row lie over 12 m to its side.
- A machine has crossed where its fixes step sideways by over 60% of the row spacing, and stay there. The move across
  counts in neither row. Both parts are doubtful, since a jump of the receiver looks the same, unless it's a swerve
  in an alley's cut. A dodge of under 15 m, or of under three fixes, is outvoted and counts in the pass's row. One of
  up to 20 m may be, and so may a longer one among widely scattered fixes. Fixes that drift that far, or that step
  during a stop of over three minutes, leave one doubtful pass.
- A turn settles doubt only between parallel rows, and only if it took at most three minutes.
- A pass is a close call if its row would change were a stray allowed for, in its own fixes or in those of
  the passes that it was settled from. A pass that turns settled from a doubtful one is doubtful too.
- If a doubtful pass runs far past the end of the likelier row, the rest of it counts in no row.
- A doubtful pass beside a cut alley names one part as its other row, and marks the skips in all of them.

### Nuts and skips
- Ground that was picked up but never swept isn't finished. That pickup gathers nothing and is never too soon, and
  the nuts still lie out and need a sweep.
- Nuts that are shaken onto others join their lot, which has to be swept again. Its most days of drying,
  and its rain, count from the first shake, and its least days from the last.
- A shake after a pickup starts a new lot. Finished ground that this second shake misses stays finished.
- A stretch ends where its passes change, where a machine paused for over 15 minutes, or between wet and dry nuts.
  The drying table gives its earliest shake, and the latest of its metres' sweeps and pickups, where a metre's sweep
  is the first since its last shake. Its rain is what fell between that shake and that pickup. The history gives the
  times at its first metre.
- Rain of 0 mm is no rain. A spell that the nuts were out for only part of is taken to have fallen evenly.
- A pickup is judged against the exact ready time, not the rounded one.
- A row is done, for some waiting ground, if the step has worked in it since that ground began waiting.
- If several passes tie for last beside undone rows, all of their machines have to move on, or a day to pass.
