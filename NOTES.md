# Notes

## Open questions about the spec
- **Where does a burst's minute begin and end?** Here it runs from the last good fix to the next, as it does for a
  loss. So with a fix every 5 s, eleven bad fixes are a burst and twelve aren't.
- **Is a position in the headland in an alley, for a loss across a turn?** Here it isn't. So if a machine is last seen
  working partway along a row, and is found past the end of the next, the rest of its row still counts as worked.

## Rules that must always hold
1. A pass never hops across a tree row because of one stray fix. (It can't hold for a dead heat: change
   a log from row 1 to row 2 a fix at a time, and some one fix tips it. See the limits in README.md.)
2. Travel with the machinery switched off counts as no work, even beside a burst of bad fixes or a loss of position,
   and even if only a lost line says that it was off.
3. Each row's finished, partly harvested and untouched lengths add up to its full length.
4. No ground is called finished while nuts that were shaken onto it are still to be swept or picked up.
5. Nuts that lay out in logged rain are always listed, and nuts that didn't never are.
6. The order of the logs, and of the lines in them, makes no difference.
7. Waiting ground in a gap of up to three of a variety's rows is skipped once the work beside it is over a
   day old, unless rule 8 says otherwise.
8. The rows ahead of a lone machine that's working steadily across a block, row by row, are never called
   skipped.
9. Listing a skip changes no length, drying time or rain.
10. Nuts are never called ready before they've had their days, both since their last shake and since the
    last rain on them.
11. A variety that no machine has worked in a block has no skips there.
12. Apart from the tables `varieties`, `ready` and `early`, varieties change only the skips, and a plan
    changes nothing.
13. No ground is counted as worked across more than a minute with no position, or across lost lines with over a
    minute between good positions.
14. A pass along a cut alley counts in each part that it worked.

## Other rules
- Of a machine's fixes that share a time, one is kept, and it's one that's switched off if there is one.
  If a lost line at that time is off, the fix keeps its position and counts as off.
- A machine that's logged under two steps counts as two machines.
- A row's length is rounded to whole metres, and every row has to lie within 100 km of the first.
- A time with no offset is refused in the hour when the clocks change.
- Rows are neighbors if they run alongside within 12 m, and a block is all the rows that are linked so.
- Parallel rows that are less than 2 m apart are refused, as one row that was entered twice.
- Travel between two fixes is work only if the signal is on at both. So each switch, even at a stop,
  can leave a sliver unworked. A leap of more than 15 m/s, plus 10 m of wander, isn't work either.
- So the signal has to stay on between trees, and not just while a trunk is gripped.
- A stray fix's position isn't used, but its signal is. So is a lost line's: if it's off, none of the
  travel from the position before it to the one after is work.
- Where lost lines were weeded out, a loss is a long wait between fixes, judged by the nine waits around it. One of
  10 s or more has to be half as long again as the shortest, and a shorter one three times their median.
- The positions around a loss are in different alleys if they're over 60% of the row spacing apart sideways, or
  over 40% with a tree row between them. The fixes within 15 s of each, and at least three, have to bear that out,
  so a lone fix in another alley is outvoted. If the machine goes on the same way in the next row, it has crossed,
  and both parts are doubtful.
- A position past the rows' ends is in no alley. A loss that begins or ends there still takes a pass to its row's
  end, but if it moved the machine aside, it doesn't count toward the pass's least travel.
- Time on lost lines doesn't count toward a burst's minute, so a burst within a long loss is still one.
- `minutes_on_outside_passes` goes by lost lines' signals too, but takes in no time in a gap, or before a
  machine's first position or after its last.
- In judging skips, lost lines after a machine's last position say nothing, even if they're off.
- A pass needs 15 m of travel (half the row, if that's less), even if it's one part of a crossing, and
  has to lie within three quarters of the row spacing. Other work shows only in the table of machines.
- A pass with under three fixes beside its row is doubtful, and so is one whose fixes all disagree.
  One fix beside the row is enough only if the fixes around it are past both of the row's ends.
- A pass also ends at a gap in the log, and where the machine backs up, or seems to, by over 15 m.
- A pass ends too where its fixes step sideways by over 60% of the row spacing, and stay there, as when
  a machine crosses where a tree is missing. The move across counts in neither row. Both parts are
  doubtful, since a jump of the receiver looks the same. A dodge of under 15 m, or of under three fixes,
  is outvoted and counts in the pass's row. One of up to 20 m may be, and so may a longer one among
  widely scattered fixes. Fixes that drift that far, or that step during a stop of over three minutes,
  leave one doubtful pass.
- A pass ends where three or more good fixes in a row lie over 12 m to its side.
- For a burst, the usual speed is that of the nine moves before it or the nine after, whichever is more, and at
  least 0.5 m/s. Fixes that keep up the pace of their leaps are real driving, up to 5 m/s. So are fixes that come
  within 5 m of where the machine would have been. One good fix between two bursts is taken as part of them.
- A pass is doubtful if its row would change were a stray allowed for, in its own fixes or in those of
  the passes that it was settled from. So is a pass that turns settled from a doubtful one.
- A dead heat counts in the likelier row, marked doubtful. So does a doubtful pass that runs far past
  that row's end, and the rest of it counts in no row.
- An alley's parts may point either way, and be up to 2 m out of line. A swerve in the cut between them ends the
  pass, but casts no doubt. A doubtful pass beside a cut alley names one part as its other row, and marks the skips
  in all of them.
- A turn settles doubt only between parallel rows, and only if it took at most three minutes.
- Drying ends at pickup. Ground that was picked up but never swept isn't finished: its nuts count as
  still lying out.
- Nuts that are shaken onto others join their lot, which has to be swept again. Its most days of drying,
  and its rain, count from the first shake, and its least days from the last.
- A shake after a pickup starts a new lot. Finished ground that this second shake misses stays finished.
- A row is done, for some waiting ground, if the step has worked in it since that ground began waiting.
  README.md gives the signs of a skip. Ground with none of them is just waiting.
- If several passes tie for last beside a gap, all of their machines have to move on, or a day to pass.
- A stretch ends where its passes change, where a machine paused for over 15 minutes, or between
  wet and dry nuts. The drying table gives its earliest shake, and the latest of its metres' sweeps and pickups. Its
  rain is what fell between that shake and that pickup. The history gives the times at its first metre.
- If nuts are swept twice, the drying table gives the first sweep since their last shake.
- Rain of 0 mm is no rain. A spell that the nuts were out for only part of is taken to have fallen evenly.
- A variety's name loses the spaces around it, as any cell does. Its case counts.
- A plan is checked in full, even its extra varieties, and even if no table that's shown needs it. Its days
  are kept to the nearest microsecond, and `pickup_days` may be less than `sweep_days`.
- A pickup is judged against the exact ready time, not the rounded one. A pickup of unswept nuts gathers
  nothing, so it's never too soon, and they still need a sweep.
