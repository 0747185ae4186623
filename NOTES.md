# Notes

## Open questions about the spec
- **What should become of a pass whose evidence is evenly split between two rows?** The spec wants it
  assigned, and also never moved by one fix. No program can do both: change a log from row 1 to row 2 a
  fix at a time, and some one fix tips it. Here it counts in the likelier row and is marked doubtful, so
  one stray can move it, along with the passes that were guessed from it. Counting it in neither row
  would keep rule 1 to the letter, but its nuts would then be missing from the drying and rain tables.
- **Should a row count as skipped if only one of its neighbors was done?** Here it takes both. So an
  edge row that a step missed, or two rows side by side, stay waiting and are never listed. A looser
  rule would list the rows between two machines, or ahead of one, while the work goes on.
- **Should the ground ahead of a machine stay waiting for ever, if its log ends at work?** Here it does,
  even if its logger died and others have long since done the rows around it. A time limit would list
  it, but would also list the ground ahead of a machine whose log is just older than the rest.
- **Is a second shake meant to cover every row?** Here it isn't, so a finished row that it misses stays
  finished, and isn't listed. That's wrong for a ranch that shakes each alley once for each variety.
- **Which row gets a doubtful pass that goes on far past the end of the nearer one?** Here the nearer
  row does, and the rest counts in none: 400 m of work just nearer to a row of 40 m counts as 40 m.
  Giving it to the longer row would credit that row when a machine only drove on over open ground.
- **Is a row the line of trunks, or the alley beside it?** Here it's the alley: the line that the
  machines drive along, with a tree row on each side. A layout of trunk lines would put every pass
  halfway between two rows.
- **Does a shaker's signal stay on between trees?** Here it has to. A signal that's on only while a
  trunk is gripped would leave the ground between trees unshaken, since travel with it off is no work.
- **Does drying end at sweeping or at pickup?** Here it ends at pickup, since swept nuts still lie out.
- **Is a stretch finished if it was picked up but never swept?** Here it isn't. Its nuts count as
  still lying out, so that nobody leaves them there.

## Rules that must always hold
1. A pass never hops across a tree row because of one stray fix. (It can't hold for a dead heat: see the
   first question, and the limits in README.md.)
2. Travel with the machinery switched off counts as no work.
3. Each row's finished, partly harvested and untouched lengths add up to its full length.
4. No ground is called finished while nuts that were shaken onto it are still to be swept or picked up.
5. Nuts that lay out in logged rain are always listed, and nuts that didn't never are.
6. The order of the logs, and of the lines in them, makes no difference.

## Other rules
- Of a machine's fixes that share a time, one is kept, and it's one that's switched off if there is one.
- A machine that's logged under two steps counts as two machines.
- A row's length is rounded to whole metres, and every row has to lie within 100 km of the first.
- A time with no offset is refused in the hour when the clocks change.
- Parallel rows that are less than 2 m apart are refused, as one row that was entered twice.
- Travel between two fixes is work only if the signal is on at both. So each switch, even at a stop,
  can leave a sliver unworked. A leap of more than 15 m/s, plus 10 m of wander, isn't work either.
- A stray fix loses its position, but keeps its signal.
- A pass needs 15 m of travel (half the row, if that's less), even if it's one part of a crossing, and
  has to lie within three quarters of the row spacing. Other work shows only in the table of machines.
- A pass with under three fixes beside its row is doubtful, and so is one whose fixes all disagree.
  One fix beside the row is enough only if the fixes around it are past both of the row's ends.
- A pass also ends at a gap in the log, and where the machine backs up, or seems to, by over 15 m.
- A pass ends too where its fixes step sideways by over 60% of the row spacing, and stay there, as when
  a machine crosses where a tree is missing. The move across counts in neither row. Both parts are
  doubtful, since a jump of the receiver looks the same. A dodge of under 15 m, or of under three fixes,
  is outvoted and counts in the pass's row. One of up to 20 m may be, and so may a longer one among
  widely scattered fixes. Fixes that drift that far, or that step during a stop of over three minutes,
  leave one doubtful pass.
- A pass ends where three or more fixes in a row lie over 12 m to its side, unless they leap there and
  back within a minute, at over twice the machine's usual speed. That's a burst of bad fixes, and the
  ground in between counts as worked.
- A pass is doubtful if its row would change were a stray allowed for, in its own fixes or in those of
  the passes that it was settled from. So is a pass that turns settled from a doubtful one.
- A turn settles doubt only between parallel rows, and only if it took at most three minutes.
- Nuts that are shaken onto others join their lot, which has to be swept again. Its most days of drying,
  and its rain, count from the first shake, and its least days from the last.
- A shake after a pickup starts a new lot. Finished ground that this second shake misses stays finished.
- Unfinished ground is skipped if a later step went over it, or if the step that it's waiting for has
  since been done elsewhere in its row, or in the rows on both sides. Otherwise it's just waiting, as is
  the ground ahead of a machine whose log ends while it's working in that row, unless another machine
  has passed it by.
- A stretch ends where its passes change, where a machine paused for over 15 minutes, or between
  wet and dry nuts. The drying table gives its earliest shake, and its latest sweep and pickup, and its
  rain is what fell between that shake and that pickup. The history gives the times at its first metre.
- Rain of 0 mm is no rain. A spell that the nuts were out for only part of is taken to have fallen evenly.
