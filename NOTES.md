# Notes

## Open questions about the spec
- **Is a row the line of trunks, or the alley beside it?** Here it's the alley: the line that the
  machines drive along, with a tree row on each side. A layout of trunk lines would put every pass
  halfway between two rows.
- **Does a shaker's signal stay on between trees?** Here it has to. A signal that's on only while a
  trunk is gripped would leave the ground between trees unshaken, since travel with it off is no work.
- **Does drying end at sweeping or at pickup?** Here it ends at pickup, since swept nuts still lie out.
- **Is a stretch finished if it was picked up but never swept?** Here it isn't. Its nuts count as
  still lying out, so that nobody leaves them there.

## Rules that must always hold
1. A pass never hops across a tree row because of one stray fix.
2. Travel with the machinery switched off counts as no work.
3. Each row's finished, partly harvested and untouched lengths add up to its full length.
4. No ground is called finished while nuts that were shaken onto it are still to be swept or picked up.
5. Nuts that lay out in logged rain are always listed, and nuts that didn't never are.
6. The order of the logs, and of the lines in them, makes no difference.

## Other rules
- Of a machine's fixes that share a time, one is kept, and it's one that's switched off if there is one.
- A machine that's logged under two steps counts as two machines.
- A row's length is rounded to whole metres, and every row has to lie within 100 km of the first.
- A time with no offset is refused in the hour when the clocks change.
- Parallel rows that are less than 2 m apart are refused, as one row that was entered twice.
