// Tells whether a machine changed alleys while it had no position.
import ./alleys { Alley }
import ./layout { Layout }
import ./logs { Fix }
import ./median { median_measure }
import ./motion { window }
import ./tracks { Track }

// How a machine came to a good fix, from the most to the least that's known of its way there.
pub type Arrival =
  | followed     // with no loss, or with one that kept to an alley
  | by_headland  // after a loss that took it aside, but began or ended outside the alleys
  | from_other_alley

// The fixes within this time of a loss, and at least three, show which alley the machine was in.
const voting_time = 15s

const centimetres_in_metre = 100.0

// `at` is the index of a good fix in the track, and `alley` is any that lies near.
pub fn Arrival.of(at: Size, track: Track, alley: Alley, layout: Layout) -> Arrival {
  previous = track.good_before(at) else return :followed
  (before, after) = (track.fixes[previous].point, track.fixes[at].point)
  is_aside = are_apart(alley.locate(before).offset, alley.locate(after).offset, alley.spacing)
    and has_loss_between(previous, at, track)
    and are_apart(
      line_from(previous, -1, track, alley),
      line_from(at, 1, track, alley),
      alley.spacing,
    )
  if not is_aside { return :followed }
  if layout.is_in_alley(before) and layout.is_in_alley(after) {
    :from_other_alley
  } else {
    :by_headland
  }
}

// Whether two offsets from a line are in different alleys. Drift can put a tree row between two
// that are close together, or put two that are a row apart on one side of it.
fn are_apart(a: F64, b: F64, spacing: F64) -> Bool {
  rows = (a - b).abs() / spacing
  rows > 0.6 or (rows > 0.4 and (a / spacing).round() != (b / spacing).round())
}

// The offset that the fix at `at` and the next good ones in this direction agree on, so that a
// stray or some scatter beside a loss is outvoted.
fn line_from(at: Size, step: Int, track: Track, alley: Alley) -> F64 {
  start = track.fixes[at].time
  var offsets = List<F64>(), next = at
  while offsets.size < 3 or (track.fixes[next].time - start).abs() <= voting_time {
    offsets.push(alley.locate(track.fixes[next].point).offset)
    next = (if step > 0 { track.good_after(next) } else { track.good_before(next) }) else break
  }

  // With under three, none can be outvoted, and the nearest decides.
  voters = if offsets.size < 3 { 1 } else { offsets.size }
  median_measure(voters, centimetres_in_metre, voter => offsets[voter])
}

// A loss shows as lost lines, as a burst, or where the lines were weeded out, as a long wait.
fn has_loss_between(before: Size, after: Size, track: Track) -> Bool {
  nearby = waits_in(window(track.fixes, after, 10)).sorted()
  not track.lost.between(track.fixes[before].time, track.fixes[after].time).is_empty()
    or track.standings[before..after].count(standing => standing == :in_burst) > 1
    or waits_in(track.fixes[before..=after]).any(wait => is_long(wait, nearby))
}

// A logger may be a few seconds uneven, so a short wait has to stand out more.
fn is_long(wait: Duration, sorted_waits: [Duration]) -> Bool {
  if wait >= 10s {
    wait * 2 >= sorted_waits[0] * 3
  } else {
    wait >= sorted_waits[sorted_waits.size / 2] * 3
  }
}

fn waits_in(fixes: [Fix]) -> List<Duration> {
  List.filled_by(fixes.size - 1, at => fixes[at + 1].time - fixes[at].time)
}
