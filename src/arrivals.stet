// Tells whether a machine changed alleys while it had no position.
import ./alleys { Alley }
import ./layout { Layout }
import ./logs { Fix }
import ./lost_lines { LostLines }
import ./median { median_measure }
import ./motion { window }
import ./tracks { Track }

// How a machine came to a trusted fix, from the most to the least that's known of its way there.
pub type Arrival =
  | followed     // with no loss, or with one that kept to an alley
  | by_headland  // after a loss that took it aside, but began or ended outside the alleys
  | from_other_alley

// The fixes within this time of a loss, and at least three, show which alley the machine was in.
const voting_time = 15s

const centimetres_in_metre = 100.0

// `at` is an index in the track's trusted fixes, and `alley` is any that lies near.
pub fn Arrival.of(
  at: Size,
  track: Track,
  lost: LostLines,
  alley: Alley,
  layout: Layout,
) -> Arrival {
  if at == 0 { return :followed }
  (before, after) = (track.trusted_fix(at - 1).point, track.trusted_fix(at).point)
  is_aside = are_apart(alley.locate(before).offset, alley.locate(after).offset, alley.spacing)
    and follows_loss(at, track, lost)
    and are_apart(
      line_from(at - 1, -1, track, alley),
      line_from(at, 1, track, alley),
      alley.spacing,
    )
  if not is_aside { return :followed }
  if layout.is_in_alley(before) and layout.is_in_alley(after) {
    :from_other_alley
  } else {
    :by_headland
  }
}

// Whether two offsets from a line are in different alleys. Drift can put a tree row between two
// that are close together, or put two that are a row apart on one side of it.
fn are_apart(a: F64, b: F64, spacing: F64) -> Bool {
  rows = (a - b).abs() / spacing
  rows > 0.6 or (rows > 0.4 and (a / spacing).round() != (b / spacing).round())
}

// The offset that the fix at `at` and the next ones in this direction agree on, so that a stray or
// some scatter beside a loss is outvoted.
fn line_from(at: Size, step: Int, track: Track, alley: Alley) -> F64 {
  start = track.trusted_fix(at).time
  var offsets = List<F64>(), next = Int(at)
  while 0 <= next < track.trusted.size {
    fix = track.trusted_fix(next)
    if offsets.size >= 3 and (fix.time - start).abs() > voting_time { break }
    offsets.push(alley.locate(fix.point).offset)
    next += step
  }

  // With under three, none can be outvoted, and the nearest decides.
  voters = if offsets.size < 3 { 1 } else { offsets.size }
  median_measure(voters, centimetres_in_metre, voter => offsets[voter])
}

// A loss shows as lost lines, as a burst, or where the lines were weeded out, as a long wait.
fn follows_loss(at: Size, track: Track, lost: LostLines) -> Bool {
  (before, after) = (track.trusted[at - 1], track.trusted[at])
  nearby = waits_in(window(track.fixes, after, 10)).sorted()
  not lost.between(track.fixes[before].time, track.fixes[after].time).is_empty()
    or track.is_in_burst[before..after].count(is_bad => is_bad) > 1
    or waits_in(track.fixes[before..=after]).any(wait => is_long(wait, nearby))
}

// A logger may be a few seconds uneven, so a short wait has to stand out more.
fn is_long(wait: Duration, sorted_waits: [Duration]) -> Bool {
  if wait >= 10s {
    wait * 2 >= sorted_waits[0] * 3
  } else {
    wait >= sorted_waits[sorted_waits.size / 2] * 3
  }
}

fn waits_in(fixes: [Fix]) -> List<Duration> {
  List.filled_by(fixes.size - 1, at => fixes[at + 1].time - fixes[at].time)
}
