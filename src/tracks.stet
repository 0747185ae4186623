// Splits a machine's log where it falls silent, and picks out the fixes that strayed.
import ./bursts
import ./logs { Fix }
import ./median { median }
import ./plane { Point, whole }

// A part of a log with no gap in it. Strays and bursts stay in `fixes`, since their signals count.
pub data Track {
  fixes: List<Fix>,
  trusted: List<Size>,      // the indexes of the others
  is_in_burst: List<Bool>,  // for each fix
}

// Nothing is assumed about what a machine did in a longer silence than this.
pub const max_gap = 60s

// How many metres a fix may be from where it's expected, even if the machine is standing still.
pub const wander = 5.0

pub spec fn is_part_of(part: [Fix], fixes: [Fix], from: Int) -> Bool {
  0 <= from <= fixes.size - part.size
    and every at in 0..part.size { identical(part[at], fixes[from + at]) }
}

// From the fix at `first` to the one at `last`, there's never more than a minute with no position.
pub spec fn has_no_gap(fixes: [Fix], first: Int, last: Int) -> Bool {
  0 <= first
    and last < fixes.size
    and every at in first + 1..=last { fixes[at].time - fixes[at - 1].time <= 60s }
}

pub fn split(fixes: [Fix]) -> List<Track> {
  claim every track in result {
    any from in 0..=fixes.size { is_part_of(track.fixes, fixes, from) }
  }

  claim every track in result { has_no_gap(track.fixes, 0, track.fixes.size - 1) }

  var tracks = List<Track>(), first = 0
  for end in 1..=fixes.size {
    invariant fixes.is_empty() or has_no_gap(fixes, first, end - 1)

    if end == fixes.size or fixes[end].time - fixes[end - 1].time > max_gap {
      tracks.push(Track.of(fixes[first..end]))
      first = end
    }
  }

  tracks
}

fn Track.of(fixes: [Fix]) -> Track {
  seems_stray = List.filled_by(fixes.size, at => is_stray(fixes, at))
  is_in_burst = bursts.find(fixes, seems_stray)

  // A burst can make the good fixes beside it look like strays, so they're judged again without it.
  kept = List.filled_by(fixes.size, at => at).filter(at => not is_in_burst[at])
  rest = kept.map(at => fixes[at])
  var trusted = List<Size>()
  for at, index in kept {
    is_bad = if rest.size == fixes.size { seems_stray[at] } else { is_stray(rest, at) }
    if not is_bad { trusted.push(index) }
  }

  Track { fixes, trusted, is_in_burst }
}

pub fn Track.trusted_fix(self, at: Size) -> Fix { @fixes[@trusted[at]] }

// A fix is a stray if no two of its four nearest neighbors account for it. So the fix next to a
// stray is still trusted, and so is one where the machine stops, starts or turns. Near a turn, some
// two of them point almost anywhere, so it also has to be within the machine's reach.
fn is_stray(fixes: [Fix], at: Size) -> Bool {
  around = window(fixes, at, 5)
  if around.size < 3 { return false }

  // A machine that turns can leave a steady course by about as far as it drives between fixes.
  fix = fixes[at]
  neighbors = around.filter(other => other.time != fix.time)
  interval = neighbors.map(other => (other.time - fix.time).abs()).min() else panic("there are two")
  speed = usual_speed(window(fixes, at, 10))
  allowance = wander + speed * interval.float_seconds()
  for first, a in neighbors {
    for b in neighbors[first + 1..] {
      if (fix.point - steady_course(a, b, fix.time)).length() <= allowance
          and is_within_reach(fixes, at, max(speed, speed_between(a, b))) {
        return false
      }
    }
  }

  true
}

// Whether a machine at this speed could get from the fix to the one before it or the one after.
fn is_within_reach(fixes: [Fix], at: Size, speed: F64) -> Bool {
  fix = fixes[at]
  window(fixes, at, 3).any(
    other => other.time != fix.time
      and (other.point - fix.point).length()
        <= wander + speed * (other.time - fix.time).abs().float_seconds()
  )
}

pub fn speed_between(from: Fix, to: Fix) -> F64 {
  (to.point - from.point).length() / (to.time - from.time).float_seconds()
}

// Returns the `size` fixes that are nearest to `at`, or all of them if there are fewer.
pub fn window(fixes: [Fix], at: Size, size: Size) -> [Fix] {
  first = max(0, min(at - size / 2, fixes.size - size))
  fixes[first..].first_items(size)
}

// In metres a second. It's a median, so that the leaps to a stray and back don't raise it.
fn usual_speed(fixes: [Fix]) -> F64 {
  millimetres_a_second =
    List.filled_by(fixes.size - 1, at => whole(speed_between(fixes[at], fixes[at + 1]) * 1000.0))
  F64(median(millimetres_a_second)) / 1000.0
}

// Where a machine that drives steadily through `a` and `b` is at `time`.
pub fn steady_course(a: Fix, b: Fix, time: Moment) -> Point {
  a.point.mix(b.point, (time - a.time).float_seconds() / (b.time - a.time).float_seconds())
}
