// Splits a machine's log at its gaps, and picks out the fixes that strayed.
import ./bursts
import ./logs { Fix }
import ./lost_lines { LostLines }
import ./median { median }
import ./plane { Point, whole }

// A part of a log with no gap in it. Strays and bursts stay in `fixes`, since their signals count.
pub data Track {
  fixes: List<Fix>,
  trusted: List<Size>,      // the indexes of the others
  is_in_burst: List<Bool>,  // for each fix
}

type Standing = good | stray | in_burst | in_gap

// Nothing is assumed about what a machine did in a longer silence than this.
pub const max_gap = 60s

// How many metres a fix may be from where it's expected, even if the machine is standing still.
pub const wander = 5.0

// No fix that's further away in the log than this has a say in whether another strayed.
const witnesses = 9

pub spec fn is_part_of(part: [Fix], fixes: [Fix], from: Int) -> Bool {
  0 <= from <= fixes.size - part.size
    and every at in 0..part.size { identical(part[at], fixes[from + at]) }
}

// From the fix at `first` to the one at `last`, there's never more than a minute with no position.
pub spec fn has_no_gap(fixes: [Fix], first: Int, last: Int) -> Bool {
  0 <= first
    and last < fixes.size
    and every at in first + 1..=last { fixes[at].time - fixes[at - 1].time <= 60s }
}

// A gap is a silence of over a minute, or lost lines with over a minute between good positions. Any
// bad fixes in one of the latter are in no track.
pub fn split(fixes: [Fix], lost: LostLines) -> List<Track> {
  claim every track in result {
    any from in 0..=fixes.size { is_part_of(track.fixes, fixes, from) }
  }

  claim every track in result { has_no_gap(track.fixes, 0, track.fixes.size - 1) }

  standings = standings_of(fixes, lost)
  var tracks = List<Track>(), first = 0
  for end in 1..=fixes.size {
    invariant fixes.is_empty() or has_no_gap(fixes, first, end - 1)

    is_in_gap = standings[first] == :in_gap
    if end == fixes.size
        or follows_silence(fixes, end)
        or (standings[end] == :in_gap) != is_in_gap {
      if not is_in_gap {
        tracks.push(Track.of(fixes[first..end], standings[first..end]))
      }

      first = end
    }
  }

  tracks
}

fn follows_silence(fixes: [Fix], at: Size) -> Bool { fixes[at].time - fixes[at - 1].time > max_gap }

fn Track.of(fixes: [Fix], standings: [Standing]) -> Track {
  Track {
    fixes,
    trusted: List.filled_by(fixes.size, at => Size(at)).filter(at => standings[at] == :good),
    is_in_burst: standings.map(standing => standing == :in_burst),
  }
}

fn standings_of(fixes: [Fix], lost: LostLines) -> List<Standing> {
  seems_stray = List.filled_by(fixes.size, at => is_stray(fixes, at))
  is_in_burst = bursts.find(fixes, seems_stray, lost)
  kept = List.filled_by(fixes.size, at => at).filter(at => not is_in_burst[at])
  rest = kept.map(at => fixes[at])

  var standings = List.filled(fixes.size, Standing.in_burst), last_good: Size? = none
  for rest_at, at in kept {
    // A burst can make the good fixes near it look like strays, so they're judged again without it.
    is_near_burst = is_in_burst[max(at - witnesses, 0)..].first_items(2 * witnesses + 1).has(true)
    is_bad = if is_near_burst { is_stray(rest, rest_at) } else { seems_stray[at] }
    standings[at] = if is_bad { :stray } else { :good }
    if is_bad { continue }

    if last_good is some(before) and is_long_loss(fixes[before].time, fixes[at].time, lost) {
      for between in before + 1..at { standings[between] = :in_gap }
    }

    last_good = at
  }

  standings
}

// Whether lost lines make a gap between two good positions at these times.
pub fn is_long_loss(from: Moment, to: Moment, lost: LostLines) -> Bool {
  to - from > max_gap and not lost.between(from, to).is_empty()
}

pub fn Track.trusted_fix(self, at: Size) -> Fix { @fixes[@trusted[at]] }

// A fix is a stray if no two of its four nearest neighbors account for it. So the fix next to a
// stray is still trusted, and so is one where the machine stops, starts or turns. Near a turn, some
// two of them point almost anywhere, so it also has to be within the machine's reach.
fn is_stray(log: [Fix], log_at: Size) -> Bool {
  (from, to) = witnesses_of(log, log_at)
  (fixes, at) = (log[from..to], log_at - from)
  around = window(fixes, at, 5)
  if around.size < 3 { return false }

  // A machine that turns can leave a steady course by about as far as it drives between fixes.
  fix = fixes[at]
  neighbors = around.filter(other => other.time != fix.time)
  interval = neighbors.map(other => (other.time - fix.time).abs()).min() else panic("there are two")
  speed = usual_speed(window(fixes, at, witnesses + 1))
  allowance = wander + speed * interval.float_seconds()
  for first, a in neighbors {
    for b in neighbors[first + 1..] {
      if (fix.point - steady_course(a, b, fix.time)).length() <= allowance
          and is_within_reach(fixes, at, max(speed, speed_between(a, b))) {
        return false
      }
    }
  }

  true
}

// The range of the fixes around this one, short of any silence.
fn witnesses_of(fixes: [Fix], at: Size) -> (Size, Size) {
  var first = at, end = at + 1
  while first > max(at - witnesses, 0) and not follows_silence(fixes, first) { first -= 1 }
  while end < min(at + witnesses + 1, fixes.size) and not follows_silence(fixes, end) { end += 1 }
  (first, end)
}

// Whether a machine at this speed could get from the fix to the one before it or the one after.
fn is_within_reach(fixes: [Fix], at: Size, speed: F64) -> Bool {
  fix = fixes[at]
  window(fixes, at, 3).any(
    other => other.time != fix.time
      and (other.point - fix.point).length()
        <= wander + speed * (other.time - fix.time).abs().float_seconds()
  )
}

pub fn speed_between(from: Fix, to: Fix) -> F64 {
  (to.point - from.point).length() / (to.time - from.time).float_seconds()
}

// Returns the `size` fixes that are nearest to `at`, or all of them if there are fewer.
pub fn window(fixes: [Fix], at: Size, size: Size) -> [Fix] {
  first = max(0, min(at - size / 2, fixes.size - size))
  fixes[first..].first_items(size)
}

// In metres a second. It's a median, so that the leaps to a stray and back don't raise it.
fn usual_speed(fixes: [Fix]) -> F64 {
  millimetres_a_second =
    List.filled_by(fixes.size - 1, at => whole(speed_between(fixes[at], fixes[at + 1]) * 1000.0))
  F64(median(millimetres_a_second)) / 1000.0
}

// Where a machine that drives steadily through `a` and `b` is at `time`.
pub fn steady_course(a: Fix, b: Fix, time: Moment) -> Point {
  a.point.mix(b.point, (time - a.time).float_seconds() / (b.time - a.time).float_seconds())
}
