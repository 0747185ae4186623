// Finds the bursts of bad fixes in a log: those that leap away and back within a minute.
import ./layout { ranch_radius }
import ./logs { Fix }
import ./lost_lines { LostLines }
import ./motion {
  distance, median_speed, off_course, rounded_speed, speed_between, top_speed, wander,
}

// From the last good fix to the next. Time on lost lines is left out, so that a burst among them is
// still found, and can't hide a gap.
const longest_burst = 60s

// In metres a second. A machine that stops at every tree seems to be standing, so none is taken to
// be slower than a crawl. Fixes that go on as fast as they left may be a real dash, as round a
// headland, up to a trot.
const crawl = 0.5
const trot = 2.5

// How many moves to each side show a machine's usual speed.
const moves_around = 9

// The fixes from one leap to the next, and the usual speed up to its last and on from its first.
data Segment { first: Size, last: Size, speed_at_last: F64, speed_at_first: F64 }

// A way to explain the log as far as some segment, which it takes to be good.
data Explanation {
  previous: Size = 0,  // the good segment before that one
  leaps: Int = 0,      // how many its bursts account for
  support: Int = 0,    // how many good fixes lie around them
}

// Each burst has to earn this much support, so that one or two fixes in the midst of a burst don't
// pass for the machine's return.
const support_for_burst = 5

// Returns whether each fix is in a burst. `seems_stray` has a verdict on each fix by itself, which
// may be wrong beside a burst.
pub fn find(fixes: [Fix], seems_stray: [Bool], lost: LostLines) -> List<Bool> {
  // The good fixes between two strays leap away and back too, so lone strays are set aside.
  kept = List
    .filled_by(fixes.size, at => at)
    .filter(at => not (seems_stray[at] and is_bypassed(fixes, at)))
  var is_in_burst = List.filled(fixes.size, false)
  for (before, after) in ends_of_bursts(kept.map(at => fixes[at]), lost) {
    for at in kept[before] + 1..kept[after] { is_in_burst[at] = true }
  }

  is_in_burst
}

// Whether the machine could have driven straight from the fix before this one to the fix after it.
fn is_bypassed(fixes: [Fix], at: Size) -> Bool {
  0 < at < fixes.size - 1
    and not is_leap(fixes[at - 1], fixes[at + 1], least_speed(fixes, at - 1, at + 1))
}

// Returns the good fixes on each side of each burst. Those between two bursts look like one as
// well, so this takes the explanation that covers the most leaps, and then the best supported.
fn ends_of_bursts(fixes: [Fix], lost: LostLines) -> List<(Size, Size)> {
  (segments, clock) = (segments_of(fixes), clock_of(fixes, lost))
  var best: List<Explanation> = [Explanation {}]
  for at in 1..segments.size {
    best.push(best_explanation(fixes, clock, segments[..=at], best))
  }

  var ends = List<(Size, Size)>(), good = best.size - 1
  while good > 0 {
    previous = best[good].previous
    if previous < good - 1 { ends.push((segments[previous].last, segments[good].first)) }
    good = previous
  }

  ends
}

// The time up to each fix, by a clock that stops at a lost line and starts again at the next fix.
fn clock_of(fixes: [Fix], lost: LostLines) -> List<Duration> {
  var clock: List<Duration> = [0s]
  for at in 1..fixes.size {
    (from, to) = (fixes[at - 1].time, fixes[at].time)
    clock.push(clock[at - 1] + ((lost.between(from, to).first()?.time else to) - from))
  }

  clock
}

// `earlier` has the best explanation as far as each segment but the last.
fn best_explanation(
  fixes: [Fix],
  clock: [Duration],
  segments: [Segment],
  earlier: [Explanation],
) -> Explanation {
  last = segments.size - 1
  after = segments[last]
  var best = Explanation { ..earlier[last - 1], previous: last - 1 }
  for previous, before in reverse segments[..last - 1] {
    if clock[after.first] - clock[before.last] > longest_burst { break }

    leaps = earlier[previous].leaps + last - previous
    support = earlier[previous].support + before.size() + after.size() - support_for_burst
    if (leaps, support) > (best.leaps, best.support) and has_burst_between(fixes, before, after) {
      best = Explanation { previous, leaps, support }
    }
  }

  best
}

fn Segment.size(self) -> Int { @last - @first + 1 }

fn has_burst_between(fixes: [Fix], before: Segment, after: Segment) -> Bool {
  suspects = Suspects {
    from: fixes[before.last],
    to: fixes[after.first],
    fixes: fixes[before.last + 1..after.first],
  }

  // Three other things can look like a burst, and each is told by a speed of its own.
  is_ordinary_driving = not suspects.leap_at(max(before.speed_at_last, after.speed_at_first))
  if is_ordinary_driving or not suspects.begin_and_end_near_ranch() { return false }

  is_lasting_jump = not suspects.come_back(surest_speed(fixes, before, after))
  if is_lasting_jump { return false }

  is_real_dash = not suspects.leap_at(dash_speed(fixes, before, after))
  not is_real_dash and not suspects.meet_course()
}

// Some fixes that may be a burst, and the good ones on each side.
data Suspects { from: Fix, to: Fix, fixes: [Fix] }

fn Suspects.first(self) -> Fix { @fixes[0] }

fn Suspects.last(self) -> Fix { @fixes[@fixes.size - 1] }

// Whether the way out and the way back are both leaps, for a machine at this speed.
fn Suspects.leap_at(self, speed: F64) -> Bool {
  is_leap(@from, @first(), speed) and is_leap(@last(), @to, speed)
}

// Good fixes between two spells at latitude and longitude 0 are no burst.
fn Suspects.begin_and_end_near_ranch(self) -> Bool {
  max(@from.point.length(), @to.point.length()) <= 2.0 * ranch_radius
}

// Whether the log takes up again where a machine at this speed could be, or at least much nearer
// to where it left off than either leap was long.
fn Suspects.come_back(self, speed: F64) -> Bool {
  not is_leap(@from, @to, speed)
    or 2.0 * distance(@from, @to) < min(distance(@from, @first()), distance(@last(), @to))
}

// Whether one of them is where the machine would have been, and so is a good fix.
fn Suspects.meet_course(self) -> Bool { @fixes.any(fix => is_on_course(fix, @from, @to)) }

// The fastest that the machine went between the segments or just outside, up to a trot. The leaps
// themselves are left out.
fn dash_speed(fixes: [Fix], before: Segment, after: Segment) -> F64 {
  way_in = fastest_in(fixes[..=before.last].last_items(3))
  between = fastest_in(fixes[before.last + 1..after.first])
  way_out = fastest_in(fixes[after.first..].first_items(3))
  min(max(between, max(way_in, way_out)), trot)
}

// A short segment may lie in the midst of a burst, where what seems to be speed is just scatter.
fn surest_speed(fixes: [Fix], before: Segment, after: Segment) -> F64 {
  (early, late) = (before.speed_at_last, after.speed_at_first)
  faster = if early > late { before } else { after }
  is_sure = faster.size() > moves_around
    or (max(early, late) <= 2.0 * trot and is_steady(fixes[faster.first..=faster.last]))
  if is_sure { max(early, late) } else { min(early, late) }
}

// It takes three fixes to show a course.
fn is_steady(fixes: [Fix]) -> Bool {
  for at in 2..fixes.size {
    if not is_on_course(fixes[at], fixes[at - 2], fixes[at - 1]) { return false }
  }

  fixes.size >= 3
}

fn is_on_course(fix: Fix, a: Fix, b: Fix) -> Bool { off_course(fix, a, b) <= wander }

fn segments_of(fixes: [Fix]) -> List<Segment> {
  var segments = List<Segment>(), first: Size = 0
  for last in 0..fixes.size {
    if last + 1 < fixes.size and not may_leap_after(fixes, last) { continue }
    segments.push(Segment {
      first,
      last,
      speed_at_last: speed_up_to(fixes, last),
      speed_at_first: speed_on_from(fixes, first),
    })

    first = last + 1
  }

  segments
}

fn may_leap_after(fixes: [Fix], at: Size) -> Bool {
  (from, to) = (fixes[at], fixes[at + 1])
  is_leap(from, to, crawl) and is_leap(from, to, least_speed(fixes, at, at + 1))
}

// This errs low, since a burst's scattered fixes can make the speeds around them seem high.
fn least_speed(fixes: [Fix], before: Size, after: Size) -> F64 {
  min(min(speed_up_to(fixes, before), speed_on_from(fixes, after)), trot)
}

// Whether a machine couldn't have driven between these two fixes, even at twice this speed.
fn is_leap(from: Fix, to: Fix, speed: F64) -> Bool {
  distance(from, to) > wander + 2.0 * speed * (to.time - from.time).float_seconds()
}

fn speed_up_to(fixes: [Fix], at: Size) -> F64 { pace_of(fixes[..=at].last_items(moves_around + 1)) }

fn speed_on_from(fixes: [Fix], at: Size) -> F64 {
  pace_of(fixes[at..].first_items(moves_around + 1))
}

fn pace_of(fixes: [Fix]) -> F64 {
  if fixes.size < 2 { crawl } else { max(median_speed(fixes, driven_speed), crawl) }
}

fn fastest_in(fixes: [Fix]) -> F64 {
  var fastest = 0.0
  for at in 1..fixes.size {
    fastest = max(fastest, driven_speed(fixes[at - 1], fixes[at]))
  }

  rounded_speed(fastest)
}

// A move that no machine could have made is no travel.
fn driven_speed(from: Fix, to: Fix) -> F64 {
  speed = speed_between(from, to)
  if speed <= top_speed { speed } else { 0.0 }
}
