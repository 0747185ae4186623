// Tells whether one fix strayed from the course of those around it.
import ./gaps { follows_silence }
import ./logs { Fix }
import ./motion { distance, median_speed, off_course, speed_between, wander, window }

// No fix that's further away in the log than this has a say in whether another strayed.
pub const witnesses = 9

// A fix is a stray if no two of its four nearest neighbors account for it. So the fix next to a
// stray is still trusted, and so is one where the machine stops, starts or turns. Near a turn, some
// two of them point almost anywhere, so it also has to be within the machine's reach.
pub fn is_stray(log: [Fix], log_at: Size) -> Bool {
  (from, to) = witnesses_of(log, log_at)
  (fixes, at) = (log[from..to], log_at - from)
  around = window(fixes, at, 5)
  if around.size < 3 { return false }

  // A machine that turns can leave a steady course by about as far as it drives between fixes.
  fix = fixes[at]
  neighbors = around.filter(other => other.time != fix.time)
  interval = neighbors.map(other => (other.time - fix.time).abs()).min() else panic("there are two")
  speed = median_speed(window(fixes, at, witnesses + 1), speed_between)
  allowance = wander + speed * interval.float_seconds()
  for first, a in neighbors {
    for b in neighbors[first + 1..] {
      if off_course(fix, a, b) <= allowance
          and is_within_reach(fixes, at, max(speed, speed_between(a, b))) {
        return false
      }
    }
  }

  true
}

// The range of the fixes around this one, short of any silence.
fn witnesses_of(fixes: [Fix], at: Size) -> (Size, Size) {
  var first = at, end = at + 1
  while first > max(at - witnesses, 0) and not follows_silence(fixes, first) { first -= 1 }
  while end < min(at + witnesses + 1, fixes.size) and not follows_silence(fixes, end) { end += 1 }
  (first, end)
}

// Whether a machine at this speed could get from the fix to the one before it or the one after.
fn is_within_reach(fixes: [Fix], at: Size, speed: F64) -> Bool {
  fix = fixes[at]
  window(fixes, at, 3).any(
    other => other.time != fix.time
      and distance(fix, other) <= wander + speed * (other.time - fix.time).abs().float_seconds()
  )
}
