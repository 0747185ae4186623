// How machines and their fixes move. Speeds are in metres a second.
import ./logs { Fix }
import ./median { median_measure }
import ./plane { Point, whole }

// How many metres a fix may be from where it's expected, even if the machine is standing still.
pub const wander = 5.0

// After a longer time than this, the receiver's drift may have changed.
pub const drift_lasts = 3m

// No harvester moves faster than this.
pub const top_speed = 15.0

// Whether no machine could have gone this far in the time. It allows for both fixes' wander, which
// matters if they come quickly.
pub fn is_too_fast(metres: F64, time: Duration) -> Bool {
  metres > 2.0 * wander + top_speed * time.float_seconds()
}

pub fn distance(from: Fix, to: Fix) -> F64 { (to.point - from.point).length() }

pub fn speed_between(from: Fix, to: Fix) -> F64 {
  distance(from, to) / (to.time - from.time).float_seconds()
}

// Speeds are compared to the millimetre a second.
const speed_steps = 1000.0

pub fn rounded_speed(speed: F64) -> F64 { F64(whole(speed * speed_steps)) / speed_steps }

// The median of the speeds from each fix to the next, which a few wild ones don't raise.
pub fn median_speed(fixes: [Fix], speed_of: fn(Fix, Fix) -> F64) -> F64 {
  median_measure(fixes.size - 1, speed_steps, at => speed_of(fixes[at], fixes[at + 1]))
}

// Where a machine that drives steadily through `a` and `b` is at `time`.
fn steady_course(a: Fix, b: Fix, time: Moment) -> Point {
  a.point.mix(b.point, (time - a.time).float_seconds() / (b.time - a.time).float_seconds())
}

// How many metres a fix is from where a steady drive through `a` and `b` would put it.
pub fn off_course(fix: Fix, a: Fix, b: Fix) -> F64 {
  (fix.point - steady_course(a, b, fix.time)).length()
}

// Returns the `size` fixes that are nearest to `at`, or all of them if there are fewer.
pub fn window(fixes: [Fix], at: Size, size: Size) -> [Fix] {
  first = max(0, min(at - size / 2, fixes.size - size))
  fixes[first..].first_items(size)
}
