// A gap in a log is a silence of over a minute, or lost lines with over a minute between good
// positions.
import ./logs { Fix }
import ./lost_lines { LostLines }

// Nothing is assumed about what a machine did in a longer silence than this.
const max_gap = 60s

// From the fix at `first` to the one at `last`, there's never more than a minute with no position.
pub spec fn has_no_gap(fixes: [Fix], first: Int, last: Int) -> Bool {
  0 <= first
    and last < fixes.size
    and every at in first + 1..=last { fixes[at].time - fixes[at - 1].time <= 60s }
}

pub fn follows_silence(fixes: [Fix], at: Size) -> Bool {
  fixes[at].time - fixes[at - 1].time > max_gap
}

// Whether lost lines make a gap between two good positions at these times.
pub fn is_long_loss(from: Moment, to: Moment, lost: LostLines) -> Bool {
  to - from > max_gap and not lost.between(from, to).is_empty()
}
