// Judges each fix of a log, to say whether its position can be used.
import ./bursts
import ./gaps { is_long_loss }
import ./logs { Fix }
import ./lost_lines { LostLines }
import ./strays { is_stray, witnesses }

pub type Standing =
  | good
  | stray
  | in_burst
  | in_gap  // a stray or a burst's fix, among lost lines that make a gap

pub fn standings_of(fixes: [Fix], lost: LostLines) -> List<Standing> {
  seems_stray = List.filled_by(fixes.size, at => is_stray(fixes, at))
  is_in_burst = bursts.find(fixes, seems_stray, lost)
  kept = List.filled_by(fixes.size, at => at).filter(at => not is_in_burst[at])
  rest = kept.map(at => fixes[at])

  var standings = List.filled(fixes.size, Standing.in_burst), last_good: Size? = none
  for rest_at, at in kept {
    // A burst can make the good fixes near it look like strays, so they're judged again without it.
    is_near_burst = is_in_burst[max(at - witnesses, 0)..].first_items(2 * witnesses + 1).has(true)
    is_bad = if is_near_burst { is_stray(rest, rest_at) } else { seems_stray[at] }
    standings[at] = if is_bad { :stray } else { :good }
    if is_bad { continue }

    if last_good is some(before) and is_long_loss(fixes[before].time, fixes[at].time, lost) {
      for between in before + 1..at { standings[between] = :in_gap }
    }

    last_good = at
  }

  standings
}
