// Splits a machine's log at its gaps.
import ./gaps { follows_silence, has_no_gap }
import ./logs { Fix }
import ./lost_lines { LostLines }
import ./standings { Standing, standings_of }

// A part of a log with no gap in it. Strays and bursts stay in `fixes`, since their signals count.
pub data Track {
  fixes: [Fix],
  standings: List<Standing>,  // for each fix
  lost: read LostLines,       // the whole log's
}

pub spec fn is_part_of(part: [Fix], fixes: [Fix], from: Int) -> Bool {
  0 <= from <= fixes.size - part.size
    and every at in 0..part.size { identical(part[at], fixes[from + at]) }
}

// Any bad fixes among the lost lines of a gap are in no track.
pub fn split(fixes: [Fix], lost: LostLines) -> List<Track> {
  claim every track in result {
    any from in 0..=fixes.size { is_part_of(track.fixes, fixes, from) }
  }

  claim every track in result { has_no_gap(track.fixes, 0, track.fixes.size - 1) }

  standings = standings_of(fixes, lost)
  var tracks = List<Track>(), first = 0
  for end in 1..=fixes.size {
    invariant fixes.is_empty() or has_no_gap(fixes, first, end - 1)

    is_in_gap = standings[first] == :in_gap
    if end == fixes.size
        or follows_silence(fixes, end)
        or (standings[end] == :in_gap) != is_in_gap {
      if not is_in_gap {
        tracks.push(Track { fixes: fixes[first..end], standings: standings[first..end], lost })
      }

      first = end
    }
  }

  tracks
}

pub fn Track.is_good(self, at: Size) -> Bool { @standings[at] == :good }

// The index of the nearest good fix before the one at `at`.
pub fn Track.good_before(self, at: Size) -> Size? {
  @standings[..at].find_last_where(standing => standing == :good)
}

// The index of the nearest good fix after the one at `at`.
pub fn Track.good_after(self, at: Size) -> Size? { at + 1 + try @standings[at + 1..].find(:good) }
