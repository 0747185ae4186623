// Finds when a track is beside each alley, and its stations there.
import ./alleys { Alley }
import ./arrivals { Arrival }
import ./axes { reach }
import ./layout { Layout }
import ./stations { Station, margin }
import ./tracks { Track }

// A spell that a track spends beside an alley. `first` and `last` are indexes of good fixes, and
// `row` is the one that it was last beside.
pub data Stay { alley: read Alley, row: Size, first: Size, last: Size }

// Fixes may leave a row's side for this long, as in a turn, without ending a stay.
const longest_absence = 60s

// It takes more fixes in a row than this, out of a row's reach, to show that the machine left.
const most_out_of_reach = 2

pub fn find(track: Track, layout: Layout) -> List<Stay> {
  var found = List<Stay>(), latest = Map<Size, Size>()
  for at, fix in track.fixes {
    if not track.is_good(at) { continue }
    for row in layout.rows_beside(fix.point) {
      index = layout.alley_of[row]
      if latest.get(index) is some(stay_at) {
        edit stay = found[stay_at]
        if stay.goes_on_to(at, row, track) {
          stay.row = row
          stay.last = at
          continue
        }
      }

      latest[index] = found.size
      found.push(Stay { alley: layout.alleys[index], row, first: at, last: at })
    }
  }

  found
}

// A stay goes on across a cut, however long that takes, unless the machine leaves the alley's
// line.
fn Stay.goes_on_to(self, at: Size, row: Size, track: Track) -> Bool {
  if row == @row {
    absence = track.fixes[at].time - track.fixes[@last].time
    return absence <= longest_absence or at <= margin_after(@last, track)
  }

  var out_of_reach = 0
  for between in @last + 1..at {
    if not track.is_good(between) { continue }
    is_out = @alley.locate(track.fixes[between].point).offset.abs() > reach
    out_of_reach = if is_out { out_of_reach + 1 } else { 0 }
    if out_of_reach > most_out_of_reach { return false }
  }

  true
}

// The index of the good fix that's a margin before the one at `at`, or of the track's first.
fn margin_before(at: Size, track: Track) -> Size {
  var first = at
  for _ in 0..margin { first = track.good_before(first) else break }
  first
}

// The index of the good fix that's a margin after the one at `at`, or of the track's last.
fn margin_after(at: Size, track: Track) -> Size {
  var last = at
  for _ in 0..margin { last = track.good_after(last) else break }
  last
}

// Takes in a margin on each side of the stay. The reach widens past the row's ends, where a machine
// may already be turning away. Starts a new list wherever it went out of reach and came back.
pub fn Stay.stations(self, track: Track, layout: Layout) -> List<List<Station>> {
  var lists = List<List<Station>>()

  // since the last station
  var strays: Size = 0, out_of_reach: Size = 0, arrival = Arrival.followed
  for at in margin_before(@first, track)..=margin_after(@last, track) {
    if track.standings[at] == :stray { strays += 1 }
    if not track.is_good(at) { continue }
    here = Arrival.of(at, track, @alley, layout)
    if Int(here) > Int(arrival) { arrival = here }

    fix = track.fixes[at]
    position = @alley.locate(fix.point)
    if position.offset.abs() > reach + @alley.past_ends(position) {
      out_of_reach += 1
      continue
    }

    if lists.is_empty() or out_of_reach > most_out_of_reach { lists.push([]) }
    station = Station {
      fix: at,
      time: fix.time,
      position,
      arrival,
      passed_over: strays + out_of_reach,
    }

    lists[lists.size - 1].push(station)
    strays = 0
    out_of_reach = 0
    arrival = :followed
  }

  lists
}
