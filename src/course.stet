// Finds where a machine's fixes leave their line partway along a row, as they do if it crosses into
// the next row where a tree is missing. Offsets are in centimetres.
import ./axes { Side }
import ./median { all_but_one_within, median }

pub type Course =
  | steady
  | crosses(at: Size, toward: Side)  // the samples from `at` on lie a row to that side of the rest
  | wanders(Side)                    // some lie a row to that side, but they don't step across

// Some consecutive samples, and their median.
data Piece { from: Size, to: Size, level: Int }

// A crossing leaves at least this many samples on each side.
const fewest = 3

// `offsets` are the samples of one drive, in its order. They're judged `piece_size` at a time, or
// more if they're scattered.
pub fn Course.of(offsets: [Int], spacing_cm: Size, piece_size: Int) -> Course {
  // One stray fix never cuts a pass that keeps to the middle of a row, or of any line as wide.
  claim every low: Int, high: Int {
    if all_but_one_within(offsets, low, high) and (high - low) * 10 <= spacing_cm * 6 {
      result == :steady
    }
  }

  if offsets.size < 2 * fewest { return :steady }
  least_size = max(fewest, min(piece_size, offsets.size / 2))

  // Most drives are steady, and this tells so without sorting the whole of one.
  levels = pieces_of(offsets, least_size).map(piece => piece.level)
  (some(lowest), some(highest)) = (levels.min(), levels.max()) else panic("there are two pieces")
  if not is_row_apart(lowest, highest, spacing_cm) { return :steady }

  size = max(least_size, size_for_scatter(offsets, spacing_cm))
  if size > offsets.size / 2 { return :steady }
  pieces = pieces_of(offsets, size)
  if crossing(offsets, pieces, spacing_cm) is some(found) { return found }

  middle = median(offsets)
  far = pieces.first_where(piece => is_row_apart(piece.level, middle, spacing_cm))
    else return :steady
  :wanders(Side.of(far.level - middle))
}

fn is_row_apart(a: Int, b: Int, spacing_cm: Size) -> Bool { (a - b).abs() * 10 > spacing_cm * 6 }

// How many samples a piece needs, so that their scatter alone won't put two pieces a row apart.
// That would take about five standard deviations.
fn size_for_scatter(offsets: [Int], spacing_cm: Size) -> Int {
  scatter = median(List.filled_by(offsets.size - 1, at => (offsets[at + 1] - offsets[at]).abs()))
  (15 * scatter).pow(2) / spacing_cm.pow(2)
}

// Each piece overlaps half of the next, so that a detour can't hide by straddling two.
fn pieces_of(offsets: [Int], size: Int) -> List<Piece> {
  stride = size / 2
  List.filled_by(
    (offsets.size - size).ceil_div(stride) + 1,
    at => Piece.of(offsets, min(at * stride, offsets.size - size), size),
  )
}

fn Piece.of(offsets: [Int], from: Int, size: Int) -> Piece {
  require from >= 0, size >= 3, from + size <= offsets.size
  claim every low: Int, high: Int {
    if all_but_one_within(offsets, low, high) { low <= result.level <= high }
  }

  Piece { from, to: from + size, level: median(offsets[from..from + size]) }
}

// Looks as far as two pieces' lengths ahead, since the crossing itself may fill one.
fn crossing(offsets: [Int], pieces: [Piece], spacing_cm: Size) -> Course? {
  claim result is none or any a in pieces {
    any b in pieces { is_row_apart(a.level, b.level, spacing_cm) }
  }

  for first, before in pieces {
    for after in pieces[first + 1..].first_items(4) {
      if not is_row_apart(before.level, after.level, spacing_cm) { continue }
      at = before.from + best_cut(offsets[before.from..after.to], before.level, after.level)
      if fewest <= at <= offsets.size - fewest {
        return :crosses(at, Side.of(after.level - before.level))
      }
    }
  }

  none
}

// The cut that leaves the most offsets on the side of the level that they're nearer to.
fn best_cut(offsets: [Int], before: Int, after: Int) -> Size {
  var cut: Size = 0, lead = 0, best_lead = 0
  for at, offset in offsets {
    lead += if (offset - before).abs() < (offset - after).abs() { 1 } else { -1 }
    if lead > best_lead {
      best_lead = lead
      cut = at + 1
    }
  }

  cut
}
