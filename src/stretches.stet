// Joins neighboring metres that share a history into stretches.
import ./history { History, Lot }
import ./rain { Spell }

pub data Stretch {
  from: Int,  // metres from the row's start
  to: Int,
  history: History,  // of its first metre. The rest had the same passes, at nearly the same times.
  dryings: List<Drying>,  // one for each lot
}

// How long one lot lay out, over the whole stretch.
pub data Drying {
  shaken: Moment,      // the earliest
  swept: Moment?,      // the latest
  picked_up: Moment?,  // the latest
  shortest: Duration,
  longest: Duration,
  is_rained_on: Bool,  // the same for every metre
}

// A machine that stops for longer than this leaves two stretches, with different times.
const longest_pause = 15m

// Nuts that haven't been picked up have been drying until `as_of`.
pub fn join(metres: [History], spells: [Spell], as_of: Moment) -> List<Stretch> {
  claim result.sum(stretch => stretch.to - stretch.from) == metres.size

  var stretches = List<Stretch>(), from = 0
  for at, metre in metres {
    invariant 0 <= from <= at and stretches.sum(stretch => stretch.to - stretch.from) == from

    to = at + 1
    if to < metres.size and is_alike(metre, metres[to], spells, as_of) { continue }
    stretches.push(Stretch {
      from,
      to,
      history: metres[from],
      dryings: dryings(metres[from..to], spells, as_of),
    })

    from = to
  }

  stretches
}

fn is_alike(a: History, b: History, spells: [Spell], as_of: Moment) -> Bool {
  if a.visits.size != b.visits.size { return false }
  for at, visit in a.visits {
    other = b.visits[at]
    if visit.pass != other.pass or (visit.time - other.time).abs() > longest_pause { return false }
  }

  a.lots().map(lot => is_rained_on(lot, spells, as_of))
    == b.lots().map(lot => is_rained_on(lot, spells, as_of))
}

fn is_rained_on(lot: Lot, spells: [Spell], as_of: Moment) -> Bool {
  rain.fell_between(spells, lot.first_shake, lot.picked_up else as_of)
}

// The metres had the same passes in the same order, so they have the same lots.
fn dryings(metres: [History], spells: [Spell], as_of: Moment) -> List<Drying> {
  var found = metres[0].lots().map(lot => Drying.of(lot, spells, as_of))
  for metre in metres[1..] {
    for at, lot in metre.lots() { found[at] = found[at].merged(Drying.of(lot, spells, as_of)) }
  }

  found
}

fn Drying.of(lot: Lot, spells: [Spell], as_of: Moment) -> Drying {
  end = lot.picked_up else as_of
  Drying {
    shaken: lot.first_shake,
    swept: lot.swept,
    picked_up: lot.picked_up,
    shortest: end - lot.last_shake,
    longest: end - lot.first_shake,
    is_rained_on: is_rained_on(lot, spells, as_of),
  }
}

fn Drying.merged(self, other: Drying) -> Drying {
  Drying {
    shaken: min(@shaken, other.shaken),
    swept: later(@swept, other.swept),
    picked_up: later(@picked_up, other.picked_up),
    shortest: min(@shortest, other.shortest),
    longest: max(@longest, other.longest),
    is_rained_on: @is_rained_on,
  }
}

fn later(a: Moment?, b: Moment?) -> Moment? { max(try a, try b) }
