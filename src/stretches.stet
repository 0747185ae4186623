// Joins neighboring metres that share a history into stretches.
import ./history { History, Lot }
import ./rain { RainLog, is_raining }

pub data Stretch {
  from: Int,  // metres from the row's start
  to: Int,
  history: History,  // of its first metre. The rest had the same passes, at nearly the same times.
  dryings: List<Drying>,  // one for each lot
}

// How long one lot lay out, over the whole stretch.
pub data Drying {
  shaken: Moment,      // the earliest
  swept: Moment?,      // the latest
  picked_up: Moment?,  // the latest
  shortest: Duration,
  longest: Duration,
  is_rained_on: Bool,  // the same for every metre
}

// A machine that stops for longer than this leaves two stretches, with different times.
const longest_pause = 15m

// The stretches follow each other from the row's start to its end, with no gap or overlap.
pub spec fn tile(stretches: [Stretch], length: Int) -> Bool {
  (stretches.last()?.to else 0) == length and every at, stretch in stretches {
    0 <= stretch.from < stretch.to <= length
      and stretch.from == if at == 0 { 0 } else { stretches[at - 1].to }
  }
}

pub spec fn Stretch.is_wet(self) -> Bool {
  any drying in @dryings { drying.is_rained_on }
}

pub spec fn rains_before(rain_log: RainLog, time: Moment, as_of: Moment) -> Bool {
  time < as_of and any spell in rain_log.spells { is_raining(spell, time) }
}

pub spec fn got_wet(metre: History, rain_log: RainLog, as_of: Moment) -> Bool {
  any time: Moment {
    rains_before(rain_log, time, as_of) and metre.has_lot_out_at(time)
  }
}

// Nuts that haven't been picked up have been drying until `as_of`.
pub fn join(metres: [History], rain_log: RainLog, as_of: Moment) -> List<Stretch> {
  claim tile(result, metres.size)

  // What a stretch says is true of each of its metres.
  claim every stretch in result {
    every at in stretch.from..stretch.to {
      stretch.history.progress == metres[at].progress
        and stretch.is_wet() == got_wet(metres[at], rain_log, as_of)
    }
  }

  var stretches = List<Stretch>(), from = 0
  for at, metre in metres {
    invariant 0 <= from <= at
    invariant tile(stretches, from)
    invariant every other in from..min(at + 1, metres.size) {
      metres[other].progress == metres[from].progress
        and got_wet(metres[other], rain_log, as_of) == got_wet(metres[from], rain_log, as_of)
    }

    to = at + 1
    if to < metres.size and is_alike(metre, metres[to], rain_log, as_of) { continue }
    stretches.push(Stretch {
      from,
      to,
      history: metres[from],
      dryings: dryings(metres[from..to], rain_log, as_of),
    })

    from = to
  }

  stretches
}

fn is_alike(a: History, b: History, rain_log: RainLog, as_of: Moment) -> Bool {
  claim if result {
    a.progress == b.progress and got_wet(a, rain_log, as_of) == got_wet(b, rain_log, as_of)
  }

  if a.progress != b.progress or a.visits.size != b.visits.size { return false }
  for at, visit in a.visits {
    other = b.visits[at]
    if visit.pass != other.pass or (visit.time - other.time).abs() > longest_pause { return false }
  }

  wet_lots(a, rain_log, as_of) == wet_lots(b, rain_log, as_of)
}

fn wet_lots(metre: History, rain_log: RainLog, as_of: Moment) -> List<Bool> {
  claim result.has(true) == got_wet(metre, rain_log, as_of)

  metre.lots().map(lot => is_rained_on(lot, rain_log, as_of))
}

fn is_rained_on(lot: Lot, rain_log: RainLog, as_of: Moment) -> Bool {
  claim result == any time: Moment { rains_before(rain_log, time, as_of) and lot.is_out_at(time) }

  rain_log.fell_between(lot.first_shake, min(lot.picked_up else as_of, as_of))
}

// The metres had the same passes in the same order, so they have the same lots.
fn dryings(metres: [History], rain_log: RainLog, as_of: Moment) -> List<Drying> {
  require metres.size > 0
  claim (any drying in result { drying.is_rained_on }) == got_wet(metres[0], rain_log, as_of)

  var found = metres[0].lots().map(lot => Drying.of(lot, rain_log, as_of))
  for metre in metres[1..] {
    for at, lot in metre.lots() {
      found[at] = found[at].merged(Drying.of(lot, rain_log, as_of))
    }
  }

  found
}

fn Drying.of(lot: Lot, rain_log: RainLog, as_of: Moment) -> Drying {
  end = lot.picked_up else as_of
  Drying {
    shaken: lot.first_shake,
    swept: lot.swept,
    picked_up: lot.picked_up,
    shortest: end - lot.last_shake,
    longest: end - lot.first_shake,
    is_rained_on: is_rained_on(lot, rain_log, as_of),
  }
}

fn Drying.merged(self, other: Drying) -> Drying {
  Drying {
    shaken: min(@shaken, other.shaken),
    swept: later(@swept, other.swept),
    picked_up: later(@picked_up, other.picked_up),
    shortest: min(@shortest, other.shortest),
    longest: max(@longest, other.longest),
    is_rained_on: @is_rained_on,
  }
}

fn later(a: Moment?, b: Moment?) -> Moment? { max(try a, try b) }
