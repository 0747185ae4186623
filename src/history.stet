// What became of the nuts on one metre of a row.
part proofs/history

import ./logs { Step }

// A machine worked the metre. `pass` is an index in the row's passes.
pub data Visit { pass: Size, step: Step, time: Moment }

// Nuts that lay on the ground together. Shaking again after a pickup starts a new lot.
pub data Lot {
  first_shake: Moment,
  last_shake: Moment,
  swept: Moment? = none,  // the first sweep since the last shake
  picked_up: Moment? = none,
}

// What a lot that's lying out needs next.
pub fn Lot.next_step(self) -> Step {
  if @swept is none { :sweep } else { :pickup }
}

pub type Progress = finished | partly | untouched

pub data History {
  visits: List<Visit>,  // in time order
  gathered: List<Lot>,
  lying: Lot?,
  progress: Progress,
}

spec fn is_swept_after(visits: [Visit], shake: Int) -> Bool {
  any sweep in 0..visits.size { sweep > shake and visits[sweep].step == :sweep }
}

spec fn is_gathered_after(visits: [Visit], shake: Int) -> Bool {
  any pickup in 0..visits.size {
    visits[pickup].step == :pickup
      and any sweep in 0..pickup { sweep > shake and visits[sweep].step == :sweep }
  }
}

spec fn is_all_swept(visits: [Visit]) -> Bool {
  every at in 0..visits.size {
    if visits[at].step == :shake { is_swept_after(visits, at) }
  }
}

spec fn is_all_gathered(visits: [Visit]) -> Bool {
  every at in 0..visits.size {
    if visits[at].step == :shake { is_gathered_after(visits, at) }
  }
}

spec fn is_shaken(visits: [Visit]) -> Bool {
  any visit in visits { visit.step == :shake }
}

// Steps that share a time are in their proper order.
pub spec fn is_in_order(visits: [Visit]) -> Bool {
  every later in 0..visits.size {
    every earlier in 0..later {
      (visits[earlier].time, Int(visits[earlier].step))
        <= (visits[later].time, Int(visits[later].step))
    }
  }
}

pub spec fn has_visit(visits: [Visit], step: Step, time: Moment) -> Bool {
  any visit in visits { visit.step == step and visit.time == time }
}

// Nuts that were shaken at `shaken` were swept, and then picked up at `picked_up`.
pub spec fn gathers(visits: [Visit], shaken: Moment, picked_up: Moment) -> Bool {
  has_visit(visits, :pickup, picked_up) and any swept: Moment {
    has_visit(visits, :sweep, swept) and shaken <= swept <= picked_up
  }
}

pub spec fn gathers_every_shake(visits: [Visit]) -> Bool {
  opaque
  every shaken: Moment {
    if has_visit(visits, :shake, shaken) {
      any picked_up: Moment { gathers(visits, shaken, picked_up) }
    }
  }
}

// Nuts were shaken at this time, and never swept and picked up.
pub spec fn is_left(visits: [Visit], shaken: Moment) -> Bool {
  has_visit(visits, :shake, shaken)
    and every picked_up: Moment { not gathers(visits, shaken, picked_up) }
}

// Some nuts had been shaken down by this time, and not yet swept and picked up.
pub spec fn lies_out(visits: [Visit], time: Moment) -> Bool {
  any shaken: Moment {
    has_visit(visits, :shake, shaken) and shaken <= time and every picked_up: Moment {
      if gathers(visits, shaken, picked_up) { picked_up > time }
    }
  }
}

pub spec fn Lot.is_out_at(self, time: Moment) -> Bool {
  @first_shake <= time and if @picked_up is some(picked_up) { time < picked_up } else { true }
}

pub spec fn History.has_lot_out_at(self, time: Moment) -> Bool {
  (any lot in @gathered { lot.is_out_at(time) }) or (@lying is some(lot) and lot.is_out_at(time))
}

pub spec fn sweeps_every_shake(visits: [Visit]) -> Bool {
  opaque
  every shaken: Moment {
    if has_visit(visits, :shake, shaken) {
      any swept: Moment { has_visit(visits, :sweep, swept) and shaken <= swept }
    }
  }
}

pub fn History.of(visits: [Visit]) -> History {
  proved require is_in_order(visits)
  claim result.visits == visits

  // Nuts count as lying out unless every shake was followed by a sweep, and that by a pickup.
  claim (result.lying is none) == is_all_gathered(visits)
  claim (result.lying is none) == gathers_every_shake(visits)  // the same, going by their times
  claim (result.progress == :finished) == (is_shaken(visits) and is_all_gathered(visits))
  claim (result.progress == :untouched) == visits.is_empty()

  // The lots cover just the times when nuts lay on the ground.
  claim every time: Moment { result.has_lot_out_at(time) == lies_out(visits, time) }

  // The lot that's lying out goes by the latest shake, and is swept if a sweep has followed that.
  claim if result.lying is some(lot) {
    lot.picked_up is none
      and (lot.swept is not none) == sweeps_every_shake(visits)
      and every visit in visits {
        if visit.step == :shake { visit.time <= lot.last_shake }
      }
  }

  // It takes in every shake whose nuts haven't been gathered.
  claim every shaken: Moment {
    if is_left(visits, shaken) { result.lying is some(lot) and lot.first_shake <= shaken }
  }

  var gathered = List<Lot>(), lying: Lot? = none
  spec var latest = 0  // the place of the latest shake
  for at, visit in visits {
    // The lot that's lying out counts as swept only if a sweep has followed every shake.
    invariant (lying is none or lying?.swept is not none) == is_all_swept(visits[..at])
    invariant if lying is some(lot) { lot.is_open(visits, latest, at) }
    invariant every lot in gathered { lot.was_out(visits) and lot.picked_up is not none }

    // The nuts from the latest shake have lain out right up to this visit.
    prove every time: Moment {
      if lying is not none and visits[latest].time <= time < visit.time { lies_out(visits, time) }
    } by {
      nuts_stay_out(visits, latest, at, time)
    }

    spec latest = if visit.step == :shake { at } else { latest }
    match visit.step {
      :shake => lying = Lot {
        first_shake: lying?.first_shake else visit.time,
        last_shake: visit.time,
      }
      :sweep => if lying is some(lot) and lot.swept is none {
        lying = Lot { ..lot, swept: visit.time }
      }
      :pickup => if lying is some(lot) and lot.swept is not none {
        gathered.push(Lot { ..lot, picked_up: visit.time })
        lying = none
      }
    }
  }

  progress: Progress = if visits.is_empty() {
    :untouched
  } else if lying is none and not gathered.is_empty() {
    :finished
  } else {
    :partly
  }

  history = History { visits, gathered, lying, progress }
  proof all_gathered_follows_order(visits)
  proof all_swept_follows_order(visits)

  prove every shaken: Moment {
    if is_left(visits, shaken) { lying is some(lot) and lot.first_shake <= shaken }
  } by {
    left_nuts_are_lying(history, visits, shaken)
  }

  prove every time: Moment {
    if lies_out(visits, time) { history.has_lot_out_at(time) }
  } by {
    a_lot_is_out(history, visits, time)
  }

  history
}

pub fn History.lots(self) -> List<Lot> {
  claim every time: Moment {
    (any lot in result { lot.is_out_at(time) }) == @has_lot_out_at(time)
  }

  if @lying is some(lot) { @gathered + [lot] } else { @gathered }
}

// How many metres of a row have come how far.
pub data Lengths { finished: Int, partly: Int, untouched: Int }

pub fn Lengths.of(metres: [History]) -> Lengths {
  claim result.finished + result.partly + result.untouched == metres.size
  claim result.finished == metres.count(metre => metre.progress == :finished)
  claim result.untouched == metres.count(metre => metre.progress == :untouched)

  var lengths = Lengths { finished: 0, partly: 0, untouched: 0 }
  for metre in metres {
    match metre.progress {
      :finished => lengths.finished += 1
      :partly => lengths.partly += 1
      :untouched => lengths.untouched += 1
    }
  }

  lengths
}
