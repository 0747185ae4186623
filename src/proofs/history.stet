// History.of goes by the visits' places in the list. These lemmas carry that over to their times.
part of history

// The shake at `shake` was followed by a sweep, and that by the pickup at `pickup`.
spec fn ends_with_pickup(visits: [Visit], shake: Int, pickup: Int) -> Bool {
  0 <= pickup < visits.size
    and visits[pickup].step == :pickup
    and any sweep in 0..pickup { sweep > shake and visits[sweep].step == :sweep }
}

// What's known of the lot that's lying out after `count` visits, whose last shake is at `latest`.
spec fn Lot.is_open(self, visits: [Visit], latest: Int, count: Int) -> Bool {
  0 <= latest < count <= visits.size
    and visits[latest].step == :shake
    and @first_shake <= visits[latest].time
    and @last_shake == visits[latest].time
    and @picked_up is none
    and (@swept is none) == (every sweep in latest..count { visits[sweep].step != :sweep })
    and (every shake in latest + 1..count { visits[shake].step != :shake })
    and (every pickup in 0..count { not ends_with_pickup(visits, latest, pickup) })
    and every time: Moment {
      if @first_shake <= time < visits[latest].time { lies_out(visits, time) }
    }
}

// Nuts lay out for the whole of the lot's time.
spec fn Lot.was_out(self, visits: [Visit]) -> Bool {
  every time: Moment {
    if @is_out_at(time) { lies_out(visits, time) }
  }
}

// The lot lasts from the shake at `shake`, or before, until those nuts were picked up.
spec fn Lot.takes_in(self, visits: [Visit], shake: Int) -> Bool {
  0 <= shake < visits.size
    and @first_shake <= visits[shake].time
    and if @picked_up is some(end) {
      any pickup in 0..visits.size {
        ends_with_pickup(visits, shake, pickup) and visits[pickup].time == end
      }
    } else {
      true
    }
}

proof fn all_gathered_follows_order(visits: [Visit]) {
  require is_in_order(visits)
  claim is_all_gathered(visits) == gathers_every_shake(visits)
}

proof fn all_swept_follows_order(visits: [Visit]) {
  require is_in_order(visits)
  claim is_all_swept(visits) == sweeps_every_shake(visits)
}

// Nuts that none of the first `count` visits picked up lie out until the next visit, if there is
// one.
proof fn nuts_stay_out(visits: [Visit], shake: Int, count: Int, time: Moment) {
  require is_in_order(visits), 0 <= shake < count <= visits.size, visits[shake].step == :shake
  require every pickup in 0..count { not ends_with_pickup(visits, shake, pickup) }
  claim if visits[shake].time <= time and (count == visits.size or time < visits[count].time) {
    lies_out(visits, time)
  }
}

spec fn History.takes_in_all(self, visits: [Visit]) -> Bool {
  every shake in 0..visits.size {
    if visits[shake].step == :shake {
      (any lot in @gathered { lot.takes_in(visits, shake) })
        or (@lying is some(lot) and lot.takes_in(visits, shake))
    }
  }
}

proof fn a_lot_is_out(history: History, visits: [Visit], time: Moment) {
  require is_in_order(visits), history.takes_in_all(visits)
  claim if lies_out(visits, time) { history.has_lot_out_at(time) }
}

proof fn left_nuts_are_lying(history: History, visits: [Visit], shaken: Moment) {
  require is_in_order(visits), history.takes_in_all(visits)
  require every lot in history.gathered { lot.picked_up is not none }
  claim if is_left(visits, shaken) { history.lying is some(lot) and lot.first_shake <= shaken }

  prove every shake in 0..visits.size {
    every pickup in 0..visits.size {
      if ends_with_pickup(visits, shake, pickup) {
        gathers(visits, visits[shake].time, visits[pickup].time)
      }
    }
  }
}
