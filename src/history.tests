import ./orchard { hours }

// The steps come an hour apart.
fn after(steps: [Step]) -> History {
  History.of(List.filled_by(steps.size, at => Visit { pass: at, step: steps[at], time: hours(at) }))
}

test "only a shake, a sweep and a pickup in that order finish the ground" {
  expect after([]).progress == :untouched
  expect after([:shake, :sweep, :pickup]).progress == :finished
  expect after([:sweep, :shake, :sweep, :sweep, :pickup, :pickup, :sweep]).progress == :finished
  expect after([:shake, :pickup]).progress == :partly
  expect after([:sweep, :pickup]).progress == :partly
  expect after([:shake, :pickup, :sweep]).progress == :partly
}

test "a second shake adds to the lot, which has to be swept again" {
  expect after([:shake, :sweep, :shake, :pickup]).lots()
    == [Lot { first_shake: hours(0), last_shake: hours(2) }]
}

test "a shake after a pickup starts a new lot" {
  history = after([:shake, :sweep, :sweep, :pickup, :shake])
  expect history.progress == :partly
  expect history.lots() == [
    Lot { first_shake: hours(0), last_shake: hours(0), swept: hours(1), picked_up: hours(3) },
    Lot { first_shake: hours(4), last_shake: hours(4) },
  ]
}
