import ./orchard { Drive, block, hours }

fn journey_of(drive: Drive) -> Journey {
  Journey.of(
    MachineLog { machine: Machine { name: "A", step: :shake }, fixes: drive.fixes },
    block(3),
  )
}

// Each pass as its row's name, and the ranges of metres that it worked.
fn work_of(drive: Drive) -> List<Text> {
  journey_of(drive).passes.map(pass => {
    var text = "{pass.row + 1}:", at = 0
    for chunk in pass.worked.chunks_by(time => time is none) {
      if chunk[0] is not none { text.add(" {at}-{at + chunk.size}") }
      at += chunk.size
    }

    text
  })
}

test "work reaches both ends of a row, even between sparse fixes" {
  drive = Drive.from(0.0, -6.0, every: each(1s, 7s, 25s)).work_to(0.0, 106.0)
  expect work_of(drive.work_to(14.0, 106.0).work_to(14.0, -6.0)) == ["1: 0-100", "3: 0-100"]
}

test "a move is work only if the machinery is on at both of its ends" {
  drive = Drive.from(0.0, -6.0).work_to(0.0, 40.0).coast_to(0.0, 60.0).work_to(0.0, 106.0)
  expect work_of(drive) == ["1: 0-40 62-100"]
  expect work_of(drive.coast_to(7.0, 106.0).coast_to(7.0, -6.0)) == ["1: 0-40 62-100", "2:"]
}

test "no stray fix turns travel with the machinery off into work" {
  drive = Drive.from(0.0, -6.0).work_to(0.0, 40.0).coast_to(0.0, 60.0).work_to(0.0, 106.0)
  (east, north) = each((0.0, 20.0), (0.0, -20.0), (30.0, 0.0))
  [pass] = journey_of(drive.with_stray(each(0..drive.fixes.size), east, north)).passes
    else panic("one pass")
  expect pass.worked[40..62].all(time => time is none)
  expect pass.metres_worked() >= 76  // A stray at the switch costs the move beside it.
}

test "a stray fix still says that the machinery was off" {
  drive = Drive.from(0.0, -6.0).work_to(0.0, 40.0).coast_to(0.0, 42.0).work_to(0.0, 106.0)
  expect work_of(drive.with_stray(24, 50.0, 0.0)) == ["1: 0-40 44-100"]
}

test "neither a gap in the log nor a leap is work" {
  start = Drive.from(0.0, -6.0).work_to(0.0, 24.0)
  expect work_of(start.reappear(61s, 0.0, 74.0).work_to(0.0, 106.0)) == ["1: 0-24", "1: 74-100"]
  expect work_of(start.reappear(1s, 0.0, 74.0).work_to(0.0, 106.0)) == ["1: 0-24 74-100"]
}

test "each metre has the time that the machine passed it" {
  drive = Drive.from(0.0, 110.0, every: 10s).work_to(0.0, 50.0).stand(2h).work_to(0.0, -10.0)
  [pass] = journey_of(drive).passes else panic("one pass")
  expect [99, 50, 49].map(metre => pass.worked[metre].map(time => (time - hours(0)).seconds()))
    == [10, 59, 7260]
  expect not pass.is_forward
}

test "strays, gaps and work outside the rows are counted" {
  drive = Drive.from(0.0, -6.0).work_to(0.0, 106.0).with_stray(9, 50.0, 0.0)
  journey = journey_of(drive.reappear(1h, 500.0, 0.0).work_to(500.0, 120.0).coast_to(500.0, 200.0))
  expect (journey.passes.size, journey.strays, journey.gaps) == (1, 1, 1)
  expect 120s <= journey.time_astray <= 132s  // and at most the 12 m of headland
}
