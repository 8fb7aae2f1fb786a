import ./round { Round }

// Half a minute of evening 2, in which these walkers go straight across.
fn exposed(sent: [Int]) -> Exposure {
  var round = Round(2), exposure = Exposure()
  for id in sent { round.send(id, []) }
  for _ in 0..900 {
    round.tick()
    exposure.record(round.street, round.ticks)
  }

  exposure
}

test "with nobody crossing, there's only traffic" {
  exposure = exposed([])
  expect exposure.streaks.size > 100 and exposure.crossings.size == 0
  expect exposure.flashes().is_empty() and exposure.honks.is_empty()
}

test "a crossing is kept from curb to curb, with a flash on it" {
  exposure = exposed([0])
  path = exposure.crossings.get(0) else panic("it wasn't recorded")
  expect path[0].y < 3.2 and path[path.size - 1].y > 14.8
  expect exposure.flashes() is [flash] and path.has(flash.position)
}

test "flashes never crowd each other" {
  flashes = exposed([0, 1, 2, 3, 4, 5]).flashes()
  expect flashes.size >= 2
  for i, flash in flashes {
    expect flashes[..i].all(other => other.position.distance_to(flash.position) >= 3.0)
    expect flashes[..i].all(other => other.parting >= flash.parting)
  }
}

fn emphasis_of(end_y: F64, middle_y: F64, x: F64) -> F64? {
  points =
    [(10.0, end_y), (16.0, middle_y), (22.0, end_y)].map(((x_at, y)) => Vector { x: x_at, y })
  Streak { flow: :east, points }.curve_past(Vector { x: 16.0, y: 12.0 })?.emphasis(x, 11.0)
}

test "a streak is brightened where it bows round a flash, and hidden where it would cover one" {
  expect emphasis_of(12.0, 13.5, 16.0) == 12.0
  expect emphasis_of(13.5, 13.5, 16.0) == 1.0
  expect emphasis_of(12.0, 12.0, 16.0) == 0.0
  expect emphasis_of(12.0, each(12.0, 13.5), 30.0) == 1.0
}
