import ./helpers { bus_at, crossing_at, nobody_new, run_for, scooter_at, street_with }
import ./rider { Rider }
import ./street { Street, add_rider, make_follow }
import ./vector { Vector }

test "a honk counts against a whole party, but not before one of them is past the curb" {
  var street = street_with([:calm, :freezer, :calm])
  street.join(1, 0)
  var walkers = copy street.walkers
  rattle(edit walkers, 1)
  walkers[0].mind.cross([])
  walkers[0].step_to(Vector { x: 10.0, y: 3.0 })
  rattle(edit walkers, 1)
  expect not walkers.any(walker => walker.was_honked_at)
  walkers[0].step_to(Vector { x: 10.0, y: 3.01 })
  rattle(edit walkers, 1)
  expect walkers.map(walker => walker.was_honked_at) == [true, true, false]
}

test "a horn that's still sounding for one walker counts against the next one that it stops for" {
  var street = Street(1)
  add_rider(edit street, bus_at(5.0, 11.0, speed: 0.0))

  // One is just leaving the bus's path, one is about to enter it, and one is well past it.
  for (x, y) in [(9.3, 12.0), (9.3, 9.0), (20.0, 13.0)] { street.welcome(crossing_at(x, y)) }
  run_for(edit street, 12 * 30, nobody_new)
  expect street.walkers.map(walker => walker.points()) == [10, 10, 20]
}

// Two scooters whose horns are this far from dying away, each with one of a pair at its bumper.
fn pair_between_scooters(horns: (Int, Int)) -> Street {
  var street = Street(1)
  add_rider(edit street, Rider { ..scooter_at(5.0, 11.0), speed: 0.0, horn: horns.0 })
  add_rider(edit street, Rider { ..scooter_at(9.0, 11.0, id: 1), speed: 0.0, horn: horns.1 })
  for x in [6.4, 10.4] { street.welcome(crossing_at(x, 11.0)) }
  make_follow(edit street, 1, 0, 4.0)
  street
}

test "of two horns at a party, one sounds afresh if neither starts, and then no more" {
  (horns, heard) = each(((9, 9), 1), ((9, 0), 1), ((0, 9), 1), ((0, 0), 2))
  var street = pair_between_scooters(horns)
  street.tick(nobody_new)
  expect street.honks.size == heard and street.walkers.all(walker => walker.was_honked_at)
  street.tick(nobody_new)
  expect street.traffic.conflicts.size == 2 and street.honks.is_empty()
}

test "a horn that goes on at someone who's already across doesn't sound afresh" {
  var street = Street(1)
  add_rider(edit street, Rider { ..scooter_at(5.0, 14.6), speed: 0.0, horn: 9 })
  street.welcome(crossing_at(6.4, 15.0))
  street.tick(nobody_new)
  expect street.traffic.conflicts.size == 1 and street.honks.is_empty() and street.score() == 20
}

test "a correction doesn't win back the quiet bonus" {
  var street = Street(1)
  add_rider(edit street, scooter_at(5.0, 11.0))
  street.welcome(crossing_at(6.4, 11.0))
  run_for(edit street, 2 * 30, nobody_new)
  street.send(0, [])
  run_for(edit street, 6 * 30, nobody_new)
  expect street.score() == 10
}
