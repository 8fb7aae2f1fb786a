import ./helpers { nobody_new, run_for, rush, scooter_at, street_with }
import ./mind { Temper }
import ./party { Refusal }
import ./rider { Rider }
import ./road { Side }
import ./steering { is_startled_by }

// These two set up scenes for other files' tests, which can't reach inside a street.
pub fn add_rider(edit street: Street, rider: Rider) {
  street.traffic.admit(rider, street.sightings())
}

pub fn make_follow(edit street: Street, id: Int, leader: Int, place: F64) {
  street.walkers[id].mind.follow(leader, place)
}

// Counts the honks in 100 crossings by one party, whose route is corrected this often.
fn honks_at(tempers: [Temper], ticks_between_corrections: Int = 9999) -> Int {
  var honks = 0
  for seed in 0..100 {
    var street = street_with(tempers, seed: seed)
    for guest in 1..tempers.size { street.join(guest, 0) }
    for tick in 0..900 {
      if street.walkers.all(walker => walker.award is not none) { break }
      if tick % ticks_between_corrections == 0 { street.send(0, []) }
      street.tick(rush)
      honks += street.honks.size
    }

    expect street.walkers.all(walker => walker.award is not none)
  }

  honks
}

test "riders do just the same for two routes, until the walkers visibly part ways" {
  var straight = street_with([:calm])
  var turning = copy straight
  bend = Vector { x: 10.0, y: 8.0 }
  straight.send(0, [bend])
  turning.send(0, [bend, Vector { x: 22.0, y: 15.0 }])
  while straight.walkers[0].position() == turning.walkers[0].position() {
    straight.tick(rush)
    turning.tick(rush)
    expect straight.traffic.riders == turning.traffic.riders
  }

  expect straight.walkers[0].position().y > 7.5
  run_for(edit straight, 4 * 30, rush)
  run_for(edit turning, 4 * 30, rush)
  expect straight.traffic.riders != turning.traffic.riders
}

test "a party that's sent at once gathers first, crosses abreast and scores once each" {
  var street = street_with([:freezer, :bolter, :calm])
  street.join(0, 2)
  street.join(2, 1)
  street.send(0, [])
  run_for(edit street, 7 * 30, nobody_new)
  expect street.walkers.map(walker => walker.position().x.round_to(1)) == [15.2, 16.8, 16.0]
  expect street.walkers.all(walker => walker.depth().is_near(street.walkers[2].depth(), 0.1))
  expect street.score() == 0

  run_for(edit street, 9 * 30, rush)
  score = street.score()
  expect street.walkers.all(walker => walker.award is not none)
  street.send(0, [Vector { x: 3.0, y: 3.0 }])
  run_for(edit street, 9 * 30, rush)
  expect street.score() == score and street.walkers.all(walker => walker.is_indoors())
}

test "a party needs a calm leader with hands to spare, on the same curb" {
  var street = street_with([:freezer, :bolter, :calm, :freezer, :elder, :calm])
  street.welcome(Walker(:calm, :south, 10.0))
  expect street.join(0, 1) fails Refusal.nobody_calm
  expect street.join(0, 6) fails Refusal.other_curb
  street.join(0, 2)
  expect street.join(2, 0) fails Refusal.already_together
  street.join(1, 0)
  expect street.join(3, 2) fails Refusal.too_many

  street.join(4, 1)
  street.join(3, 2)
  expect members_with(street.walkers, 0) == [0, 1, 2, 3, 4] and leader_of(street.walkers, 2) == 4
  expect street.join(5, 4) fails Refusal.too_many
  street.send(5, [])
  expect street.join(0, 5) fails Refusal.already_crossing
}

fn elders_paces(street: Street) -> List<Bool> {
  street.sightings().map(seen => seen.has_elders_pace)
}

test "riders see an elder's pace once a party has walked, and not when it's paired or sent" {
  var street = street_with([:freezer, :elder, :elder, :calm, :bolter, :elder])
  before = street.sightings()
  for (guest, host) in [(0, 1), (2, 1), (4, 3)] { street.join(guest, host) }
  for id in [1, 3] { street.send(id, []) }
  expect street.sightings() == before and not elders_paces(street).has(true)
  run_for(edit street, 4 * 30, rush)
  expect elders_paces(street) == [true, true, true, false, false, false]
}

test "nobody in green shows an elder's pace by starting, zigzagging or stopping to listen" {
  var street = street_with([:calm, :freezer])
  street.join(1, 0)
  street.send(0, List.filled_by(12, i => Side.north.point(12.0 - F64(i % 2) * 2.0, F64(i) + 0.2)))
  for tick in 1..900 {
    if tick % 200 == 0 { street.send(0, street.walkers[0].route_left()) }
    street.tick(nobody_new)
    expect not elders_paces(street).has(true)
  }
}

test "steady walkers draw far fewer honks than nervous or corrected ones" {
  set_time_limit(180s)
  expect honks_at([:calm]) <= 15
  expect honks_at([:calm, :freezer, :bolter]) <= 20
  expect honks_at([:freezer]) >= 60
  expect honks_at([:bolter]) >= 80
  expect honks_at([:calm], ticks_between_corrections: 120) >= 80
}

test "even a correction to the same route makes riders doubt a walker" {
  var street = street_with([each(Temper.calm, Temper.elder)])
  street.send(0, [])
  run_for(edit street, 6 * 30, rush)
  expect street.sightings()[0].doubt < 0.05
  street.send(0, [])
  run_for(edit street, 30, rush)
  expect street.sightings()[0].doubt > 0.5
}

test "dragging a follower in the road turns the whole party" {
  var street = street_with([:calm, :bolter])
  street.join(1, 0)
  street.send(0, [])
  run_for(edit street, 5 * 30, nobody_new)
  street.send(1, [Vector { x: 20.0, y: 13.0 }])
  run_for(edit street, 20 * 30, nobody_new)
  expect street.walkers.all(walker => walker.award is not none)
  expect street.walkers[0].position().x.is_near(20.0, 0.3)
  expect street.walkers[1].position().x.is_near(street.walkers[0].position().x + 0.8, 0.01)
}

// Whether the first walker would startle a rider who was bearing down on them.
fn is_startling(street: Street) -> Bool {
  seen = street.sightings()[0]
  is_startled_by(scooter_at(seen.position.x - 4.0, seen.position.y), seen)
}

// Whether a correction to the very same route makes the first walker startle riders, at some
// moment when they otherwise wouldn't have.
fn correction_surprises(street: Street) -> Bool {
  var corrected = copy street, left_alone = copy street
  corrected.send(0, street.walkers[0].route_left())
  for _ in 0..180 {
    corrected.tick(nobody_new)
    left_alone.tick(nobody_new)
    if is_startling(corrected) and not is_startling(left_alone) { return true }
  }

  false
}

test "a correction surprises riders in the first and the last meter of the road" {
  depth = each(0.4, 11.3)
  var street = street_with([:calm])
  street.send(0, [])
  while street.walkers[0].depth() < depth { street.tick(nobody_new) }
  expect correction_surprises(street)
}

test "a correction that's made during a panic isn't free" {
  var street = street_with([each(Temper.freezer, Temper.bolter)])
  street.send(0, [])
  while not street.walkers[0].mind.mood.is_panic { street.tick(nobody_new) }
  expect correction_surprises(street)
}

test "every correction surprises riders, whoever it's for and wherever they are in the road" {
  set_time_limit(120s)
  (temper, home, along) = (each(Temper.all), each(Side.all), each(0.0, 26.0))
  var street = Street(1)
  street.welcome(Walker(temper, home, 3.0))
  run_for(edit street, 4 * 30, nobody_new)
  street.send(0, [home.point(3.0 + along, 12.3)])

  // Beyond this, a walker is on the far curb before they can stop.
  while street.walkers[0].depth() < 11.9 {
    if street.walkers[0].is_on_road() { expect correction_surprises(street) }
    run_for(edit street, 3, nobody_new)
  }
}
