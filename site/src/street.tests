import random { Rng }
import ./helpers { bus_at, crossing_at, nobody_new, run_for, rush, scooter_at, street_with }
import ./mind { Temper }
import ./party { Refusal }
import ./rider { Flow, Rider }
import ./road { Side }
import ./steering { is_startled_by }

// Counts the honks in 100 crossings by one party, whose route is corrected this often.
fn honks_at(tempers: [Temper], ticks_between_corrections: Int = 9999) -> Int {
  var honks = 0
  for seed in 0..100 {
    var street = street_with(tempers, seed: seed)
    for guest in 1..tempers.size { street.join(guest, 0) }
    for tick in 0..900 {
      if street.walkers.all(walker => walker.award is not none) { break }
      if tick % ticks_between_corrections == 0 { street.send(0, []) }
      street.tick(rush)
      honks += street.honks.size
    }

    expect street.walkers.all(walker => walker.award is not none)
  }

  honks
}

test "riders do just the same for two routes, until the walkers visibly part ways" {
  var straight = street_with([:calm])
  var turning = copy straight
  bend = Vector { x: 10.0, y: 8.0 }
  straight.send(0, [bend])
  turning.send(0, [bend, Vector { x: 22.0, y: 15.0 }])
  while straight.walkers[0].position() == turning.walkers[0].position() {
    straight.tick(rush)
    turning.tick(rush)
    expect straight.traffic.riders == turning.traffic.riders
  }

  expect straight.walkers[0].position().y > 7.5
  run_for(edit straight, 4 * 30, rush)
  run_for(edit turning, 4 * 30, rush)
  expect straight.traffic.riders != turning.traffic.riders
}

test "a party that's sent at once gathers first, crosses abreast and scores once each" {
  var street = street_with([:freezer, :bolter, :calm])
  street.join(0, 2)
  street.join(2, 1)
  street.send(0, [])
  run_for(edit street, 7 * 30, nobody_new)
  expect street.walkers.map(walker => walker.position().x.round_to(1)) == [15.2, 16.8, 16.0]
  expect street.walkers.all(walker => walker.depth().is_near(street.walkers[2].depth(), 0.1))
  expect street.score() == 0

  run_for(edit street, 9 * 30, rush)
  score = street.score()
  expect street.walkers.all(walker => walker.award is not none)
  street.send(0, [Vector { x: 3.0, y: 3.0 }])
  run_for(edit street, 9 * 30, rush)
  expect street.score() == score and street.walkers.all(walker => walker.is_indoors())
}

test "a party needs a calm leader with hands to spare, on the same curb" {
  var street = street_with([:freezer, :bolter, :calm, :freezer, :elder, :calm])
  street.welcome(Walker(:calm, :south, 10.0))
  expect street.join(0, 1) fails Refusal.nobody_calm
  expect street.join(0, 6) fails Refusal.other_curb
  street.join(0, 2)
  expect street.join(2, 0) fails Refusal.already_together
  street.join(1, 0)
  expect street.join(3, 2) fails Refusal.too_many

  street.join(4, 1)
  street.join(3, 2)
  expect members_with(street.walkers, 0) == [0, 1, 2, 3, 4] and leader_of(street.walkers, 2) == 4
  expect street.join(5, 4) fails Refusal.too_many
  street.send(5, [])
  expect street.join(0, 5) fails Refusal.already_crossing
}

fn elders_paces(street: Street) -> List<Bool> {
  street.sightings().map(seen => seen.has_elders_pace)
}

test "riders see an elder's pace once a party has walked, and not when it's paired or sent" {
  var street = street_with([:freezer, :elder, :elder, :calm, :bolter, :elder])
  before = street.sightings()
  for (guest, host) in [(0, 1), (2, 1), (4, 3)] { street.join(guest, host) }
  for id in [1, 3] { street.send(id, []) }
  expect street.sightings() == before and not elders_paces(street).has(true)
  run_for(edit street, 4 * 30, rush)
  expect elders_paces(street) == [true, true, true, false, false, false]
}

test "nobody in green shows an elder's pace by starting, zigzagging or stopping to listen" {
  var street = street_with([:calm, :freezer])
  street.join(1, 0)
  street.send(0, List.filled_by(12, i => Side.north.point(12.0 - F64(i % 2) * 2.0, F64(i) + 0.2)))
  for tick in 1..900 {
    if tick % 200 == 0 { street.send(0, street.walkers[0].route_left()) }
    street.tick(nobody_new)
    expect not elders_paces(street).has(true)
  }
}

test "steady walkers draw far fewer honks than nervous or corrected ones" {
  set_time_limit(180s)
  expect honks_at([:calm]) <= 15
  expect honks_at([:calm, :freezer, :bolter]) <= 20
  expect honks_at([:freezer]) >= 60
  expect honks_at([:bolter]) >= 80
  expect honks_at([:calm], ticks_between_corrections: 120) >= 80
}

test "even a correction to the same route makes riders doubt a walker" {
  var street = street_with([each(Temper.calm, Temper.elder)])
  street.send(0, [])
  run_for(edit street, 6 * 30, rush)
  expect street.sightings()[0].doubt < 0.05
  street.send(0, [])
  run_for(edit street, 30, rush)
  expect street.sightings()[0].doubt > 0.5
}

test "a horn that's still sounding for one walker counts against the next one that it stops for" {
  var street = Street(1)
  street.traffic.admit(bus_at(5.0, 11.0, speed: 0.0), [])

  // One is just leaving the bus's path, one is about to enter it, and one is well past it.
  for (x, y) in [(9.3, 12.0), (9.3, 9.0), (20.0, 13.0)] { street.welcome(crossing_at(x, y)) }
  run_for(edit street, 12 * 30, nobody_new)
  expect street.walkers.map(walker => walker.points()) == [10, 10, 20]
}

// Two scooters whose horns are this far from dying away, each with one of a pair at its bumper.
fn pair_between_scooters(horns: (Int, Int)) -> Street {
  var street = Street(1)
  street.traffic.admit(Rider { ..scooter_at(5.0, 11.0), speed: 0.0, horn: horns.0 }, [])
  street.traffic.admit(Rider { ..scooter_at(9.0, 11.0, id: 1), speed: 0.0, horn: horns.1 }, [])
  for x in [6.4, 10.4] { street.welcome(crossing_at(x, 11.0)) }
  street.walkers[1].mind.follow(0, 4.0)
  street
}

test "of two horns at a party, one sounds afresh if neither starts, and then no more" {
  (horns, heard) = each(((9, 9), 1), ((9, 0), 1), ((0, 9), 1), ((0, 0), 2))
  var street = pair_between_scooters(horns)
  street.tick(nobody_new)
  expect street.honks.size == heard and street.walkers.all(walker => walker.was_honked_at)
  street.tick(nobody_new)
  expect street.traffic.conflicts.size == 2 and street.honks.is_empty()
}

test "a horn that goes on at someone who's already across doesn't sound afresh" {
  var street = Street(1)
  street.traffic.admit(Rider { ..scooter_at(5.0, 14.6), speed: 0.0, horn: 9 }, [])
  street.welcome(crossing_at(6.4, 15.0))
  street.tick(nobody_new)
  expect street.traffic.conflicts.size == 1 and street.honks.is_empty() and street.score() == 20
}

test "a correction doesn't win back the quiet bonus" {
  var street = Street(1)
  street.traffic.admit(scooter_at(5.0, 11.0), [])
  street.welcome(crossing_at(6.4, 11.0))
  run_for(edit street, 2 * 30, nobody_new)
  street.send(0, [])
  run_for(edit street, 6 * 30, nobody_new)
  expect street.score() == 10
}

test "dragging a follower in the road turns the whole party" {
  var street = street_with([:calm, :bolter])
  street.join(1, 0)
  street.send(0, [])
  run_for(edit street, 5 * 30, nobody_new)
  street.send(1, [Vector { x: 20.0, y: 13.0 }])
  run_for(edit street, 20 * 30, nobody_new)
  expect street.walkers.all(walker => walker.award is not none)
  expect street.walkers[0].position().x.is_near(20.0, 0.3)
  expect street.walkers[1].position().x.is_near(street.walkers[0].position().x + 0.8, 0.01)
}

test "a follower who's cut off by a bus stays steady, and gets across after the leader" {
  var street = Street(1)
  street.welcome(Walker(:calm, :north, 10.0))
  street.welcome(Walker(each(Temper.freezer, Temper.bolter), :north, 9.0))
  street.join(1, 0)
  street.send(0, [])
  while street.walkers[0].position().y < 9.5 { street.tick(nobody_new) }

  // The leader passes in front of its nose, and the follower meets its side.
  street.traffic.admit(bus_at(5.7, 11.0, speed: 0.0), [])
  var farthest_behind = 0.0
  for _ in 0..450 {
    street.tick(nobody_new)
    farthest_behind = max(farthest_behind, street.walkers[0].depth() - street.walkers[1].depth())
    expect street.walkers[1].mind.mood == :steady
  }

  expect farthest_behind > 2.0 and street.score() == 20
}

test "two scooters don't wait for ever, each for a walker whom the other is blocking" {
  var street = Street(1)
  street.traffic.admit(Rider { ..scooter_at(14.86, 8.43), flow: :west, speed: 0.0 }, [])
  street.traffic.admit(Rider { ..scooter_at(14.35, 9.56, id: 1), speed: 0.0 }, [])

  // Each scooter has one walker at its nose, and one at its side to stop it from paddling away.
  for (x, y) in [(13.68, 8.93), (15.0, 7.8)] { street.welcome(crossing_at(x, y)) }
  for (x, y) in [(15.6, 9.06), (14.5, 10.19)] { street.welcome(crossing_at(x, y, home: :south)) }
  run_for(edit street, 20 * 30, nobody_new)
  expect street.awards().size == 4 and street.traffic.riders.is_empty()
}

// Vehicles that have stopped at random places near the middle of the road.
fn strew_vehicles(edit street: Street, edit rng: Rng, bus_chance: F64) {
  for id in 0..2 + rng.below(40) {
    flow = Flow.all[id % 2]
    is_bus = id < 2 and rng.chance(bus_chance)
    line = if is_bus { 2.2 } else { 0.4 + 1.5 * rng.float().powi(2) }
    (x, y) = (12.0 + 8.0 * rng.float(), flow.line(line))
    rider = if is_bus { bus_at(x, y) } else { scooter_at(x, y) }
    street.traffic.admit(Rider { ..rider, id: 1000 + id, flow, speed: 0.0 }, street.sightings())
  }
}

// People from both curbs, wherever there's room among the vehicles. Some follow a neighbor.
fn strew_walkers(edit street: Street, edit rng: Rng, temper: Temper) {
  for i in 0..40 {
    (x, y) = (13.0 + 6.0 * rng.float(), 7.5 + 3.0 * rng.float())
    street.welcome(crossing_at(x, y, home: Side.all[i % 2], temper: temper))
  }

  for id, walker in copy street.walkers {
    neighbor = street.walkers[..id].find_where(other => {
      other.home == walker.home
        and other.mind.plan is :cross(_)
        and other.position().distance_to(walker.position()) < 2.0
    })

    if neighbor is some(leader) and rng.chance(0.4) {
      street.walkers[id].mind.follow(leader, if rng.chance(0.5) { 0.8 } else { -0.8 })
    }
  }
}

// Everyone is headed straight across, from within 3 meters of the middle of the street.
fn expect_jam_to_clear(seed: Int, temper: Temper = :calm, bus_chance: F64 = 0.3) {
  var street = Street(seed), rng = random.new(seed)
  strew_vehicles(edit street, edit rng, bus_chance)
  strew_walkers(edit street, edit rng, temper)
  for _ in 0..45 {
    if street.awards().size < street.walkers.size { run_for(edit street, 30, rush) }
    for walker in street.walkers { expect (walker.position().x - 16.0).abs() < 7.0 }
  }

  expect street.awards().size == street.walkers.size
}

test "any jam clears within overtime, and takes nobody far out of their way" {
  set_time_limit(120s)
  expect_jam_to_clear(each(0..150))
}

test "so does a jam of elders' parties, with buses that give way to them" {
  set_time_limit(120s)
  expect_jam_to_clear(each(0..100), temper: :elder, bus_chance: 0.9)
}

test "someone who makes way isn't herded down the street" { expect_jam_to_clear(592) }

// Rows of one to five, from both curbs, who are about to reach the vehicles that were strewn.
fn strew_parties(edit street: Street, edit rng: Rng) {
  for _ in 0..2 + rng.below(4) {
    (home, size) = (Side.all[rng.below(2)], 1 + rng.below(5))
    at = home.point(12.0 + 10.0 * rng.float(), 1.0 + 1.2 * rng.float())
    temper = if size > 3 or rng.chance(0.3) { Temper.elder } else { Temper.calm }
    leader = street.walkers.size
    for place in [0.0, 0.8, -0.8, 1.6, -1.6][..size] {
      var walker = crossing_at(at.x + place, at.y, home: home, temper: temper)
      if place != 0.0 { walker.mind.follow(leader, place) }
      street.welcome(walker)
    }
  }
}

// The parties set out first, so that the vehicles are strewn round them.
fn parties_in_a_jam(edit rng: Rng) -> Street {
  var street = Street(rng.below(1000))
  strew_parties(edit street, edit rng)
  run_for(edit street, 3 * 30, nobody_new)
  strew_vehicles(edit street, edit rng, 0.6)
  street
}

fn expect_parties_to_keep_their_lines(seed: Int) {
  var rng = random.new(seed)
  var street = parties_in_a_jam(edit rng)
  lines = street.walkers.map(walker => walker.position().x)
  for _ in 0..45 * 30 {
    if street.awards().size == street.walkers.size { break }
    street.tick(rush)
    for id, walker in street.walkers {
      expect (walker.position().x - lines[id]).abs() <= 3.0
      expect not walker.is_on_road() or walker.velocity().y * walker.home.forward >= 0.0
    }
  }

  expect street.awards().size == street.walkers.size
}

test "traffic never carries a party of any size down the street, or drives any of it back" {
  set_time_limit(180s)
  expect_parties_to_keep_their_lines(each(0..300))
}

test "nobody is herded along a queue that isn't waiting for anyone who's blocked" {
  expect_parties_to_keep_their_lines(each(1571, 5459))
}

test "someone who's holding up vehicles from both ways makes way for the one that frees the jam" {
  expect_parties_to_keep_their_lines(2668)
}

// A line from here to anywhere on the far curb, straight or bowed, with a few points or many.
fn any_line(walker: Walker, edit rng: Rng) -> List<Vector> {
  (from, to) = (walker.position(), walker.home.point(32.0 * rng.float(), 13.0))
  (bow, points) = (if rng.chance(0.5) { 24.0 * rng.float() - 12.0 } else { 0.0 }, 1 + rng.below(80))
  List.filled_by(points, i => {
    share = F64(i + 1) / F64(points)
    from + (to - from) * share + Vector { x: bow * share * (1.0 - share) }
  })
}

// Whether someone has no reason to wait: they aren't listening or ahead of their leader, and
// there's nothing in front of them.
fn is_free_to_walk(street: Street, id: Int) -> Bool {
  (walker, leader) = (street.walkers[id], street.walkers[leader_of(street.walkers, id)])
  ahead = walker.position() + Vector { y: 0.1 * walker.home.forward }
  walker.is_on_road()
    and leader.mind.mood == :steady
    and (walker.mind.plan is :cross(_) or leader.depth() > walker.depth() + 0.1)
    and street.traffic.is_clear_of(person_at(ahead))
}

// Even on the steepest slant, an elder gets across at 0.36 meters a second. Only a follower who's
// hurrying back to their leader's side has a reason to gain less.
fn is_crawling(walker: Walker) -> Bool {
  walker.velocity().y * walker.home.forward < 0.3 and walker.velocity().length() < 1.5
}

test "however a line is drawn, nobody crawls for half a second when the way across is clear" {
  set_time_limit(180s)
  var rng = random.new(each(0..300))
  var street = parties_in_a_jam(edit rng)
  for id, walker in copy street.walkers {
    if walker.mind.plan is :cross(_) { street.send(id, any_line(walker, edit rng)) }
  }

  var slow_ticks = List.filled(street.walkers.size, 0)
  for _ in 0..60 * 30 {
    if street.awards().size == street.walkers.size { break }
    street.tick(rush)
    for id, walker in street.walkers {
      is_slow = is_crawling(walker) and is_free_to_walk(street, id)
      slow_ticks[id] = if is_slow { slow_ticks[id] + 1 } else { 0 }
      expect slow_ticks[id] < 15
    }
  }

  expect street.awards().size == street.walkers.size
}

test "someone whose slant is blocked by a vehicle's nose walks past it at their usual pace" {
  (temper, pace) = each((Temper.calm, 1.05), (Temper.elder, 0.8))
  (slant, points) = (each(0.3, 1.0, 2.0), each(1, 15, 80))
  var street = Street(1)
  street.traffic.admit(bus_at(10.0, 11.2, speed: 0.0), [])
  street.welcome(crossing_at(14.125, 9.9, temper: temper))
  leg = Vector { x: -slant, y: 1.0 } * (5.4 / F64(points))
  street.send(0, List.filled_by(points, i => Vector { x: 14.125, y: 9.9 } + leg * F64(i + 1)))
  run_for(edit street, 2 * 30, nobody_new)
  before = street.walkers[0].depth()
  run_for(edit street, 30, nobody_new)
  expect (street.walkers[0].depth() - before).is_near(pace, 0.05)
}

test "someone who has stopped to listen stays put, even in front of a bus" {
  var street = Street(1)
  street.traffic.admit(bus_at(5.0, 11.0, speed: 0.0), [])
  street.welcome(crossing_at(9.3, 11.0))
  for _ in 0..90 {
    street.send(0, [])
    street.tick(nobody_new)
  }

  expect street.walkers[0].position() == Vector { x: 9.3, y: 11.0 }
}

// Whether the first walker would startle a rider who was bearing down on them.
fn is_startling(street: Street) -> Bool {
  seen = street.sightings()[0]
  is_startled_by(scooter_at(seen.position.x - 4.0, seen.position.y), seen)
}

// Whether a correction to the very same route makes the first walker startle riders, at some
// moment when they otherwise wouldn't have.
fn correction_surprises(street: Street) -> Bool {
  var corrected = copy street, left_alone = copy street
  corrected.send(0, street.walkers[0].route_left())
  for _ in 0..180 {
    corrected.tick(nobody_new)
    left_alone.tick(nobody_new)
    if is_startling(corrected) and not is_startling(left_alone) { return true }
  }

  false
}

test "a correction surprises riders in the first and the last meter of the road" {
  depth = each(0.4, 11.3)
  var street = street_with([:calm])
  street.send(0, [])
  while street.walkers[0].depth() < depth { street.tick(nobody_new) }
  expect correction_surprises(street)
}

test "a correction that's made during a panic isn't free" {
  var street = street_with([each(Temper.freezer, Temper.bolter)])
  street.send(0, [])
  while not street.walkers[0].mind.mood.is_panic { street.tick(nobody_new) }
  expect correction_surprises(street)
}

test "every correction surprises riders, whoever it's for and wherever they are in the road" {
  set_time_limit(120s)
  (temper, home, along) = (each(Temper.all), each(Side.all), each(0.0, 26.0))
  var street = Street(1)
  street.welcome(Walker(temper, home, 3.0))
  run_for(edit street, 4 * 30, nobody_new)
  street.send(0, [home.point(3.0 + along, 12.3)])

  // Beyond this, a walker is on the far curb before they can stop.
  while street.walkers[0].depth() < 11.9 {
    if street.walkers[0].is_on_road() { expect correction_surprises(street) }
    run_for(edit street, 3, nobody_new)
  }
}
