// The traffic gets in people's way, and they still have to get across: first in scenes that are set
// up by hand, then in real rounds, and then in random jams.
import random { Rng }
import ./drag { Drag }
import ./helpers { bus_at, crossing_at, nobody_new, run_for, run_to, rush, scooter_at }
import ./mind { Temper }
import ./rider { Flow }
import ./road { Side }
import ./round { Round }
import ./street { Street, add_rider, make_follow }

test "a follower who's cut off by a bus stays steady, and gets across after the leader" {
  var street = Street(1)
  street.welcome(Walker(:calm, :north, 10.0))
  street.welcome(Walker(each(Temper.freezer, Temper.bolter), :north, 9.0))
  street.join(1, 0)
  street.send(0, [])
  while street.walkers[0].position().y < 9.5 { street.tick(nobody_new) }

  // The leader passes in front of its nose, and the follower meets its side.
  add_rider(edit street, bus_at(5.7, 11.0, speed: 0.0))
  var farthest_behind = 0.0
  for _ in 0..450 {
    street.tick(nobody_new)
    farthest_behind = max(farthest_behind, street.walkers[0].depth() - street.walkers[1].depth())
    expect street.walkers[1].mind.mood == :steady
  }

  expect farthest_behind > 2.0 and street.score() == 20
}

test "two scooters don't wait for ever, each for a walker whom the other is blocking" {
  var street = Street(1)
  add_rider(edit street, Rider { ..scooter_at(14.86, 8.43), flow: :west, speed: 0.0 })
  add_rider(edit street, Rider { ..scooter_at(14.35, 9.56, id: 1), speed: 0.0 })

  // Each scooter has one walker at its nose, and one at its side to stop it from paddling away.
  for (x, y) in [(13.68, 8.93), (15.0, 7.8)] { street.welcome(crossing_at(x, y)) }
  for (x, y) in [(15.6, 9.06), (14.5, 10.19)] { street.welcome(crossing_at(x, y, home: :south)) }
  run_for(edit street, 20 * 30, nobody_new)
  expect street.awards().size == 4 and street.traffic.riders.is_empty()
}

test "someone whose slant is blocked by a vehicle's nose walks past it at their usual pace" {
  (temper, pace) = each((Temper.calm, 1.05), (Temper.elder, 0.8))
  (slant, points) = (each(0.3, 1.0, 2.0), each(1, 15, 80))
  var street = Street(1)
  add_rider(edit street, bus_at(10.0, 11.2, speed: 0.0))
  street.welcome(crossing_at(14.125, 9.9, temper: temper))
  leg = Vector { x: -slant, y: 1.0 } * (5.4 / F64(points))
  street.send(0, List.filled_by(points, i => Vector { x: 14.125, y: 9.9 } + leg * F64(i + 1)))
  run_for(edit street, 2 * 30, nobody_new)
  before = street.walkers[0].depth()
  run_for(edit street, 30, nobody_new)
  expect (street.walkers[0].depth() - before).is_near(pace, 0.05)
}

test "someone who has stopped to listen stays put, even in front of a bus" {
  var street = Street(1)
  add_rider(edit street, bus_at(5.0, 11.0, speed: 0.0))
  street.welcome(crossing_at(9.3, 11.0))
  for _ in 0..90 {
    street.send(0, [])
    street.tick(nobody_new)
  }

  expect street.walkers[0].position() == Vector { x: 9.3, y: 11.0 }
}

fn are_across(round: Round, ids: [Int]) -> Bool {
  ids.all(id => round.street.walkers[id].award is not none)
}

test "an elder's party that meets a crawling scooter crosses within a few steps of its line" {
  set_time_limit(120s)
  var round = Round.on(:wednesday)
  run_to(edit round, 86 * 30)
  for guest in [32, 34, 36, 38] { round.join(guest, 40) }
  sent = each(86..=90)
  run_to(edit round, sent * 30)
  round.send(40, [])
  while round.ticks < 120 * 30 {
    round.tick()
    expect (round.street.walkers[40].position().x - 17.9).abs() <= 3.0
  }

  expect are_across(round, [32, 34, 36, 38, 40])
  if sent == 90 { expect round.street.score() == 100 }
}

test "an elder's party that's caught in a jam that others have made still gets across" {
  var round = Round.on(:tuesday)
  run_to(edit round, 240)
  for guest in [6, 1, 5] { round.join(guest, 3) }
  run_to(edit round, 310)
  round.send(3, [Vector { x: 5.5, y: 2.0 }])
  for (id, tick) in [(0, 330), (2, 340), (7, 450)] {
    run_to(edit round, tick)
    round.send(id, [])
  }

  run_to(edit round, 50 * 30)
  expect are_across(round, [0, 1, 2, 3, 5, 6, 7])
}

// Draws a straight line from where a walker stands, in this many even moves of the pointer.
fn draw(edit round: Round, id: Int, to: Vector, moves: Int) {
  from = round.street.walkers[id].position()
  var drag = Drag.begin(round, from) else panic("there's someone to drag")
  for move in 1..=moves { drag.move_to(from + (to - from) * (F64(move) / F64(moves))) }
  round.send(id, drag.stroke())
}

test "a pair on a slant walks past a stopped bus's nose, however the line was drawn" {
  var round = Round.on(:friday)
  run_to(edit round, 14 * 30)
  round.join(10, 8)
  draw(edit round, 8, Vector { x: 26.5, y: 2.0 }, each(1, 15, 40, 80))
  run_to(edit round, 39 * 30)
  expect are_across(round, [8, 10])
}

test "people on slants who have waited at a bus's side get past its nose, and arrive" {
  set_time_limit(120s)
  moves = each(1, 15, 40, 80)
  var round = Round.on(:thursday)
  run_to(edit round, 3285)
  round.join(44, 50)
  draw(edit round, 50, Vector { x: 26.5, y: 2.0 }, moves)
  run_to(edit round, 3435)
  draw(edit round, 48, Vector { x: 5.5, y: 2.0 }, moves)
  run_to(edit round, 3480)
  round.join(47, 53)
  draw(edit round, 53, Vector { x: 17.9, y: 16.0 }, moves)
  run_to(edit round, 155 * 30)
  expect are_across(round, [44, 47, 48, 50, 53])
}

// Vehicles that have stopped at random places near the middle of the road.
fn strew_vehicles(edit street: Street, edit rng: Rng, bus_chance: F64) {
  for id in 0..2 + rng.below(40) {
    flow = Flow.all[id % 2]
    is_bus = id < 2 and rng.chance(bus_chance)
    line = if is_bus { 2.2 } else { 0.4 + 1.5 * rng.float().powi(2) }
    (x, y) = (12.0 + 8.0 * rng.float(), flow.line(line))
    rider = if is_bus { bus_at(x, y) } else { scooter_at(x, y) }
    add_rider(edit street, Rider { ..rider, id: 1000 + id, flow, speed: 0.0 })
  }
}

// People from both curbs, wherever there's room among the vehicles. Some follow a neighbor.
fn strew_walkers(edit street: Street, edit rng: Rng, temper: Temper) {
  for i in 0..40 {
    (x, y) = (13.0 + 6.0 * rng.float(), 7.5 + 3.0 * rng.float())
    street.welcome(crossing_at(x, y, home: Side.all[i % 2], temper: temper))
  }

  for id, walker in copy street.walkers {
    neighbor = street.walkers[..id].find_where(other => {
      other.home == walker.home
        and other.mind.plan is :cross(_)
        and other.position().distance_to(walker.position()) < 2.0
    })

    if neighbor is some(leader) and rng.chance(0.4) {
      make_follow(edit street, id, leader, if rng.chance(0.5) { 0.8 } else { -0.8 })
    }
  }
}

// Everyone is headed straight across, from within 3 meters of the middle of the street.
fn expect_jam_to_clear(seed: Int, temper: Temper = :calm, bus_chance: F64 = 0.3) {
  var street = Street(seed), rng = random.new(seed)
  strew_vehicles(edit street, edit rng, bus_chance)
  strew_walkers(edit street, edit rng, temper)
  for _ in 0..45 {
    if street.awards().size < street.walkers.size { run_for(edit street, 30, rush) }
    for walker in street.walkers { expect (walker.position().x - 16.0).abs() < 7.0 }
  }

  expect street.awards().size == street.walkers.size
}

test "any jam clears within overtime, and takes nobody far out of their way" {
  set_time_limit(120s)
  expect_jam_to_clear(each(0..150))
}

test "a jam of elders' parties, with buses that give way to them, clears within overtime" {
  set_time_limit(120s)
  expect_jam_to_clear(each(0..100), temper: :elder, bus_chance: 0.9)
}

test "someone who makes way isn't herded down the street" { expect_jam_to_clear(592) }

// Rows of one to five, from both curbs, who are about to reach the vehicles that were strewn.
fn strew_parties(edit street: Street, edit rng: Rng) {
  for _ in 0..2 + rng.below(4) {
    (home, size) = (Side.all[rng.below(2)], 1 + rng.below(5))
    at = home.point(12.0 + 10.0 * rng.float(), 1.0 + 1.2 * rng.float())
    temper = if size > 3 or rng.chance(0.3) { Temper.elder } else { Temper.calm }
    leader = street.walkers.size
    for place in [0.0, 0.8, -0.8, 1.6, -1.6][..size] {
      var walker = crossing_at(at.x + place, at.y, home: home, temper: temper)
      if place != 0.0 { walker.mind.follow(leader, place) }
      street.welcome(walker)
    }
  }
}

// The parties set out first, so that the vehicles are strewn round them.
fn parties_in_a_jam(edit rng: Rng) -> Street {
  var street = Street(rng.below(1000))
  strew_parties(edit street, edit rng)
  run_for(edit street, 3 * 30, nobody_new)
  strew_vehicles(edit street, edit rng, 0.6)
  street
}

fn expect_parties_to_keep_their_lines(seed: Int) {
  var rng = random.new(seed)
  var street = parties_in_a_jam(edit rng)
  lines = street.walkers.map(walker => walker.position().x)
  for _ in 0..45 * 30 {
    if street.awards().size == street.walkers.size { break }
    street.tick(rush)
    for id, walker in street.walkers {
      expect (walker.position().x - lines[id]).abs() <= 3.0
      expect not walker.is_on_road() or walker.velocity().y * walker.home.forward >= 0.0
    }
  }

  expect street.awards().size == street.walkers.size
}

test "traffic never carries a party of any size down the street, or drives any of it back" {
  set_time_limit(180s)
  expect_parties_to_keep_their_lines(each(0..300))
}

test "nobody is herded along a queue that isn't waiting for anyone who's blocked" {
  expect_parties_to_keep_their_lines(each(1571, 5459))
}

test "someone who's holding up vehicles from both ways makes way for the one that frees the jam" {
  expect_parties_to_keep_their_lines(2668)
}

// A line from here to anywhere on the far curb, straight or bowed, with a few points or many.
fn any_line(walker: Walker, edit rng: Rng) -> List<Vector> {
  (from, to) = (walker.position(), walker.home.point(32.0 * rng.float(), 13.0))
  (bow, points) = (if rng.chance(0.5) { 24.0 * rng.float() - 12.0 } else { 0.0 }, 1 + rng.below(80))
  List.filled_by(points, i => {
    share = F64(i + 1) / F64(points)
    from + (to - from) * share + Vector { x: bow * share * (1.0 - share) }
  })
}

// Whether someone has no reason to wait: they aren't listening or ahead of their leader, and
// there's nothing in front of them.
fn is_free_to_walk(street: Street, id: Int) -> Bool {
  (walker, leader) = (street.walkers[id], street.walkers[leader_of(street.walkers, id)])
  ahead = walker.position() + Vector { y: 0.1 * walker.home.forward }
  walker.is_on_road()
    and leader.mind.mood == :steady
    and (walker.mind.plan is :cross(_) or leader.depth() > walker.depth() + 0.1)
    and street.traffic.is_clear_of(person_at(ahead))
}

// Even on the steepest slant, an elder gets across at 0.36 meters a second. Only a follower who's
// hurrying back to their leader's side has a reason to gain less.
fn is_crawling(walker: Walker) -> Bool {
  walker.velocity().y * walker.home.forward < 0.3 and walker.velocity().length() < 1.5
}

test "however a line is drawn, nobody crawls for half a second when the way across is clear" {
  set_time_limit(180s)
  var rng = random.new(each(0..300))
  var street = parties_in_a_jam(edit rng)
  for id, walker in copy street.walkers {
    if walker.mind.plan is :cross(_) { street.send(id, any_line(walker, edit rng)) }
  }

  var slow_ticks = List.filled(street.walkers.size, 0)
  for _ in 0..60 * 30 {
    if street.awards().size == street.walkers.size { break }
    street.tick(rush)
    for id, walker in street.walkers {
      is_slow = is_crawling(walker) and is_free_to_walk(street, id)
      slow_ticks[id] = if is_slow { slow_ticks[id] + 1 } else { 0 }
      expect slow_ticks[id] < 15
    }
  }

  expect street.awards().size == street.walkers.size
}
