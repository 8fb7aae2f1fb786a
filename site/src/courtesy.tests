import random { Rng }
import ./autoplay { obvious_stroke, play }
import ./helpers {
  bus_at, crossing_at, nobody_new, only_a_bus, run_for, run_to, scooter_at, seen_at,
}
import ./mind { Temper }
import ./party { leader_of }
import ./rider { Flow }
import ./road { Side }
import ./round { Round }
import ./steering { choose_line, choose_pace }
import ./street { Street }
import ./vector { Vector }
import ./walker { Walker }

// What a round's buses did, by its ticks. `slowed` has the first tick of each slow spell.
type Watch {
  round: Round = Round.on(:tuesday),
  slowed: List<Int> = [],
  honks: List<Int> = [],
  warnings_ended: List<Int> = [],
}

fn Watch.is_bus_slow(self) -> Bool {
  @round.street.traffic.riders.any(rider => rider.vehicle == :bus and rider.speed < 4.0)
}

fn Watch.run_to(edit self, last_tick: Int) {
  while @round.ticks < last_tick {
    (was_slow, warned) = (@is_bus_slow(), Flow.all.filter(flow => @round.warns_of_bus(flow)))
    @round.tick()
    tick = @round.ticks
    if @is_bus_slow() and not was_slow { @slowed.push(tick) }
    if @round.street.honks.any(honk => honk.rider.vehicle == :bus) { @honks.push(tick) }
    if warned.any(flow => not @round.warns_of_bus(flow)) { @warnings_ended.push(tick) }
  }
}

fn Watch.points(self, id: Int) -> Int { @round.street.walkers[id].points() }

// Tuesday just before its second bus, after one walker was sent straight across.
fn after_sending(id: Int, tick: Int) -> Watch {
  var watch = Watch {}
  watch.run_to(tick)
  watch.round.send(id, [])
  watch.run_to(51 * 30)
  watch
}

test "the westbound bus slows early for an elder, never honks, and goes on" {
  watch = after_sending(7, 29 * 30)
  expect watch.slowed.first() is some(tick) and tick < 1004 - 30
  expect watch.honks.is_empty() and watch.points(7) >= 10
  expect watch.warnings_ended is [tick] and tick < 45 * 30
}

test "the eastbound bus lets an elder's whole party pass" {
  var watch = Watch {}
  watch.run_to(20 * 30)
  for guest in [1, 6, 10] { watch.round.join(guest, 8) }
  watch.run_to(53 * 30)
  watch.round.send(8, [])
  while watch.round.warns_of_bus(:east) {
    watch.run_to(watch.round.ticks + 30)
    bus = watch.round.street.traffic.bus_to_watch(:east) else continue
    party = [1, 6, 8, 10].map(id => watch.round.street.walkers[id].position())
    expect party.all(at => at.x > bus.body().right or at.y < bus.body().top)
  }

  watch.run_to(75 * 30)
  expect watch.honks.is_empty() and [1, 6, 8, 10].all(id => watch.points(id) >= 20)
}

test "the bus gives way in the far lane to an elder on a slant, who still reaches their stall" {
  var watch = Watch {}
  watch.run_to(24 * 30)
  watch.round.send(3, obvious_stroke(watch.round.street.walkers, 3))
  watch.run_to(50 * 30)
  expect watch.slowed.first() is some(tick) and tick < 1048 - 30
  expect watch.honks.is_empty() and watch.round.street.walkers[3].award?.ran_errand == true
}

// Tuesday, as walker 8's party and walker 7 cross toward each other. All of them have to cross the
// westbound bus's lane in front of it.
fn expect_both_let_pass(guests: [Int], paired: Int, first_sent: Int, second_sent: Int) {
  var round = Round.on(:tuesday)
  run_to(edit round, paired)
  for guest in guests { round.join(guest, 8) }
  for (id, tick) in [(8, first_sent), (7, second_sent)] {
    run_to(edit round, tick)
    round.send(id, [])
  }

  while round.street.traffic.bus_to_watch(:west) is some(bus) {
    for id in guests + [7, 8] {
      walker = round.street.walkers[id]
      has_passed = walker.depth() > walker.home.depth_of(bus.position)
      expect has_passed or walker.position().x + 0.32 < bus.body().left
    }

    round.tick()
    expect round.ticks < 60 * 30
    expect not round.street.traffic.conflicts.any(honk => honk.rider.vehicle == :bus)
  }

  expect round.ticks > 40 * 30
}

test "a bus that has stopped for one elder doesn't honk at another's party" {
  expect_both_let_pass([1, 6], 780, 930, 940)
}

test "a bus that has stopped for one elder doesn't split another's party and drive on" {
  expect_both_let_pass([1, 6, 10, 14], 870, 880, 950)
}

test "the bus still bears down on someone in green, and honks" {
  watch = after_sending(2, 31 * 30)
  expect watch.slowed.first() == 1061 and watch.honks.first() == 1061 and watch.points(2) == 10
}

test "the bus doesn't slow for an elder who'll be well clear, or who'll get there after it" {
  watch = after_sending(7, each(22, 34) * 30)
  expect watch.slowed.is_empty() and watch.warnings_ended == [1097] and watch.points(7) == 20
}

test "no bus slows for elders who wait on the curbs" {
  var watch = Watch {}
  watch.run_to(90 * 30)
  expect watch.round.street.walkers.count(walker => walker.mind.temper == :elder) == 3
  expect watch.slowed.is_empty() and watch.warnings_ended == [1097, 1901, 2662]
}

// An elder's party of this size, lined up at the curb of an empty street.
fn street_with_party(home: Side, x: F64, size: Int) -> Street {
  var street = Street(1)
  street.welcome(Walker(:elder, home, x))
  for guest in 1..size {
    street.welcome(Walker(:freezer, home, x))
    street.join(guest, 0)
  }

  run_for(edit street, 120, nobody_new)
  street
}

// Sends the party, and a bus 15 seconds into the run. Returns whether the bus slowed.
fn bus_slows(take street: Street, flow: Flow, stroke: [Vector], sent: Int) -> Bool {
  var speed = 4.0, has_slowed = false, ticks_since_passed = 0
  for tick in 0..1400 {
    if tick == sent { street.send(0, stroke) }
    street.tick(only_a_bus(flow, is_due: tick == 450))
    expect street.traffic.conflicts.is_empty()
    bus = street.traffic.riders.first() else continue
    expect bus.position.y == flow.line(2.2) and speed - bus.speed < 2.01 / 30.0
    speed = bus.speed
    if speed < 4.0 { has_slowed = true }

    // It never comes between them, and it's back at full speed two seconds after they've passed.
    beyond = street.walkers.map(walker => walker.depth() - walker.home.depth_of(bus.position))
    is_level = street.walkers.any(walker => bus.distance_to(walker.position()).abs() < 3.8)
    expect not is_level or beyond.all(y => y > 0.0) or beyond.all(y => y < 0.0)
    if beyond.all(y => y > 1.37) { ticks_since_passed += 1 }
    expect ticks_since_passed < 60 or speed == 4.0
  }

  expect street.traffic.riders.is_empty()
  has_slowed
}

test "whenever a party sets out, on any straight line, the bus is gentle, silent and goes on" {
  set_time_limit(120s)
  (home, flow, size) = (each(Side.all), each(Flow.all), each(1, 5))
  slant = each(-2.0, -0.7, 0.0, 0.7, 2.0)
  street = street_with_party(home, 16.0 - 5.0 * slant, size)
  stroke = [home.point(16.0 + 8.2 * slant, 12.3)]
  expect List.filled_by(28, i => bus_slows(street, flow, stroke, 25 * i)).has(true)
}

test "the bus slows just when an elder would be in its lane as it went by, give or take a second" {
  (home, flow) = (each(Side.all), each(Flow.all))
  street = street_with_party(home, 16.0, 1)
  for sent in 0..750 by 10 {
    // The bus reaches them 6.47 seconds after it sets out, and takes 2.06 to go by. They walk 3.33
    // or 7.73 meters to its lane at 0.8 a second, and take 3.43 seconds to cross it.
    walk = if (flow == :west) == (home == :north) { 3.33 } else { 7.73 }
    enters = F64(sent) / 30.0 + walk / 0.8 - 21.47
    spare = max(enters - 2.06, -enters - 3.43)
    if not (0.0 < spare < 1.0) { expect bus_slows(street, flow, [], sent) == (spare <= 0.0) }
  }
}

// Two or three elders' parties of any size, at either curb of an empty street. Returns their
// leaders.
fn gather_parties(edit street: Street, edit rng: Rng) -> List<Int> {
  var leaders = List<Int>()
  for _ in 0..2 + rng.below(2) {
    (home, x, leader) = (Side.all[rng.below(2)], 10.0 + 12.0 * rng.float(), street.walkers.size)
    leaders.push(leader)
    street.welcome(Walker(:elder, home, x))
    for guest in 1..=rng.below(5) {
      street.welcome(Walker(:freezer, home, x))
      street.join(leader + guest, leader)
    }
  }

  run_for(edit street, 120, nobody_new)
  leaders
}

// The bus sets out in tick 300, and needs 194 more to reach the middle of the street.
fn expect_all_let_pass(seed: Int) {
  var rng = random.new(seed), street = Street(1), speed = 4.0
  (flow, leaders) = (Flow.all[rng.below(2)], gather_parties(edit street, edit rng))
  sent = leaders.map(_ => rng.below(350))
  for tick in 0..1200 {
    for i, leader in leaders {
      if tick == sent[i] { street.send(leader, []) }
    }

    street.tick(only_a_bus(flow, is_due: tick == 300))
    bus = street.traffic.riders.first() else continue
    expect street.traffic.conflicts.is_empty() and speed - bus.speed < 2.01 / 30.0
    expect street.walkers.all(walker => not walker.is_on_road() or walker.velocity().length() > 0.5)
    speed = bus.speed
  }

  expect street.traffic.riders.is_empty() and street.awards().size == street.walkers.size
}

test "the bus is gentle and silent for any parties that it sees in time, and blocks none of them" {
  set_time_limit(180s)
  expect_all_let_pass(each(0..400))
}

test "the bus allows for the time that it takes to draw up, and for a wait that leads to another" {
  expect_all_let_pass(each(940, 5737))
}

test "a bus that's waiting for one elder keeps its bumper out of the path of a late party" {
  set_time_limit(120s)
  (size, x, sent) = (each(1, 5), 12.5 + 0.1 * F64(each(0..10)), each(650, 690, 730, 760))
  var street = street_with_party(:north, x, size)
  street.welcome(Walker(:elder, :north, 12.0))
  for tick in 300..1200 {
    if tick == 595 { street.send(size, []) }
    if tick == sent { street.send(0, []) }
    street.tick(only_a_bus(:west, is_due: tick == 450))
    expect street.traffic.conflicts.is_empty()
  }

  expect street.traffic.riders.is_empty()
}

test "the bus does just the same for two routes, until the elder visibly takes one" {
  var straight = street_with_party(:north, 16.0, 3)
  var turning = copy straight
  bend = Vector { x: 16.0, y: 6.0 }
  straight.send(0, [bend])
  turning.send(0, [bend, Vector { x: 4.0, y: 11.0 }])
  while straight.walkers[0].position() == turning.walkers[0].position() {
    straight.tick(only_a_bus(:west))
    turning.tick(only_a_bus(:west))
    expect straight.traffic.riders == turning.traffic.riders
  }

  expect straight.traffic.riders[0].speed < 4.0
}

// The bus's speed after each tick, and the ticks of its honks, while someone stands in its lane.
fn bus_meets_one_standing(temper: Temper) -> (List<F64>, List<Int>) {
  var street = Street(1)
  street.welcome(crossing_at(16.0, 6.8, temper: temper))
  var speeds = List<F64>(), honks = List<Int>()
  for tick in 0..400 {
    street.send(0, [])
    street.tick(only_a_bus(:west, is_due: tick == 60))
    speeds.push(street.traffic.riders.first()?.speed else 4.0)
    if not street.honks.is_empty() { honks.push(tick) }
  }

  (speeds, honks)
}

test "the bus does for an elder who stands still just what it does for someone in green" {
  (speeds, honks) = bus_meets_one_standing(:calm)
  expect speeds.find_where(speed => speed < 4.0) == 242 and honks.first() == 242
  expect bus_meets_one_standing(:elder) == (speeds, honks)
}

// How many elders' parties lose the quiet bonus to a bus, when this evening is played plainly.
fn bonuses_lost_to_buses(evening: Int) -> Int {
  var round = Round(evening), losers = Set<Int>()
  while not round.is_over() {
    play(edit round)
    was_quiet = round.street.walkers.map(walker => not walker.was_honked_at)
    round.tick()
    walkers = round.street.walkers
    for conflict in round.street.traffic.conflicts {
      leader = leader_of(walkers, conflict.walker)
      is_lost = was_quiet.get(leader) == true and walkers[leader].was_honked_at
      if is_lost and conflict.rider.vehicle == :bus and walkers[leader].mind.temper == :elder {
        losers.add(leader)
      }
    }
  }

  losers.size
}

test "in thirty evenings of plain play, the bus costs at most ten elders' parties their bonus" {
  set_time_limit(300s)
  expect List.filled_by(30, i => bonuses_lost_to_buses(i + 1)).sum() <= 10
}

// A bus at its full speed, in its own lane.
const westbound = Rider { ..bus_at(20.0, 6.8, speed: 4.0), flow: :west, cruise: 4.0 }

fn with_elder(walker: Sighting) -> Sighting { Sighting { ..walker, has_elders_pace: true } }

test "the bus also stops short of whoever is walking beside an elder, but not of a passer-by" {
  elder = with_elder(seen_at(6.0, 4.0, speed: 0.8))
  speed_with = courteous_speed(westbound, [elder, seen_at(8.4, 4.0, speed: 1.6)])
  expect speed_with < courteous_speed(westbound, [elder])

  other = each(seen_at(8.4, 4.0, speed: -1.05), seen_at(10.0, 4.0, speed: 1.05))
  expect courteous_speed(westbound, [elder, other]) == courteous_speed(westbound, [elder])
}

test "a bus that has drawn up waits for whoever is still moving in its lane, and for nobody else" {
  bus = Rider { ..westbound, speed: 0.0 }
  straggler = each(seen_at(13.0, 6.8, speed: 0.4), seen_at(13.0, 6.8, doubt: 0.8))
  expect courteous_speed(bus, [straggler]) == 0.0
  expect courteous_speed(Rider { ..bus, horn: 9 }, [straggler]) == 4.0

  // One stands still, one is past its lane, one is far ahead and one is behind it.
  for (x, y, speed) in [(13.0, 6.8, 0.0), (13.0, 8.5, 0.4), (9.0, 6.8, 0.4), (25.0, 6.8, 0.4)] {
    expect courteous_speed(bus, [seen_at(x, y, speed: speed)]) == 4.0
  }
}

test "the bus doesn't honk at someone who's just stepping forward, and would only meet its side" {
  bus = Rider { ..westbound, speed: 1.5 }
  expect choose_pace(bus, [seen_at(15.4, 2.4, speed: 0.75)], []) is :ride(_)
  expect choose_pace(bus, [seen_at(15.4, 2.4, speed: 1.05)], []) == :conflict(0)
}

test "an elder who's suddenly right in front of the bus is still a conflict" {
  walker = with_elder(seen_at(15.0, 6.8, speed: each(0.0, 0.8)))
  expect choose_pace(westbound, [walker], []) == :conflict(0)
}

test "a scooter treats an elder as it does anyone else" {
  scooter = scooter_at(0.0, 11.9)
  walker = seen_at(each(1.5, 2.5, 5.0, 10.0), each(9.9, 11.0, 11.9), speed: each(0.0, 0.8))
  expect choose_pace(scooter, [with_elder(walker)], []) == choose_pace(scooter, [walker], [])
  expect choose_line(scooter, [with_elder(walker)], []) == choose_line(scooter, [walker], [])
}
