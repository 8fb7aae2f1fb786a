import ./autoplay
import ./choice
import ./exposure { Exposure }
import ./helpers { places_in, run_for, run_to, run_to_end }
import ./party { Refusal, ids_of }

test "left alone, the curbs fill up and the round ends at two minutes with no score" {
  var round = Round(1)
  expect round.street.walkers.size == 6 and round.seconds_left() == 120
  var buses = Set<Int>()
  while not round.is_over() {
    round.tick()
    for rider in round.street.traffic.riders {
      if rider.vehicle == :bus { buses.add(rider.id) }
    }

    expect round.street.honks.is_empty()
  }

  expect round.ticks == 3600 and round.street.score() == 0 and buses.size == 4
  for side in Side.all {
    expect round.street.walkers.count(walker => walker.home == side) == 8
    expect round.street.walkers.any(walker => walker.home == side and walker.mind.temper.is_calm)
  }
}

test "whoever set out before nightfall gets to finish, and nobody sets out after it" {
  var round = Round(1)
  run_to(edit round, 3599)
  round.send(0, [])
  round.tick()
  round.send(1, [])
  run_to_end(edit round)
  expect round.street.walkers[0].award is not none and is_waiting(round.street.walkers, 1)
}

test "endless corrections can't keep a round going" {
  var round = Round(1)
  while not round.is_over() {
    round.send(0, [])
    round.tick()
  }

  expect round.ticks == 165 * 30
}

test "the street never locks up, whether it's played with care or everyone's sent alone" {
  set_time_limit(120s)
  is_careful = each(true, false)
  var round = Round(each(0..8))
  while not round.is_over() {
    if is_careful {
      autoplay.play(edit round)
    } else if round.ticks % 700 == 0 {
      for id in 0..round.street.walkers.size {
        round.send(id, autoplay.obvious_stroke(round.street.walkers, id))
      }
    }

    round.tick()
    for rider in round.street.traffic.riders {
      expect 3.0 < rider.body().top and rider.body().bottom < 15.0
    }
  }

  expect round.ticks < 150 * 30
  expect round.street.walkers.count(walker => walker.award is not none) >= 40
}

test "each bus is announced, in its own lane, at least six seconds before it sets out" {
  var round = Round(1), warnings = List<List<Flow>>(), buses = Set<Int>()
  while not round.is_over() {
    warnings.push(Flow.all.filter(flow => round.warns_of_bus(flow)))
    round.tick()
    bus = round.street.traffic.riders.first_where(rider => rider.vehicle == :bus) else continue
    if not buses.has(bus.id) {
      expect warnings[round.ticks - 180..].all(flows => flows == [bus.flow])
    }

    // The warning lasts until its nose reaches the end of the street.
    to_go = if bus.flow == :east { 28.2 - bus.position.x } else { bus.position.x - 3.8 }
    expect round.warns_of_bus(bus.flow) == (to_go > 0.0)
    buses.add(bus.id)
  }
}

test "a round's traffic and crowd are the same for any two routes, until the walkers part ways" {
  var straight = Round(each(0..3))
  var winding = copy straight
  for id, walker in copy straight.street.walkers {
    x = walker.position().x
    bends = List.filled_by(5, i => walker.home.point(x + F64((i + 1) % 2), 6.2 + 1.2 * F64(i)))
    straight.send(id, [walker.home.point(x, 5.0)])
    winding.send(id, [walker.home.point(x, 5.0)] + bends)
  }

  while places_in(straight) == places_in(winding) {
    straight.tick()
    winding.tick()
    expect straight.street.traffic.riders == winding.street.traffic.riders
  }

  expect straight.street.walkers.any(walker => walker.depth() > 4.7)
  for _ in 0..120 {
    straight.tick()
    winding.tick()
  }

  expect straight.street.traffic.riders != winding.street.traffic.riders
}

test "a honk at a party that's still on its own pavement is counted, and costs nothing" {
  var round = Round(30), exposure = Exposure(), horn_ticks = List<Int>()
  run_to(edit round, 90)
  for guest in [3, 5] { round.join(guest, 1) }
  round.send(1, [])
  while not round.is_over() {
    round.tick()
    exposure.record(round.street, round.ticks)
    if not round.street.traffic.conflicts.is_empty() { horn_ticks.push(round.ticks) }
  }

  expect horn_ticks.first() == 214 and horn_ticks.last() == 226 and exposure.honks.size == 1
  expect [1, 3, 5].map(id => round.street.walkers[id].points()) == [20, 20, 20]
}

// Plays a round plainly. Returns its score, the tick of each honk, and the tick in which this
// walker lost the quiet bonus.
fn played_plainly(evening: Int, id: Int) -> (Int, List<Int>, Int?) {
  var round = Round(evening), exposure = Exposure(), honk_ticks = List<Int>(), loss: Int? = none
  while not round.is_over() {
    autoplay.play(edit round)
    round.tick()
    exposure.record(round.street, round.ticks)
    honk_ticks.grow_by(exposure.honks.size - honk_ticks.size, round.ticks)
    if loss is none and round.street.walkers.get(id)?.was_honked_at == true { loss = round.ticks }
  }

  (round.street.score(), honk_ticks, loss)
}

test "a horn that's already sounding sounds afresh when it costs a party its bonus" {
  (score, honk_ticks, loss) = played_plainly(2, 0)
  expect loss == 409 and honk_ticks.count(tick => tick == 409) == 1
  expect score == 905 and honk_ticks.size == 36
}

test "a horn that began for someone on the pavement sounds afresh once they're in the road" {
  (score, honk_ticks, loss) = played_plainly(501, 7)
  expect loss == 230 and honk_ticks.filter(tick => 228 <= tick <= 230) == [228, 230]
  expect score == 985 and honk_ticks.size == 28
}

test "each day has its own daylight, and then 45 seconds to finish" {
  (day, seconds) = each(
    (Day.monday, 60),
    (Day.tuesday, 90),
    (Day.wednesday, 120),
    (Day.thursday, 120),
    (Day.friday, 120),
  )
  var round = Round.on(day)
  expect round.seconds_left() == seconds
  while not round.is_over() {
    expect round.is_night() == (round.ticks >= seconds * 30)
    if round.ticks == seconds * 15 { expect round.dusk() == 0.5 }
    round.send(0, [])
    round.tick()
  }

  expect round.ticks == (seconds + 45) * 30
}

test "a day has its evening's crowd, and its share of the scooters from before the start" {
  (day, evening, share) = each(
    (Day.monday, 11, 0.5),
    (Day.tuesday, 12, 0.75),
    (Day.wednesday, 13, 1.0),
    (Day.thursday, 14, 1.0),
    (Day.friday, 15, 1.25),
  )
  var street = Street(evening)
  run_for(edit street, 360, Demand { scooters: 2.4 * share })
  round = Round.on(day)
  expect round.street.traffic.riders.map(rider => rider.id)
    == street.traffic.riders.map(rider => rider.id)
  expect places_in(round) == places_in(Round(evening))
  expect demand_at(day, round.seconds_left() * 30).scooters == 3.4 * share
}

test "a day's buses keep to its timetable, and take turns to go west and east" {
  day = each(Day.all)
  timetable: List<Int> = match day {
    :monday => []
    :tuesday => [26, 52, 78]
    :wednesday => [26, 52, 78, 104]
    :thursday => [16, 32, 48, 64, 80, 96, 112]
    :friday => [20, 40, 60, 80, 100]
  }

  var round = Round.on(day), buses = Set<Int>()
  while not round.is_over() {
    round.tick()
    for rider in round.street.traffic.riders {
      if rider.vehicle != :bus or buses.has(rider.id) { continue }
      expect 0 <= round.ticks - timetable[buses.size] * 30 < 60
      expect rider.flow == if buses.size % 2 == 0 { :west } else { :east }
      buses.add(rider.id)
    }
  }

  expect buses.size == timetable.size
}

// The lanes that have a warning after each tick of a round in which nothing is done.
fn warnings_on(day: Day) -> List<List<Flow>> {
  var round = Round.on(day), warnings = List<List<Flow>>()
  loop {
    warnings.push(Flow.all.filter(flow => round.warns_of_bus(flow)))
    if round.is_over() { return warnings }
    round.tick()
  }
}

test "no bus is announced on Monday, which ends at a minute if nothing is done" {
  warnings = warnings_on(:monday)
  expect warnings.size == 1801 and warnings.all(flows => flows.is_empty())
}

test "Thursday's first warning starts at 9 seconds, and its last runs from 105 to the end" {
  warnings = warnings_on(:thursday)
  expect warnings.find_where(flows => not flows.is_empty()) == 270 and warnings[270] == [:west]
  expect not warnings[3149].has(:west) and warnings[3150..].all(flows => flows.has(:west))
}

test "a bus that would be due at nightfall isn't announced" {
  expect warnings_on(:friday)[113 * 30..].all(flows => flows.is_empty())
}

fn given_up(round: Round) -> List<Int> {
  walkers = round.street.walkers
  ids_of(walkers).filter(id => walkers[id].has_given_up)
}

test "on Wednesday the first six give up in tick 750, free their spots and walk back indoors" {
  var round = Round.on(:wednesday)
  run_to(edit round, 749)
  expect given_up(round).is_empty() and [0, 5].all(id => round.patience_left(id) == 1)
  expect round.street.walkers.count(walker => walker.home == :south) == 8
  round.tick()
  expect given_up(round) == [0, 1, 2, 3, 4, 5]
  for id in 0..6 {
    expect not is_waiting(round.street.walkers, id) and not round.can_steer(id)
  }

  run_to(edit round, 770)
  expect round.street.walkers.last() is some(walker)
    and walker.turned_up == 770
    and walker.home == :south
  expect not round.street.walkers[..6].any(walker => walker.is_indoors())
  run_to(edit round, 840)
  expect round.street.walkers[..6].all(walker => walker.is_indoors() and walker.depth() < -3.5)
}

test "left alone, people give up from Wednesday on, but not at nightfall or after it" {
  (day, count) = each(
    (Day.monday, 0),
    (Day.tuesday, 0),
    (Day.wednesday, 46),
    (Day.thursday, 48),
    (Day.friday, 50),
  )
  var round = Round.on(day)
  run_to_end(edit round)
  expect given_up(round).size == count
  if count > 0 {
    expect round.ticks == 3600 and round.street.walkers.size == 57
  }

  run_to(edit round, 4500)
  expect given_up(round).size == count
}

// Wednesday after tick 889, with walker 0 paired with someone who turned up in tick 140.
fn with_a_late_partner() -> Round {
  var round = Round.on(:wednesday)
  run_to(edit round, 150)
  expect round.street.walkers[7].turned_up == 140
  round.join(0, 7)
  run_to(edit round, 889)
  expect not given_up(round).has(0) and not given_up(round).has(7)
  round
}

test "a party lasts as long as its latest arrival, and then can't be sent, joined or chosen" {
  var round = with_a_late_partner()
  round.tick()
  expect given_up(round) == [0, 1, 2, 3, 4, 5, 6, 7]

  gone = round.street.walkers
  for id in [0, 7] {
    round.send(id, [])
    for other in 8..gone.size {
      expect round.join(id, other) fails Refusal.given_up
      expect round.join(other, id) fails Refusal.given_up
    }
  }

  expect round.street.walkers == gone
  var chosen: Int? = none
  for _ in gone {
    chosen = choice.next_waiting(gone, chosen, 1)
    expect chosen is some(id) and id > 7
  }
}

test "a party that's sent in its last tick doesn't give up, and scores" {
  var round = with_a_late_partner()
  round.send(each(0, 7), [])
  run_to_end(edit round)
  for id in [0, 7] {
    expect not given_up(round).has(id) and round.street.walkers[id].points() >= 10
  }
}
