// Whole rounds of plain play, most with random meddling on top, checked for what the proofs leave
// out.
import random { Rng }
import ./day { Day }
import ./party { is_waiting, leader_of }
import ./street { Street }
import ./trail { Sighting }

test "plain play from Wednesday to Friday ends with known figures, and nobody gives up" {
  set_time_limit(120s)
  (day, across, quietly, score, expected_honks) = each(
    (Day.wednesday, 55, 17, 810, 55),
    (Day.thursday, 55, 21, 855, 44),
    (Day.friday, 55, 20, 815, 51),
  )
  var round = Round.on(day), honks = 0
  while not round.is_over() {
    play(edit round)
    round.tick()
    honks += round.street.honks.size
  }

  awards = round.street.awards()
  expect awards.size == across and awards.count(award => award.is_quiet) == quietly
  expect round.street.score() == score and honks == expected_honks
  expect not round.street.walkers.any(walker => walker.has_given_up)
}

// Pairs any two of the latest arrivals, or scribbles a route for one, even off the canvas.
fn meddle(edit round: Round, edit rng: Rng) {
  count = round.street.walkers.size
  first = max(0, count - 16)
  id = first + rng.below(count - first)
  if rng.chance(0.85) {
    round.join(id, first + rng.below(count - first)) catch _ { return }
    return
  }

  var stroke = List<Vector>()
  for _ in 0..rng.below(6) {
    stroke.push(Vector { x: 40.0 * rng.float() - 4.0, y: 26.0 * rng.float() - 4.0 })
  }

  round.send(id, stroke)
}

// The sizes here are written out, since the proofs take theirs from the code.
fn expect_nobody_hurt(street: Street) {
  for walker in street.walkers.filter(other => other.is_on_road()) {
    for rider in street.traffic.riders {
      (length, width) = if rider.vehicle == :bus { (7.6, 2.1) } else { (1.7, 0.6) }
      gap = walker.position() - rider.position
      expect gap.x.abs() > length / 2.0 + 0.3 or gap.y.abs() > width / 2.0 + 0.3
    }
  }
}

fn expect_buses_in_lane(street: Street) {
  for bus in street.traffic.riders.filter(rider => rider.vehicle == :bus) {
    expect bus.position.y == bus.flow.line(2.2)
  }
}

// Whoever is honked at is close ahead, and is either near the rider's line or heading for it.
fn expect_fair_honks(street: Street, seen: [Sighting]) {
  for conflict in street.traffic.conflicts {
    walker = seen[conflict.walker]
    gap = walker.position - conflict.rider.position
    ahead = if conflict.rider.flow == :east { gap.x } else { -gap.x }
    expect 0.0 < ahead < 6.5 and (gap.y.abs() < 2.2 or gap.y * walker.velocity.y < 0.0)
  }
}

// A honk is a horn that starts, or else one that takes the bonus from a party for which none does.
fn expect_losses_heard(before: [Walker], street: Street) {
  party = List.filled_by(street.walkers.size, id => leader_of(street.walkers, id))
  var expected = street.traffic.conflicts
    .filter(conflict => conflict.rider.horn == 0)
    .map(conflict => party[conflict.walker])
  for id, walker in before {
    if walker.award is none and not walker.was_honked_at and street.walkers[id].was_honked_at {
      expect members_with(before, id).any(member => before[member].depth() > 0.0)
      if not expected.has(party[id]) { expected.push(party[id]) }
    }
  }

  expect street.honks.map(honk => party[honk.walker]).sorted() == expected.sorted()
}

fn is_unsent(walkers: [Walker], id: Int) -> Bool {
  is_waiting(walkers, id) or walkers[id].has_given_up
}

test "however a round is played, all who set out walk across, and the nervous panic only if alone" {
  set_time_limit(180s)
  seed = each(0..12)
  expect_rules_kept(Round(seed), seed, least_across: 30)
}

test "on every day of the week all who set out walk across, and those who give up stay out" {
  set_time_limit(180s)
  expect_rules_kept(Round.on(each(Day.all)), each(0..2), least_across: 20)
}

fn expect_rules_kept(take round: Round, seed: Int, least_across: Int) {
  var rng = random.new(seed), panicked = Set<Int>()
  while not round.is_over() {
    play(edit round)
    if not round.is_night() and rng.chance(0.06) { meddle(edit round, edit rng) }
    (before, seen) = (round.street.walkers, round.street.sightings())
    round.tick()
    expect_nobody_hurt(round.street)
    expect_buses_in_lane(round.street)
    expect_fair_honks(round.street, seen)
    expect_losses_heard(before, round.street)
    for id, walker in round.street.walkers {
      expect walker.velocity().length() < 4.01
      expect not (walker.is_on_road() and is_unsent(round.street.walkers, id))
      if seen.get(id)?.has_elders_pace == true { expect not is_waiting(round.street.walkers, id) }
      if walker.mind.mood.is_panic { panicked.add(id) }
    }
  }

  walkers = round.street.walkers
  expect round.street.awards().size >= least_across
  for id, walker in walkers {
    size = members_with(walkers, id).size
    expect size <= if walkers[leader_of(walkers, id)].mind.temper == :elder { 5 } else { 3 }
    expect (walker.award is none) == is_unsent(walkers, id)
    is_nervous = walker.mind.temper is :freezer | :bolter
    expect panicked.has(id) == (is_nervous and size == 1 and walker.award is not none)
  }
}
