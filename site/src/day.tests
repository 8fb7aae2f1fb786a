// Each day can be won outright, at the pace of a hand and without seeing the future.
import ./autoplay { obvious_stroke }
import ./choice { nearest_host }
import ./party { ids_of, members_with }
import ./round { Round }
import ./stars { Goal, Stars, outcome_of }
import ./walker { Walker }

// Whether someone who set out now would be in a bus's lane as it came by, going by the timetable.
// The lanes are 4.7 and 8.9 meters from where people wait, and a bus does 4 meters a second.
fn would_meet_a_bus(round: Round, walker: Walker) -> Bool {
  period = conditions_of(round.day).bus_period else return false
  [1, 2, 3, 4, 5, 6, 7].any(number => {
    is_west = number % 2 == 1
    walk = (if is_west == (walker.home == :north) { 4.7 } else { 8.9 }) / walker.mind.temper.pace
    ride = (if is_west { 46.0 - walker.position().x } else { 14.0 + walker.position().x }) / 4.0
    (F64(number * period) + ride - F64(round.ticks) / 30.0 - walk).abs() < 3.0
  })
}

// Pairs someone nervous, or else sends a party that's full or can't wait, clear of the buses.
fn make_a_move(edit round: Round) {
  walkers = copy round.street.walkers
  leaders = ids_of(walkers).filter(id => walkers[id].is_waiting_to_lead())
  for guest in leaders.filter(id => not walkers[id].mind.temper.is_calm) {
    host = nearest_host(walkers, guest) else continue
    round.join(guest, host)
    return
  }

  for id in leaders {
    ticks_left = min(round.patience_left(id) else 999, round.seconds_left() * 30)
    is_ready = members_with(walkers, id).size >= 3 and not would_meet_a_bus(round, walkers[id])
    if is_ready or ticks_left < 150 {
      round.send(id, obvious_stroke(walkers, id))
      return
    }
  }
}

test "each day's three stars can be won in one round, with less than a move a second" {
  set_time_limit(120s)
  var round = Round.on(each(Day.all))
  while not round.is_over() {
    if round.ticks % 32 == 0 and not round.is_night() { make_a_move(edit round) }
    round.tick()
  }

  var stars = Stars()
  expect outcome_of(round) is some(outcome) and stars.earn(outcome) == Goal.all
}
