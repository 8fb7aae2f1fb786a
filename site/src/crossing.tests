// Rounds in which the traffic gets in a party's way. They still have to get across.
import ./helpers { run_to }
import ./round { Round }
import ./vector { Vector }

fn are_across(round: Round, ids: [Int]) -> Bool {
  ids.all(id => round.street.walkers[id].award is not none)
}

test "an elder's party that meets a crawling scooter crosses within a few steps of its line" {
  set_time_limit(120s)
  var round = Round.on(:wednesday)
  run_to(edit round, 86 * 30)
  for guest in [32, 34, 36, 38] { round.join(guest, 40) }
  sent = each(86..=90)
  run_to(edit round, sent * 30)
  round.send(40, [])
  while round.ticks < 120 * 30 {
    round.tick()
    expect (round.street.walkers[40].position().x - 17.9).abs() <= 3.0
  }

  expect are_across(round, [32, 34, 36, 38, 40])
  if sent == 90 { expect round.street.score() == 100 }
}

test "so does one that's caught in a jam that others have made" {
  var round = Round.on(:tuesday)
  run_to(edit round, 240)
  for guest in [6, 1, 5] { round.join(guest, 3) }
  run_to(edit round, 310)
  round.send(3, [Vector { x: 5.5, y: 2.0 }])
  for (id, tick) in [(0, 330), (2, 340), (7, 450)] {
    run_to(edit round, tick)
    round.send(id, [])
  }

  run_to(edit round, 50 * 30)
  expect are_across(round, [0, 1, 2, 3, 5, 6, 7])
}
