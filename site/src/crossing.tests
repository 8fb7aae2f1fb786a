// Rounds in which the traffic gets in a party's way. They still have to get across.
import ./drag { Drag }
import ./helpers { run_to }
import ./round { Round }
import ./vector { Vector }

fn are_across(round: Round, ids: [Int]) -> Bool {
  ids.all(id => round.street.walkers[id].award is not none)
}

test "an elder's party that meets a crawling scooter crosses within a few steps of its line" {
  set_time_limit(120s)
  var round = Round.on(:wednesday)
  run_to(edit round, 86 * 30)
  for guest in [32, 34, 36, 38] { round.join(guest, 40) }
  sent = each(86..=90)
  run_to(edit round, sent * 30)
  round.send(40, [])
  while round.ticks < 120 * 30 {
    round.tick()
    expect (round.street.walkers[40].position().x - 17.9).abs() <= 3.0
  }

  expect are_across(round, [32, 34, 36, 38, 40])
  if sent == 90 { expect round.street.score() == 100 }
}

test "so does one that's caught in a jam that others have made" {
  var round = Round.on(:tuesday)
  run_to(edit round, 240)
  for guest in [6, 1, 5] { round.join(guest, 3) }
  run_to(edit round, 310)
  round.send(3, [Vector { x: 5.5, y: 2.0 }])
  for (id, tick) in [(0, 330), (2, 340), (7, 450)] {
    run_to(edit round, tick)
    round.send(id, [])
  }

  run_to(edit round, 50 * 30)
  expect are_across(round, [0, 1, 2, 3, 5, 6, 7])
}

// Draws a straight line from where a walker stands, in this many even moves of the pointer.
fn draw(edit round: Round, id: Int, to: Vector, moves: Int) {
  from = round.street.walkers[id].position()
  var drag = Drag.begin(round, from) else panic("there's someone to drag")
  for move in 1..=moves { drag.move_to(from + (to - from) * (F64(move) / F64(moves))) }
  round.send(id, drag.stroke())
}

test "a pair on a slant walks past a stopped bus's nose, however the line was drawn" {
  var round = Round.on(:friday)
  run_to(edit round, 14 * 30)
  round.join(10, 8)
  draw(edit round, 8, Vector { x: 26.5, y: 2.0 }, each(1, 15, 40, 80))
  run_to(edit round, 39 * 30)
  expect are_across(round, [8, 10])
}

test "so do those who have first waited at its side for others to pass" {
  set_time_limit(120s)
  moves = each(1, 15, 40, 80)
  var round = Round.on(:thursday)
  run_to(edit round, 3285)
  round.join(44, 50)
  draw(edit round, 50, Vector { x: 26.5, y: 2.0 }, moves)
  run_to(edit round, 3435)
  draw(edit round, 48, Vector { x: 5.5, y: 2.0 }, moves)
  run_to(edit round, 3480)
  round.join(47, 53)
  draw(edit round, 53, Vector { x: 17.9, y: 16.0 }, moves)
  run_to(edit round, 155 * 30)
  expect are_across(round, [44, 47, 48, 50, 53])
}
