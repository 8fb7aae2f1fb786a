import ./autoplay
import ./helpers { run_to }

// Drags the first walker, who's on the north curb, through these offsets from where they stand.
fn dragged(round: Round, offsets: [(F64, F64)]) -> Drag {
  start = round.street.walkers[0].position()
  var drag = Drag.begin(round, start) else panic("nobody was picked up")
  for (x, y) in offsets { drag.move_to(start + Vector { x, y }) }
  drag
}

test "a drag that starts on the empty road picks up nobody" {
  expect Drag.begin(Round(1), Vector { x: 16.0, y: 9.0 }) is none
}

test "a drag sends someone only if it ends beyond the curb" {
  round = Round(1)
  expect dragged(round, []).intent(round) == :nothing
  expect dragged(round, [(0.0, 3.0)]).intent(round) == :send
  expect dragged(round, [(0.0, 3.0), (0.0, -0.8)]).intent(round) == :nothing
}

test "someone who's crossing is corrected by a drag ahead, and not by a tap or a drag back" {
  var round = Round(1)
  round.send(0, [])
  run_to(edit round, 150)
  expect dragged(round, [(1.0, 3.0)]).intent(round) == :correct
  expect dragged(round, [(0.1, 0.2)]).intent(round) == :nothing
  expect dragged(round, [(0.0, -3.0)]).intent(round) == :nothing
}

test "a bend is kept until the pointer goes back over it" {
  round = Round(1)
  expect dragged(round, [(3.0, 5.0), (0.0, 9.0)]).stroke().size == 3
  expect dragged(round, [(3.0, 5.0), (0.0, 0.0), (0.0, 9.0)])
    .stroke()
    .all(point => { point.x == round.street.walkers[0].position().x })
}

// The same path in steps of a few pixels, as a browser reports a hand that's moving slowly.
fn slowly(corners: [(F64, F64)]) -> List<(F64, F64)> {
  var offsets = List<(F64, F64)>()
  for (x, y) in corners {
    (from_x, from_y) = offsets.last() else (0.0, 0.0)
    for step in 1..=100 {
      share = F64(step) / 100.0
      offsets.push((from_x + (x - from_x) * share, from_y + (y - from_y) * share))
    }
  }

  offsets
}

test "a bend is rubbed out even if the pointer goes back slowly" {
  round = Round(1)
  x = round.street.walkers[0].position().x
  stroke = dragged(round, slowly([(3.0, 5.0), (0.0, 0.0), (0.0, 9.0)])).stroke()
  expect stroke.all(point => point.x.is_near(x, 0.3))
}

test "sliding slowly along the far curb takes the end of the route there" {
  round = Round(1)
  start = round.street.walkers[0].position()
  along = if start.x < 16.0 { 8.0 } else { -8.0 }
  drag = dragged(round, slowly([(0.0, 13.0), (along, 13.0)]))
  expect route.route_along(:north, start, drag.stroke()).last() is some(end)
    and end.x.is_near(drag.tip.x, 0.3)
}

// Someone who still has a meter to go, though their leader is across.
fn straggler(round: Round) -> Int? {
  walkers = round.street.walkers
  walkers.find_where(walker => {
    walker.mind.plan is :follow(leader, _)
      and walkers[leader].award is not none
      and walker.depth() < 11.0
  })
}

fn round_with_a_straggler() -> (Round, Int) {
  for seed in 0..20 {
    var round = Round(seed)
    while not round.is_over() {
      autoplay.play(edit round)
      round.tick()
      if straggler(round) is some(id) { return (round, id) }
    }
  }

  panic("nobody was left behind")
}

test "no correction is offered for someone whose leader is already across" {
  set_time_limit(120s)
  (round, id) = round_with_a_straggler()
  walker = round.street.walkers[id]
  start = walker.position()
  drag = Drag { walker: id, side: walker.home, start, tip: walker.home.point(start.x, 14.0) }
  expect drag.intent(round) == :nothing
}
