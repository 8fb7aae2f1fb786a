import test_tabs
import ./helpers { run_to }
import ./pages { drag_between, evening_2_at, hint, send_straight, wait_ticks }

test "the advice moves on as the player learns, and warns of the first bus" {
  var round = Round(1)
  expect about_round(round) == "Drag someone in a straw hat across the road."
  calm = round.street.walkers.find_where(walker => walker.mind.temper.is_calm) else panic("none")
  round.send(calm, [])
  expect about_round(round).starts_with("Drag a nervous person")
  run_to(edit round, 20 * 30)
  expect about_round(round).starts_with("A bus is coming")
  run_to(edit round, 40 * 30)
  expect about_round(round).starts_with("Drag a nervous person")
}

test "the hint says when a party is full, and when it has already set out" with test_tabs {
  set_time_limit(120s)
  (tab, places) = evening_2_at(16 * 30)
  for guest in [2, 4, 11] { drag_between(tab, places[guest], places[0]) }
  expect hint(tab)
    == "That's too many. Someone in green leads two others, and an elder in blue four."
  send_straight(tab, places[9])
  drag_between(tab, places[11], places[9])
  expect hint(tab) == "It's too late to join them. They've set out."
}

test "the hint asks for fewer parties when four are in the road, but not three" with test_tabs {
  set_time_limit(120s)
  (parties, expected) = each(
    (4, "The scooters are running out of room. Send fewer parties, and larger ones."),
    (3, "Walk slowly. Keep going. The scooters will find the gap."),
  )
  (tab, places) = evening_2_at(9 * 30)
  drag_between(tab, places[2], places[0])
  for id in [0, 3, 7, 8][..parties] { send_straight(tab, places[id]) }
  wait_ticks(6 * 30)
  expect hint(tab) == expected
}
