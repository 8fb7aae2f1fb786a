test "the advice moves on as the player learns, and warns of the first bus" {
  var round = Round(1)
  expect about_round(round) == "Drag someone in a straw hat across the road."
  calm = round.street.walkers.find_where(walker => walker.mind.temper.is_calm) else panic("none")
  round.send(calm, [])
  expect about_round(round).starts_with("Drag a nervous person")
  for _ in 0..20 * 30 { round.tick() }
  expect about_round(round).starts_with("A bus is coming")
  for _ in 0..20 * 30 { round.tick() }
  expect about_round(round).starts_with("Drag a nervous person")
}
