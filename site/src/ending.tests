// The sparks in the picture.
import test_tabs { BrowserTab, wait }
import ./pages { bolter, calm, color_at, drag_between, hint, open_evening }
import ./round { Round }
import ./vector { Vector }

with test_tabs

// Where each rider was when they honked, in the first half minute of a round.
fn places_of_honks(take round: Round) -> List<Vector> {
  var places = List<Vector>()
  for _ in 0..900 {
    round.tick()
    for honk in round.street.honks { places.push(honk.rider.position) }
  }

  places
}

// Streaks are red or orange, so a spark stands out by its blue from what's on either side of it.
fn has_spark(tab: BrowserTab, at: Vector) -> Bool {
  around = [-0.35, 0.35].map(x => color_at(tab, at + Vector { x }).b)
  around.all(blue => color_at(tab, at).b > blue + 60)
}

test "the picture has a spark at the place of each honk, muted or not" {
  set_time_limit(180s)
  var round = Round(2)
  for id in [0, 4] { round.send(id, []) }
  places = places_of_honks(round)

  tab = open_evening(2)
  if each(false, true) { tab.click("Mute") }
  for walker in [calm, bolter] { drag_between(tab, walker, walker + Vector { y: 3.0 }) }
  wait(121s)
  expect places.size == 2 and hint(tab).starts_with("Evening no. 2. 2 honks.")
  for place in places {
    expect has_spark(tab, place) and not has_spark(tab, place + Vector { x: 1.0 })
  }
}
