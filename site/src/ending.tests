// The sparks in the picture.
import test_tabs { BrowserTab, wait }
import ./autoplay
import ./pages { bolter, calm, color_at, hint, open_evening, send_everyone, send_straight }
import ./round { Round }
import ./vector { Vector }

with test_tabs

// Where each rider was when they honked, in the first half minute of a round.
fn places_of_honks(take round: Round) -> List<Vector> {
  var places = List<Vector>()
  for _ in 0..900 {
    round.tick()
    for honk in round.street.honks { places.push(honk.rider.position) }
  }

  places
}

// Streaks are red or orange, so a spark stands out by its blue from what's on either side of it.
fn has_spark(tab: BrowserTab, at: Vector) -> Bool {
  around = [-0.35, 0.35].map(x => color_at(tab, at + Vector { x }).b)
  around.all(blue => color_at(tab, at).b > blue + 60)
}

test "the picture has a spark at the place of each honk, muted or not" {
  set_time_limit(180s)
  var round = Round(2)
  for id in [0, 4] { round.send(id, []) }
  places = places_of_honks(round)

  tab = open_evening(2)
  if each(false, true) { tab.click("Mute") }
  for walker in [calm, bolter] { send_straight(tab, walker) }
  wait(121s)
  expect places.size == 2 and hint(tab).starts_with("Evening no. 2. 2 honks.")
  for place in places {
    expect has_spark(tab, place) and not has_spark(tab, place + Vector { x: 1.0 })
  }
}

fn with_everyone_sent(evening: Int) -> Round {
  var round = Round(evening)
  for id in 0..6 {
    round.send(id, autoplay.obvious_stroke(round.street.walkers, id))
  }

  round
}

test "a honk from beyond the end of the street is a spark at that edge of the picture" {
  set_time_limit(180s)
  [place] = places_of_honks(with_everyone_sent(113)) else panic("there should be one honk")
  expect not (0.0 < place.x < 32.0)

  tab = open_evening(113)
  send_everyone(tab)
  wait(121s)
  expect hint(tab).starts_with("Evening no. 113. 1 honk.")
  expect has_spark(tab, Vector { x: if place.x < 16.0 { 0.5 } else { 31.5 }, y: place.y })
}

test "a spark shows even where a flash has caught someone" {
  set_time_limit(180s)
  tab = open_evening(309)
  send_everyone(tab)
  wait(121s)
  expect hint(tab).starts_with("Evening no. 309. 6 honks.")
  for place in places_of_honks(with_everyone_sent(309)) { expect color_at(tab, place).b > 200 }
}
