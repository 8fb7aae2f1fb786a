// What the canvas shows during a round, read back from its pixels.
import test_tabs { BrowserTab, css, open_tab, wait }
import ../helpers { run_to }
import ../pages {
  bakery, bolter, calm, color_at, drag_between, evening_under_way, figures, freezer, hat_tip,
  hex_at, hint, hold, hold_up_the_first_bus, open_evening, open_wednesday, point_at, send_straight,
  wait_ticks,
}
import ../vector { Vector }
import ../walker { Walker }

with test_tabs

test "the traffic is moving as soon as the page opens" {
  tab = open_tab("/")
  wait(100ms)
  before =
    List.filled_by(30, i => tab.color_at(css("#street"), F64(i) * 40.0, 140.0 + F64(i) * 13.0))
  wait(1s)
  after =
    List.filled_by(30, i => tab.color_at(css("#street"), F64(i) * 40.0, 140.0 + F64(i) * 13.0))
  expect List.filled_by(30, i => (before[i].r - after[i].r).abs()).any(change => change > 30)
}

test "walkers and scooters are drawn where the rules have them" {
  tab = open_tab("/?evening=2")
  tab.click("Step off the curb")
  tab.click("Pause")
  wait(100ms)
  street = Round(2).street
  for walker in street.walkers {
    expect hex_at(tab, walker.position())
      == if walker.mind.temper.is_calm { hat_tip } else { "#241a1e" }
  }

  helmets = ["#d8d4cf", "#b5524a", "#6d8fc0", "#1d1c24"]
  in_view = street.traffic.riders.filter(rider => 1.0 < rider.position.x < 31.0)
  expect in_view.size > 15
  for rider in in_view { expect hex_at(tab, rider.position) == helmets[rider.id % 4] }
}

test "a rider who honks is shown honking" {
  set_time_limit(120s)
  var round = Round(2)
  round.send(4, [bolter + Vector { y: 3.0 }])
  while round.street.honks.is_empty() { round.tick() }
  (id, honked_at) = (round.street.honks[0].rider.id, round.ticks)

  // The label is over the place where the rider has got to half a second later.
  run_to(edit round, honked_at + 15)
  rider = round.street.traffic.riders.first_where(other => other.id == id) else panic("gone")
  label = rider.position + Vector { y: -0.98 }

  tab = open_tab("/?evening=2")
  tab.click("Step off the curb")
  send_straight(tab, bolter)
  wait(1s * (honked_at - 6) / 30)
  expect hex_at(tab, label) != "#ff8a70"
  wait(700ms)
  expect hex_at(tab, label) == "#ff8a70"
}

// Whether one of a route's green dots lies between two points.
fn has_dot(tab: BrowserTab, from: Vector, to: Vector) -> Bool {
  colors = List.filled_by(12, i => color_at(tab, from + (to - from) * (F64(i) / 12.0)))
  colors.any(color => color.g > color.r + 40)
}

test "a route that's been given stays dotted on the road, with its bend" {
  tab = evening_under_way(2)
  hold(tab, calm, calm + Vector { x: 5.0, y: 5.0 })
  point_at(tab, calm + Vector { y: 13.2 })
  tab.pointer_up()
  tab.press("p")
  wait(250ms)
  expect has_dot(tab, calm + Vector { x: 0.95, y: 0.95 }, calm + Vector { x: 1.3, y: 1.3 })
  expect not has_dot(tab, calm + Vector { y: 0.95 }, calm + Vector { y: 1.45 })
}

// Whether the road looks green, red or neither, to each side of a walker and just ahead of them.
// The spots are clear of the walker's own halo, and of the dots of their route.
fn tints_round(tab: BrowserTab, at: Vector) -> List<Text> {
  [Vector { x: -0.75 }, Vector { x: 0.1, y: 0.85 }, Vector { x: 0.75 }].map(offset => {
    color = color_at(tab, at + offset)
    if color.g > color.r + 30 { "green" } else if color.r > color.g + 30 { "red" } else { "none" }
  })
}

test "a steady walker's fan is narrow and green, and a correction makes it wide and red" {
  set_time_limit(120s)
  tab = open_evening(2)
  send_straight(tab, calm)
  wait(5s)
  at = Vector { x: calm.x, y: 7.3 }
  expect tints_round(tab, at) == ["none", "green", "none"]
  drag_between(tab, at, at + Vector { y: 4.0 })
  wait(750ms)
  expect tints_round(tab, at) == ["red", "red", "red"]
}

// Finds the green lettering in the road by the bakery, and groups the spots that nearly touch.
fn green_figures(tab: BrowserTab) -> List<List<Vector>> {
  var groups = List<List<Vector>>()
  for i in 0..50 * 25 {
    spot = Vector { x: 14.0 + 0.08 * F64(i % 50), y: 12.7 + 0.08 * F64(i / 50) }
    color = color_at(tab, spot)
    if color.g < 170 or color.g < color.r + 50 { continue }
    touched = groups.filter(group => group.any(other => other.distance_to(spot) < 0.33))
    groups.retain(group => not touched.has(group))
    groups.push(touched.flat_map(group => group) + [spot])
  }

  groups
}

test "a party's points float apart as it arrives, on a wide or a tall screen" {
  set_time_limit(180s)
  tab = evening_under_way(2, width: each(1280, 390))
  drag_between(tab, freezer, calm)
  drag_between(tab, bolter, calm)
  drag_between(tab, calm, bakery)
  wait(14s)
  expect test_tabs.becomes_true(4s, () => figures(tab)[0] == "70")
  expect green_figures(tab).size == 3
}

// Whether someone's ring is there on a slant ahead of them, and on a slant behind.
fn ring_of(tab: BrowserTab, at: Vector) -> List<Bool> {
  ahead = if at.y < 9.0 { 0.566 } else { -0.566 }

  // A stall's lantern may brighten its red a little.
  colors = [ahead, -ahead].map(y => color_at(tab, at + Vector { x: 0.566, y }))
  colors.map(color => color.r == 255 and 93 <= color.g < 120 and 82 <= color.b < 100)
}

test "a ring shrinks through the last 8 seconds, and then a choice is called off" {
  set_time_limit(180s)
  (tab, places) = open_wednesday()
  tab.press("right")
  wait_ticks(495)
  expect places[..6].all(at => ring_of(tab, at) == [false, false])
  wait_ticks(5)
  expect places[..6].all(at => ring_of(tab, at) == [true, true])
  expect ring_of(tab, places[7]) == [false, false]
  wait_ticks(120)
  expect ring_of(tab, places[0]) == [true, false]

  wait_ticks(115)
  expect hint(tab).ends_with("G to go.")
  wait_ticks(5)
  expect not hint(tab).ends_with("G to go.")
}

// Whether any of someone's hat or hair has its own color, with nothing showing through.
fn is_solid(tab: BrowserTab, walker: Walker) -> Bool {
  color = if walker.mind.temper.is_calm { "#f6e3ad" } else { "#241a1e" }
  [-0.23, -0.1, 0.1, 0.23].any(x => hex_at(tab, walker.position() + Vector { x }) == color)
}

test "those who have given up are faded, and those who are still waiting aren't" {
  set_time_limit(180s)
  (tab, places) = open_wednesday()
  var twin = Round.on(:wednesday)
  run_to(edit twin, 745)
  wait_ticks(735)
  expect twin.street.walkers.all(walker => is_solid(tab, walker))

  run_to(edit twin, 765)
  wait_ticks(20)
  for id, walker in twin.street.walkers { expect is_solid(tab, walker) == (id >= 6) }

  // Their shoulders can still be seen, against the spots that they've left.
  for id, walker in twin.street.walkers[..6] {
    shoulder = color_at(tab, walker.position() + Vector { x: 0.35 })
    spot = color_at(tab, places[id] + Vector { y: 0.3 * walker.home.forward })
    expect (shoulder.r - spot.r).abs() + (shoulder.g - spot.g).abs() > 30
  }
}

test "the first bus is announced at the east end of the westbound lane" {
  set_time_limit(120s)
  tab = evening_under_way(2)
  label = Vector { x: 30.2, y: 6.5 }
  expect hex_at(tab, label) != "#ffc53d"
  wait(19s)
  expect test_tabs.becomes_true(5s, () => hex_at(tab, label) == "#ffc53d")
}

test "the second bus is announced even while the first is still held up" {
  set_time_limit(180s)
  tab = evening_under_way(2, width: 960, height: 600)

  // This lasts until the second bus is 6 seconds off.
  hold_up_the_first_bus(tab, 31)
  expect hex_at(tab, Vector { x: 1.8, y: 10.9 }) == "#ffc53d"
}

test "no scooter covers the words Bus soon, though some ride under them" {
  set_time_limit(180s)
  (tab, _) = open_wednesday()
  var twin = Round.on(:wednesday), frames_with_a_scooter = 0
  run_to(edit twin, 570)
  wait_ticks(560)

  // The label is 2.8 meters by 0.8, and these spots are on its letters or just round them.
  label = Vector { x: 30.2, y: 6.8 }
  spots =
    List.filled_by(15, i => label + Vector { x: 0.5 * F64(i % 5 - 2), y: 0.28 * F64(i / 5 - 1) })
  first = spots.map(spot => hex_at(tab, spot))
  expect first.count(color => color == "#ffc53d") >= 10
  while not twin.street.traffic.riders.any(rider => rider.vehicle == :bus) {
    expect spots.map(spot => hex_at(tab, spot)) == first
    if twin.street.traffic.riders.any(rider => rider.position.distance_to(label) < 0.6) {
      frames_with_a_scooter += 1
    }

    run_to(edit twin, twin.ticks + 5)
    wait_ticks(5)
  }

  expect frames_with_a_scooter > 0
}
