import test_tabs { css, open_tab, wait }
import ./helpers { run_to }
import ./pages {
  bakery, bolter, calm, color_at, drag_between, evening_under_way, figures, freezer, hex_at, hint,
  hold, hold_up_the_first_bus, open_evening, pixel_of, point_at, save_picture, send_straight,
}
import ./round { Round }
import ./vector { Vector }

with test_tabs

const first_hint = "Drag someone in a straw hat across the road."
const hat_tip = "#b08f4d"

test "the traffic is moving as soon as the page opens" {
  tab = open_tab("/")
  wait(100ms)
  before =
    List.filled_by(30, i => tab.color_at(css("#street"), F64(i) * 40.0, 140.0 + F64(i) * 13.0))
  wait(1s)
  after =
    List.filled_by(30, i => tab.color_at(css("#street"), F64(i) * 40.0, 140.0 + F64(i) * 13.0))
  expect List.filled_by(30, i => (before[i].r - after[i].r).abs()).any(change => change > 30)
}

test "a walker who's dragged to their stall scores once, on arriving, on a wide or a tall screen" {
  set_time_limit(120s)
  (width, height) = each((1280, 800), (390, 800))
  tab = evening_under_way(2, width: width, height: height)
  expect figures(tab) == ["0", "0", "0", "2:00"] and hint(tab) == first_hint
  drag_between(tab, calm, bakery)
  wait(11s)
  expect figures(tab) == ["0", "0", "0", "1:49"]
  wait(3s)
  expect figures(tab) == ["25", "1", "1", "1:46"]
  drag_between(tab, bakery + Vector { y: 1.0 }, calm)
  wait(15s)
  expect figures(tab) == ["25", "1", "1", "1:31"]
  expect not tab.overflows_horizontally(css("html"))
}

test "nervous people who hold a calm hand cross quietly, and each of them scores" {
  set_time_limit(120s)
  tab = evening_under_way(2)
  drag_between(tab, freezer, calm)
  drag_between(tab, bolter, calm)
  drag_between(tab, calm, bakery)
  wait(18s)
  expect figures(tab) == ["70", "3", "3", "1:42"]
}

// Finds the green lettering in the road by the bakery, and groups the spots that nearly touch.
fn green_figures(tab: test_tabs.BrowserTab) -> List<List<Vector>> {
  var groups = List<List<Vector>>()
  for i in 0..50 * 25 {
    spot = Vector { x: 14.0 + 0.08 * F64(i % 50), y: 12.7 + 0.08 * F64(i / 50) }
    color = color_at(tab, spot)
    if color.g < 170 or color.g < color.r + 50 { continue }
    touched = groups.filter(group => group.any(other => other.distance_to(spot) < 0.33))
    groups.retain(group => not touched.has(group))
    groups.push(touched.flat_map(group => group) + [spot])
  }

  groups
}

test "a party's points float apart as it arrives, on a wide or a tall screen" {
  set_time_limit(180s)
  tab = evening_under_way(2, width: each(1280, 390))
  drag_between(tab, freezer, calm)
  drag_between(tab, bolter, calm)
  drag_between(tab, calm, bakery)
  wait(14s)
  expect test_tabs.becomes_true(4s, () => figures(tab)[0] == "70")
  expect green_figures(tab).size == 3
}

test "a nervous person who's sent alone panics, is honked at, and still arrives" {
  set_time_limit(120s)
  tab = evening_under_way(2)
  send_straight(tab, bolter)
  expect test_tabs.becomes_true(9s, () => hint(tab).starts_with("Someone has panicked!"))
  wait(10s)
  expect figures(tab)[..3] == ["10", "1", "0"]
}

test "two nervous people can't be paired, and the page says why for a while" {
  tab = evening_under_way(2)
  drag_between(tab, freezer, bolter)
  expect hint(tab).starts_with("Two nervous people")
  wait(4s)
  expect hint(tab) == first_hint
}

test "a route is shown as it's drawn, and dragging back to the pavement calls it off" {
  tab = evening_under_way(2)
  hold(tab, calm, bakery)
  wait(250ms)
  expect hex_at(tab, (calm + bakery) / 2.0) == "#ffffff"
  point_at(tab, calm)
  tab.pointer_up()
  wait(1s)
  expect hint(tab) == first_hint and hex_at(tab, calm) == hat_tip
}

test "a correction takes a walker somewhere else" {
  set_time_limit(120s)
  tab = evening_under_way(2)
  send_straight(tab, calm)
  wait(4s)
  hold(tab, calm + Vector { y: 4.0 }, Vector { x: 23.0, y: 15.0 })
  expect hint(tab).starts_with("Let go to correct them.")
  tab.pointer_up()
  wait(15s)

  // Going straight on would have reached the bakery, for 5 more.
  expect figures(tab)[..3] == ["20", "1", "1"]
}

test "a second finger can't end a drag, and an interrupted one sends nobody" {
  tab = evening_under_way(2)
  (from, to) = (pixel_of(tab, calm), pixel_of(tab, bakery))
  tab.finger_down(css("canvas"), from.x, from.y)
  tab.finger_move(css("canvas"), to.x, to.y)
  tab.finger_down(css("canvas"), 50.0, 300.0, finger: 2)
  tab.finger_up(finger: 2)
  expect hint(tab).starts_with("Let go to start them across.")
  tab.cancel_touch()
  expect hint(tab) == first_hint
}

test "the scoreboard and its buttons fit on a narrow phone" {
  tab = evening_under_way(2, width: each(320, 360), height: 568)
  expect not tab.overflows_horizontally(css("html"))
}

fn clock(tab: test_tabs.BrowserTab) -> Text {
  "{tab.texts(css(".figures dt"))[3]} {figures(tab)[3]}"
}

test "after nightfall the clock counts down the time to finish, and fits a narrow phone" {
  set_time_limit(180s)
  tab = evening_under_way(2, width: 320, height: 568)
  wait(117s)
  send_straight(tab, calm)
  expect clock(tab) == "Daylight 0:03"
  wait(5s)
  expect clock(tab) == "To finish 0:43"
  expect not tab.overflows_horizontally(css("html"))
  labels = tab.bounding_boxes(css(".figures dt"))
  expect labels.all(label => label.height == labels[0].height)
  wait(10s)
  expect hint(tab).starts_with("Evening no. 2.")
  expect figures(tab)[1] == "1" and clock(tab) == "Daylight 0:00"
}

test "pausing stops the clock" {
  tab = evening_under_way(2)
  tab.click("Pause")
  wait(5s)
  tab.click("Keep going")
  wait(1s)
  expect figures(tab)[3] == "1:59"
}

// Whether all of something is in the part of its card that shows, and clear of the card's button.
fn is_in_view(tab: test_tabs.BrowserTab, target: Str, card: Str) -> Bool {
  (box, frame) = (tab.bounding_box(css("{card} {target}")), tab.bounding_box(css(card)))
  box.y >= max(frame.y, 0.0) and box.y + box.height <= tab.bounding_box(css("{card} .primary")).y
}

test "on a low screen the pause card opens at its top, and P or Enter resumes" {
  tab = evening_under_way(2, width: 800, height: 360)
  tab.press("p")
  wait(2s)
  expect is_in_view(tab, "h2", ".pause-card") and is_in_view(tab, "li:first-child", ".pause-card")
  tab.press(each("p", "enter"))
  expect not tab.is_visible("Paused")
  wait(1s)
  expect figures(tab)[3] == "1:59"
}

test "on any screen, each card opens at its top with its button in view and ready for Enter" {
  set_time_limit(120s)
  (width, height) = each((800, 360), (568, 320), (320, 480), (390, 800), (1280, 560))
  tab = test_tabs.open_blank_tab()
  tab.resize(width, height)
  tab.visit("/")
  for (card, title) in [(".title-card", "h1"), (".pause-card", "h2")] {
    wait(500ms)
    button = tab.bounding_box(css("{card} .primary"))
    expect is_in_view(tab, title, card) and button.y + button.height <= F64(height)
    tab.press("enter")
    expect not tab.is_visible(css(card))
    tab.press("p")
  }
}

test "a day that's reached with the keys scrolls clear of the title's buttons" {
  tab = open_tab("/")
  tab.resize(568, 320)
  wait(500ms)
  tab.press("shift+tab")
  wait(500ms)
  expect tab.is_focused("Monday, 0 of 3 stars") and is_in_view(tab, ".week :focus", ".title-card")
}

test "P both pauses and resumes, once for each press, however long it's held" {
  tab = evening_under_way(2)
  for is_paused in [true, false, true, false] {
    tab.key_down("p")
    for _ in 0..3 {
      expect tab.is_visible("Paused") == is_paused
      tab.key_repeat("p")
    }

    tab.key_up("p")
  }
}

test "walkers and scooters are drawn where the rules have them" {
  tab = open_tab("/?evening=2")
  tab.click("Step off the curb")
  tab.click("Pause")
  wait(100ms)
  street = Round(2).street
  for walker in street.walkers {
    expect hex_at(tab, walker.position())
      == if walker.mind.temper.is_calm { hat_tip } else { "#241a1e" }
  }

  helmets = ["#d8d4cf", "#b5524a", "#6d8fc0", "#1d1c24"]
  in_view = street.traffic.riders.filter(rider => 1.0 < rider.position.x < 31.0)
  expect in_view.size > 15
  for rider in in_view { expect hex_at(tab, rider.position) == helmets[rider.id % 4] }
}

test "a rider who honks is shown honking" {
  set_time_limit(120s)
  var round = Round(2)
  round.send(4, [bolter + Vector { y: 3.0 }])
  while round.street.honks.is_empty() { round.tick() }
  (id, honked_at) = (round.street.honks[0].rider.id, round.ticks)

  // The label is over the place where the rider has got to half a second later.
  run_to(edit round, honked_at + 15)
  rider = round.street.traffic.riders.first_where(other => other.id == id) else panic("gone")
  label = rider.position + Vector { y: -0.98 }

  tab = open_tab("/?evening=2")
  tab.click("Step off the curb")
  send_straight(tab, bolter)
  wait(1s * (honked_at - 6) / 30)
  expect hex_at(tab, label) != "#ff8a70"
  wait(700ms)
  expect hex_at(tab, label) == "#ff8a70"
}

fn brightness(color: test_tabs.TestColor) -> Int { color.r + color.g + color.b }

test "a round ends in a picture of its crossings, which can be saved, and the best score is kept" {
  set_time_limit(180s)
  tab = evening_under_way(2, width: 960, height: 600)
  send_straight(tab, calm)
  send_straight(tab, bolter)
  wait(121s)
  expect figures(tab) == ["25", "2", "0", "0:00"]
  expect hint(tab) == "Evening no. 2. 2 honks. Your best score is 25."
  expect tab.name_of(css("canvas")) == "A long exposure of the traffic parting around 2 crossings"

  // The strip beside the curb is lit only where someone crossed it.
  unlit = brightness(color_at(tab, Vector { x: 20.0, y: 3.25 }))
  for x in [calm.x, bolter.x] {
    expect brightness(color_at(tab, Vector { x, y: 3.25 })) > unlit + 40
  }

  save_picture(tab)
  file = tab.downloads()[0]
  expect file.name == "walk-slowly-evening-2.png" and file.body[1..4] == "PNG".bytes

  tab.click("Retry")
  expect figures(tab) == ["0", "0", "0", "2:00"]
  wait(121s)
  expect hint(tab) == "Evening no. 2. 0 honks. Your best score is 25."
  expect tab.name_of(css("canvas")) == "A long exposure of the traffic parting around 0 crossings"
  expect tab.stored(:local, "best-score") == "25"
}

test "muting is remembered" {
  tab = evening_under_way(2)
  tab.click("Mute")
  tab.reload()
  tab.click("Step off the curb")
  tab.click("Unmute")
  expect tab.is_visible("Mute")
}

test "a party can be made and sent with the keys alone" {
  set_time_limit(120s)
  tab = evening_under_way(2)
  tab.press("g")
  expect hint(tab) == first_hint
  for key in ["right", "right", "left"] { tab.press(key) }
  expect hint(tab) == "A walker who freezes alone. Press H to hold hands, or G to go."
  tab.press("h")
  tab.press("h")
  expect hint(tab) == "A party of 3. Press G to go."
  tab.press("g")
  wait(18s)
  expect figures(tab) == ["70", "3", "3", "1:42"]
}

test "a drag that's called off by Escape, or by a pause, sends nobody" {
  tab = evening_under_way(2)
  hold(tab, calm, bakery)
  if each(true, false) { tab.press("p") }
  tab.press("escape")
  tab.pointer_up()
  expect hint(tab) == first_hint
}

test "random use never breaks the page" {
  set_time_limit(120s)
  evening_under_way(2, width: 640, height: 480).run_random_steps(25)
}

test "the first bus is announced at the east end of the westbound lane" {
  set_time_limit(120s)
  tab = evening_under_way(2)
  label = Vector { x: 30.2, y: 6.5 }
  expect hex_at(tab, label) != "#ffc53d"
  wait(19s)
  expect test_tabs.becomes_true(5s, () => hex_at(tab, label) == "#ffc53d")
}

test "the second bus is announced even while the first is still held up" {
  set_time_limit(180s)
  tab = evening_under_way(2, width: 960, height: 600)

  // This lasts until the second bus is 6 seconds off.
  hold_up_the_first_bus(tab, 31)
  expect hex_at(tab, Vector { x: 1.8, y: 10.9 }) == "#ffc53d"
}

// Whether one of a route's green dots lies between two points.
fn has_dot(tab: test_tabs.BrowserTab, from: Vector, to: Vector) -> Bool {
  colors = List.filled_by(12, i => color_at(tab, from + (to - from) * (F64(i) / 12.0)))
  colors.any(color => color.g > color.r + 40)
}

test "a route that's been given stays dotted on the road, with its bend" {
  tab = evening_under_way(2)
  hold(tab, calm, calm + Vector { x: 5.0, y: 5.0 })
  point_at(tab, calm + Vector { y: 13.2 })
  tab.pointer_up()
  tab.press("p")
  wait(250ms)
  expect has_dot(tab, calm + Vector { x: 0.95, y: 0.95 }, calm + Vector { x: 1.3, y: 1.3 })
  expect not has_dot(tab, calm + Vector { y: 0.95 }, calm + Vector { y: 1.45 })
}

// Whether the road looks green, red or neither, to each side of a walker and just ahead of them.
// The spots are clear of the walker's own halo, and of the dots of their route.
fn tints_round(tab: test_tabs.BrowserTab, at: Vector) -> List<Text> {
  [Vector { x: -0.75 }, Vector { x: 0.1, y: 0.85 }, Vector { x: 0.75 }].map(offset => {
    color = color_at(tab, at + offset)
    if color.g > color.r + 30 { "green" } else if color.r > color.g + 30 { "red" } else { "none" }
  })
}

test "a steady walker's fan is narrow and green, and a correction makes it wide and red" {
  set_time_limit(120s)
  tab = open_evening(2)
  send_straight(tab, calm)
  wait(5s)
  at = Vector { x: calm.x, y: 7.3 }
  expect tints_round(tab, at) == ["none", "green", "none"]
  drag_between(tab, at, at + Vector { y: 4.0 })
  wait(750ms)
  expect tints_round(tab, at) == ["red", "red", "red"]
}
