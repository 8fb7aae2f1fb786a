// A free evening on the page: dragging, the scoreboard, the cards and the ending.
import test_tabs { css, open_tab, wait }
import ./pages {
  bakery, bolter, calm, color_at, drag_between, evening_under_way, figures, first_hint, freezer,
  hat_tip, hex_at, hint, hold, pixel_of, point_at, save_picture, send_straight,
}
import ./vector { Vector }

with test_tabs

test "a walker who's dragged to their stall scores once, on arriving, on a wide or a tall screen" {
  set_time_limit(120s)
  (width, height) = each((1280, 800), (390, 800))
  tab = evening_under_way(2, width: width, height: height)
  expect figures(tab) == ["0", "0", "0", "2:00"] and hint(tab) == first_hint
  drag_between(tab, calm, bakery)
  wait(11s)
  expect figures(tab) == ["0", "0", "0", "1:49"]
  wait(3s)
  expect figures(tab) == ["25", "1", "1", "1:46"]
  drag_between(tab, bakery + Vector { y: 1.0 }, calm)
  wait(15s)
  expect figures(tab) == ["25", "1", "1", "1:31"]
  expect not tab.overflows_horizontally(css("html"))
}

test "nervous people who hold a calm hand cross quietly, and each of them scores" {
  set_time_limit(120s)
  tab = evening_under_way(2)
  drag_between(tab, freezer, calm)
  drag_between(tab, bolter, calm)
  drag_between(tab, calm, bakery)
  wait(18s)
  expect figures(tab) == ["70", "3", "3", "1:42"]
}

test "a nervous person who's sent alone panics, is honked at, and still arrives" {
  set_time_limit(120s)
  tab = evening_under_way(2)
  send_straight(tab, bolter)
  expect test_tabs.becomes_true(9s, () => hint(tab).starts_with("Someone has panicked!"))
  wait(10s)
  expect figures(tab)[..3] == ["10", "1", "0"]
}

test "two nervous people can't be paired, and the page says why for a while" {
  tab = evening_under_way(2)
  drag_between(tab, freezer, bolter)
  expect hint(tab).starts_with("Two nervous people")
  wait(4s)
  expect hint(tab) == first_hint
}

test "a route is shown as it's drawn, and dragging back to the pavement calls it off" {
  tab = evening_under_way(2)
  hold(tab, calm, bakery)
  wait(250ms)
  expect hex_at(tab, (calm + bakery) / 2.0) == "#ffffff"
  point_at(tab, calm)
  tab.pointer_up()
  wait(1s)
  expect hint(tab) == first_hint and hex_at(tab, calm) == hat_tip
}

test "a correction takes a walker somewhere else" {
  set_time_limit(120s)
  tab = evening_under_way(2)
  send_straight(tab, calm)
  wait(4s)
  hold(tab, calm + Vector { y: 4.0 }, Vector { x: 23.0, y: 15.0 })
  expect hint(tab).starts_with("Let go to correct them.")
  tab.pointer_up()
  wait(15s)

  // Going straight on would have reached the bakery, for 5 more.
  expect figures(tab)[..3] == ["20", "1", "1"]
}

test "a second finger can't end a drag, and an interrupted one sends nobody" {
  tab = evening_under_way(2)
  (from, to) = (pixel_of(tab, calm), pixel_of(tab, bakery))
  tab.finger_down(css("canvas"), from.x, from.y)
  tab.finger_move(css("canvas"), to.x, to.y)
  tab.finger_down(css("canvas"), 50.0, 300.0, finger: 2)
  tab.finger_up(finger: 2)
  expect hint(tab).starts_with("Let go to start them across.")
  tab.cancel_touch()
  expect hint(tab) == first_hint
}

test "the scoreboard and its buttons fit on a narrow phone" {
  tab = evening_under_way(2, width: each(320, 360), height: 568)
  expect not tab.overflows_horizontally(css("html"))
}

fn clock(tab: test_tabs.BrowserTab) -> Text {
  "{tab.texts(css(".figures dt"))[3]} {figures(tab)[3]}"
}

test "after nightfall the clock counts down the time to finish, and fits a narrow phone" {
  set_time_limit(180s)
  tab = evening_under_way(2, width: 320, height: 568)
  wait(117s)
  send_straight(tab, calm)
  expect clock(tab) == "Daylight 0:03"
  wait(5s)
  expect clock(tab) == "To finish 0:43"
  expect not tab.overflows_horizontally(css("html"))
  labels = tab.bounding_boxes(css(".figures dt"))
  expect labels.all(label => label.height == labels[0].height)
  wait(10s)
  expect hint(tab).starts_with("Evening no. 2.")
  expect figures(tab)[1] == "1" and clock(tab) == "Daylight 0:00"
}

test "pausing stops the clock" {
  tab = evening_under_way(2)
  tab.click("Pause")
  wait(5s)
  tab.click("Keep going")
  wait(1s)
  expect figures(tab)[3] == "1:59"
}

// Whether all of something is in the part of its card that shows, and clear of the card's button.
fn is_in_view(tab: test_tabs.BrowserTab, target: Str, card: Str) -> Bool {
  (box, frame) = (tab.bounding_box(css("{card} {target}")), tab.bounding_box(css(card)))
  box.y >= max(frame.y, 0.0) and box.y + box.height <= tab.bounding_box(css("{card} .primary")).y
}

test "on a low screen the pause card opens at its top, and P or Enter resumes" {
  tab = evening_under_way(2, width: 800, height: 360)
  tab.press("p")
  wait(2s)
  expect is_in_view(tab, "h2", ".pause-card") and is_in_view(tab, "li:first-child", ".pause-card")
  tab.press(each("p", "enter"))
  expect not tab.is_visible("Paused")
  wait(1s)
  expect figures(tab)[3] == "1:59"
}

test "on any screen, each card opens at its top with its button in view and ready for Enter" {
  set_time_limit(120s)
  (width, height) = each((800, 360), (568, 320), (320, 480), (390, 800), (1280, 560))
  tab = test_tabs.open_blank_tab()
  tab.resize(width, height)
  tab.visit("/")
  for (card, title) in [(".title-card", "h1"), (".pause-card", "h2")] {
    wait(500ms)
    button = tab.bounding_box(css("{card} .primary"))
    expect is_in_view(tab, title, card) and button.y + button.height <= F64(height)
    tab.press("enter")
    expect not tab.is_visible(css(card))
    tab.press("p")
  }
}

test "a day that's reached with the keys scrolls clear of the title's buttons" {
  tab = open_tab("/")
  tab.resize(568, 320)
  wait(500ms)
  tab.press("shift+tab")
  wait(500ms)
  expect tab.is_focused("Monday, 0 of 3 stars") and is_in_view(tab, ".week :focus", ".title-card")
}

fn brightness(color: test_tabs.TestColor) -> Int { color.r + color.g + color.b }

test "a round ends in a picture of its crossings, which can be saved, and the best score is kept" {
  set_time_limit(180s)
  tab = evening_under_way(2, width: 960, height: 600)
  send_straight(tab, calm)
  send_straight(tab, bolter)
  wait(121s)
  expect figures(tab) == ["25", "2", "0", "0:00"]
  expect hint(tab) == "Evening no. 2. 2 honks. Your best score is 25."
  expect tab.name_of(css("canvas")) == "A long exposure of the traffic parting around 2 crossings"

  // The strip beside the curb is lit only where someone crossed it.
  unlit = brightness(color_at(tab, Vector { x: 20.0, y: 3.25 }))
  for x in [calm.x, bolter.x] {
    expect brightness(color_at(tab, Vector { x, y: 3.25 })) > unlit + 40
  }

  save_picture(tab)
  file = tab.downloads()[0]
  expect file.name == "walk-slowly-evening-2.png" and file.body[1..4] == "PNG".bytes

  tab.click("Retry")
  expect figures(tab) == ["0", "0", "0", "2:00"]
  wait(121s)
  expect hint(tab) == "Evening no. 2. 0 honks. Your best score is 25."
  expect tab.name_of(css("canvas")) == "A long exposure of the traffic parting around 0 crossings"
  expect tab.stored(:local, "best-score") == "25"
}

test "muting is remembered" {
  tab = evening_under_way(2)
  tab.click("Mute")
  tab.reload()
  tab.click("Step off the curb")
  tab.click("Unmute")
  expect tab.is_visible("Mute")
}

test "a drag that's called off by Escape, or by a pause, sends nobody" {
  tab = evening_under_way(2)
  hold(tab, calm, bakery)
  if each(true, false) { tab.press("p") }
  tab.press("escape")
  tab.pointer_up()
  expect hint(tab) == first_hint
}

test "random use never breaks the page" {
  set_time_limit(120s)
  evening_under_way(2, width: 640, height: 480).run_random_steps(25)
}
