// The week, as it's played on the page.
import test_tabs { BrowserTab, css, open_tab, wait }
import ./helpers { run_to }
import ./pages {
  drag_between, fall_in_step, figures, hint, hold, open_title, open_wednesday, play_plainly,
  point_at, save_picture, send_everyone, two_stars_on, wait_ticks,
}

with test_tabs

// Each day's stars as the title draws them, or "locked".
fn week(tab: BrowserTab) -> List<Text> {
  List.filled_by(5, i => {
    button = ".week li:nth-child({i + 1}) button"
    if tab.is_disabled(css(button)) { "locked" } else { tab.texts(css("{button} .star")).join("") }
  })
}

fn goals(tab: BrowserTab) -> List<Text> { tab.texts(css(".goals li")) }
fn choices(tab: BrowserTab) -> List<Text> { tab.texts(css(".choices button")) }

// Nothing runs off the side of the screen, and the ending's buttons are above its foot.
fn fits(tab: BrowserTab, width: Int, height: Int) -> Bool {
  tab.resize(width, height)
  wait(250ms)
  (picture, footer) = (tab.bounding_box(css("canvas")), tab.bounding_box(css("footer.bar")))
  not tab.overflows_horizontally(css("html"))
    and tab.bounding_box(css("header")).y >= 0.0
    and picture.y + picture.height <= footer.y + 1.0
    and footer.y + footer.height <= F64(height) + 1.0
}

const first_visit: List<Text> = ["☆☆☆", "locked", "locked", "locked", "locked"]

test "on a first visit only Monday is open, and stepping off the curb starts it" {
  set_time_limit(180s)
  tab = open_title()
  expect week(tab) == first_visit
  expect tab.texts(css(".week b")) == ["Monday", "Tuesday", "Wednesday", "Thursday", "Friday"]
  expect tab.texts(css(".week small"))[2] == "Full traffic. People wait 25 seconds."
  tab.click("Step off the curb")
  expect tab.texts(css(".figures dt")) == ["Score", "Across", "Quietly", "Daylight"]
  expect figures(tab) == ["0/500", "0/20", "0/15", "1:00"]

  wait(59s)
  expect figures(tab)[3] == "0:01"
  wait(1500ms)
  expect hint(tab) == "Monday. 0 honks. 0 gave up."
  expect goals(tab) == ["☆ Across missed", "☆ Quietly missed", "☆ Score missed"]
  expect choices(tab) == ["Save", "The week", "Retry"] and tab.is_focused("Retry")

  save_picture(tab)
  expect tab.downloads()[0].name == "walk-slowly-monday.png"
  tab.click("The week")
  expect week(tab) == first_visit and tab.is_focused("Step off the curb")
}

test "the first crossing in README.md scores 50, whether it's made early or late" {
  set_time_limit(120s)
  tab = open_title()
  tab.click("Step off the curb")
  wait(each(1s, 10s, 30s))
  (yellow, hat) = (Vector { x: 25.5, y: 2.1 }, Vector { x: 29.3, y: 2.1 })
  drag_between(tab, yellow, hat)
  wait(2s)
  drag_between(tab, hat, Vector { x: 26.5, y: 17.4 })
  wait(14s)
  expect figures(tab)[..2] == ["50/500", "2/20"]
}

test "stepping off the curb starts the latest open day, and keys or a click start any other" {
  tab = open_title(passed: 3)
  expect week(tab) == ["★★☆", "★★☆", "★★☆", "☆☆☆", "locked"]
  tab.click("Step off the curb")
  expect figures(tab) == ["0/900", "0/46", "0/26", "2:00"]

  tab.reload()
  tab.click("Wednesday, 2 of 3 stars")
  expect figures(tab) == ["0/880", "0/42", "0/26", "2:00"]

  tab.reload()
  for key in ["shift+tab", "shift+tab", "shift+tab", "enter"] { tab.press(key) }
  expect figures(tab) == ["0/700", "0/30", "0/22", "1:30"]
}

test "saved stars that can't be read count as none" {
  tab = open_title(passed: 2)
  tab.store(:local, "stars", each("nonsense", "7", `{"earned":[{"day":"sunday","goal":"score"}]}`))
  tab.reload()
  expect week(tab) == first_visit
}

test "stepping off the curb starts Monday if the address's evening isn't a number" {
  tab = open_title(address: "/?evening=abc")
  tab.click("Step off the curb")
  expect figures(tab) == ["0/500", "0/20", "0/15", "1:00"]
}

test "a free evening has no goals, whatever stars there are" {
  tab = open_title(passed: each(0, 5))
  tab.click("Free evening")
  expect figures(tab) == ["0", "0", "0", "2:00"]
}

test "plain play on Monday earns three stars, which outlast a reload and a worse round" {
  set_time_limit(240s)
  tab = open_title()
  tab.store(:local, "best-score", "40")
  tab.click("Step off the curb")
  play_plainly(tab, Round.on(:monday), 1700)
  wait(25s)
  expect figures(tab) == ["590/500", "28/20", "25/15", "0:00"]
  expect goals(tab)
    == ["★ Across met, new star", "★ Quietly met, new star", "★ Score met, new star"]
  expect fits(tab, 320, 480) and fits(tab, 568, 320) and fits(tab, 800, 600) and fits(tab, 640, 480)

  tab.reload()
  expect week(tab) == ["★★★", "☆☆☆", "locked", "locked", "locked"]
  tab.set_frame_rate(4)
  tab.click("Monday, 3 of 3 stars")
  wait(61s)
  expect goals(tab) == ["★ Across missed", "★ Quietly missed", "★ Score missed"]
  expect choices(tab) == ["Save", "The week", "Retry", "Next day"] and tab.is_focused("Next day")
  tab.click("Next day")
  expect figures(tab) == ["0/700", "0/30", "0/22", "1:30"]
  tab.reload()
  expect week(tab)[0] == "★★★" and tab.stored(:local, "best-score") == "40"
}

test "the address can name evening 2, where plain play scores 905 and changes no star" {
  set_time_limit(240s)
  tab = open_title(address: "/?evening=2", passed: 1)
  tab.store(:local, "best-score", "1200")
  tab.click("Step off the curb")
  play_plainly(tab, Round(2), 3500)
  wait(30s)
  expect figures(tab)[0] == "905"
  expect hint(tab) == "Evening no. 2. 36 honks. Your best score is 1200."
  expect tab.stored(:local, "stars") == two_stars_on([:monday]) and goals(tab).is_empty()
  expect choices(tab) == ["Save", "The week", "Retry", "Another evening"] and fits(tab, 320, 480)

  tab.click("Another evening")
  tab.press("p")
  tab.click("The week")
  tab.click("Step off the curb")
  expect figures(tab) == ["0", "0", "0", "2:00"]
}

fn briefing(tab: BrowserTab) -> Text { tab.texts(css(".briefing")).join("") }

test "the pause card gives a day's goals and patience" {
  tab = open_title(passed: 3)
  tab.click("Step off the curb")
  tab.press("p")
  expect briefing(tab)
    .starts_with("Thursday's goals: 46 across, 26 quietly and 900 points. Patience is 20 seconds")
  tab.click("The week")
  expect tab.is_focused("Step off the curb")
  tab.click("Monday, 2 of 3 stars")
  tab.press("p")
  expect briefing(tab)
    == "Monday's goals: 20 across, 15 quietly and 500 points. Patience is endless."
  tab.click("The week")
  tab.click("Free evening")
  tab.press("p")
  expect tab.is_visible("Paused") and briefing(tab) == ""
}

test "the pause card says that the bus gives way, on a day and in a free evening" {
  tab = open_title(passed: 1)
  tab.click(each("Tuesday, 0 of 3 stars", "Free evening"))
  tab.press("p")
  expect tab.has_text(css(".pause-card"), "The bus gives way to an elder.")
}

test "a round that has reached every goal earns nothing if it's abandoned" {
  set_time_limit(180s)
  tab = open_title(width: 320, height: 568)
  tab.click("Step off the curb")
  play_plainly(tab, Round.on(:monday), 1700)
  expect test_tabs.becomes_true(20s, () => figures(tab)[0].starts_with("5"))
  expect not tab.overflows_horizontally(css("html"))
  tab.press("p")
  expect figures(tab)[..3] == ["500/500", "24/20", "21/15"] and tab.is_visible("Paused")
  tab.click("The week")
  wait(20s)
  expect week(tab) == first_visit and tab.stored(:local, "stars") is none
}

// Sends everyone off alone, soon after they turn up, until the round is over.
fn rush(tab: BrowserTab) {
  send_everyone(tab)
  while goals(tab).is_empty() {
    wait(2s)
    for key in ["right", "g"] { tab.press(key) }
  }
}

test "stars that are earned in two open tabs add up" {
  set_time_limit(300s)
  (first, second) = (open_title(passed: 1), open_title())
  second.hide()
  first.click("Step off the curb")
  rush(first)
  expect goals(first) == ["★ Across met, new star", "☆ Quietly missed", "☆ Score missed"]
  expect not choices(first).has("Next day")

  second.show()
  second.click("Step off the curb")
  play_plainly(second, Round.on(:tuesday), 1500)
  wait(41s)
  expect figures(second) == ["515/700", "26/30", "22/22", "0:00"]
  expect goals(second) == ["★ Across missed", "★ Quietly met, new star", "☆ Score missed"]
  expect choices(second).has("Next day")
  for tab in [first, second] {
    tab.reload()
    expect week(tab) == ["★★☆", "★★☆", "☆☆☆", "locked", "locked"]
  }
}

test "a star comes back if a tab that saved at the same moment wrote over it" {
  set_time_limit(180s)
  tab = open_title()
  tab.click("Step off the curb")
  rush(tab)
  expect goals(tab)[0] == "★ Across met, new star"
  tab.store(:local, "stars", `{"earned":[{"day":"tuesday","goal":"score"}]}`)
  wait(250ms)
  tab.reload()
  expect week(tab)[0].starts_with("★")
  expect tab.stored(:local, "stars")?.contains("tuesday") == true
}

test "Friday's second star finishes the week, and counts one that this tab hadn't heard of" {
  set_time_limit(240s)
  tab = open_title(passed: 4)
  tab.click("Step off the curb")
  saved = two_stars_on([:thursday]).replace("[", `[{"day":"friday","goal":"score"},`)
  tab.store(:local, "stars", saved, is_heard: false)
  rush(tab)
  expect goals(tab) == ["★ Across met, new star", "☆ Quietly missed", "★ Score missed"]
  expect hint(tab).ends_with("0 gave up. You've finished the week!")
  expect choices(tab) == ["Save", "The week", "Retry"] and fits(tab, 320, 480)
  tab.click("Retry")
  expect figures(tab) == ["0/850", "0/50", "0/22", "2:00"]
}

test "a drag is called off when its party gives up, but not if it's let go in time" {
  set_time_limit(240s)
  is_in_time = each(false, true)
  (tab, places) = open_wednesday()
  wait_ticks(170)
  drag_between(tab, places[0], places[7])
  wait_ticks(705)

  // By now, in tick 885, they've lined up where one of them stood.
  var twin = Round.on(:wednesday)
  run_to(edit twin, 180)
  twin.join(0, 7)
  at = places[leader_of(twin.street.walkers, 0)]
  hold(tab, at, at + Vector { y: 4.0 })
  expect hint(tab).starts_with("Let go to start them across.")
  if not is_in_time { wait_ticks(5) }
  expect tab.is_visible(css("canvas.holding")) == is_in_time
  tab.pointer_up()
  tab.set_frame_rate(4)
  wait(20s)
  expect figures(tab)[1] == if is_in_time { "2/42" } else { "0/42" }
}

test "when nothing is done on Wednesday, the ending says that 46 gave up" {
  set_time_limit(180s)
  tab = open_title(passed: 2)
  tab.click("Step off the curb")
  wait(121s)

  // The honk is at a newcomer who's hurrying up to the curb.
  expect hint(tab) == "Wednesday. 1 honk. 46 gave up."
}

test "a pair whose line is drawn in many small moves is across on time, though a bus stops for them" {
  set_time_limit(180s)
  tab = open_title(passed: 4)
  tab.click("Step off the curb")
  fall_in_step(tab)
  wait_ticks(410)
  (leader, stall) = (Vector { x: 17.9, y: 15.9 }, Vector { x: 26.5, y: 2.0 })
  drag_between(tab, Vector { x: 2.7, y: 15.9 }, leader)
  hold(tab, leader, leader)
  for move in 1..=40 {
    point_at(tab, leader + (stall - leader) * (F64(move) / 40.0))
  }

  tab.pointer_up()
  wait_ticks(750)
  expect figures(tab) == ["25/850", "2/50", "0/22", "1:21"]
}
