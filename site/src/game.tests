// The week, as it's played on the page.
import test_tabs { BrowserTab, css, open_tab, wait }
import ./pages { figures, hint, play_plainly }

with test_tabs

// What's saved once each of these days has its stars for Across and Quietly.
fn two_stars_on(days: [Day]) -> Text {
  earned = days.flat_map(
    day => ["across", "quietly"].map(goal => "\{\"day\":\"{day.name}\",\"goal\":\"{goal}\"}")
  )
  "\{\"earned\":[{earned.join(",")}]}"
}

fn open_title(
  address: Str = "/",
  passed: Int = 0,
  width: Int = 640,
  height: Int = 480,
) -> BrowserTab {
  tab = open_tab(address)
  if passed > 0 { tab.store(:local, "stars", two_stars_on(Day.all[..passed])) }
  tab.resize(width, height)
  tab.set_frame_rate(4)
  tab
}

// Each day's stars as the title draws them, or "locked".
fn week(tab: BrowserTab) -> List<Text> {
  List.filled_by(5, i => {
    button = ".week li:nth-child({i + 1}) button"
    if tab.is_disabled(css(button)) { "locked" } else { tab.texts(css("{button} .star")).join("") }
  })
}

const first_visit: List<Text> = ["☆☆☆", "locked", "locked", "locked", "locked"]

test "on a first visit only Monday is open, and stepping off the curb starts it" {
  tab = open_title()
  expect week(tab) == first_visit
  expect tab.texts(css(".week b")) == ["Monday", "Tuesday", "Wednesday", "Thursday", "Friday"]
  expect tab.texts(css(".week small"))[2] == "Full traffic. People wait 25 seconds."
  tab.click("Step off the curb")
  expect tab.texts(css(".figures dt")) == ["Score", "Across", "Quietly", "Daylight"]
  expect figures(tab) == ["0/500", "0/20", "0/15", "1:00"]
}

test "stepping off the curb starts the latest open day, and keys or a click start any other" {
  tab = open_title(passed: 3)
  expect week(tab) == ["★★☆", "★★☆", "★★☆", "☆☆☆", "locked"]
  tab.click("Step off the curb")
  expect figures(tab) == ["0/900", "0/46", "0/26", "2:00"]

  tab.reload()
  tab.click("Wednesday, 2 of 3 stars")
  expect figures(tab) == ["0/880", "0/42", "0/26", "2:00"]

  tab.reload()
  for key in ["shift+tab", "shift+tab", "shift+tab", "enter"] { tab.press(key) }
  expect figures(tab) == ["0/700", "0/30", "0/22", "1:30"]
}

test "saved stars that can't be read count as none" {
  tab = open_title(passed: 2)
  tab.store(:local, "stars", each("nonsense", "7", `{"earned":[{"day":"sunday","goal":"score"}]}`))
  tab.reload()
  expect week(tab) == first_visit
}

test "a free evening has no goals, whatever stars there are" {
  tab = open_title(passed: each(0, 5))
  tab.click("Free evening")
  expect figures(tab) == ["0", "0", "0", "2:00"]
}

test "plain play on Monday earns three stars, which outlast a reload and a worse round" {
  set_time_limit(240s)
  tab = open_title()
  tab.store(:local, "best-score", "40")
  tab.click("Step off the curb")
  play_plainly(tab, Round.on(:monday), 1700)
  wait(25s)
  expect figures(tab) == ["590/500", "28/20", "25/15", "0:00"]

  tab.reload()
  expect week(tab) == ["★★★", "☆☆☆", "locked", "locked", "locked"]
  tab.set_frame_rate(4)
  tab.click("Monday, 3 of 3 stars")
  wait(61s)
  expect figures(tab) == ["0/500", "0/20", "0/15", "0:00"]
  tab.reload()
  expect week(tab)[0] == "★★★" and tab.stored(:local, "best-score") == "40"
}

test "the evening that the address names plays as it always did, and changes no star" {
  set_time_limit(240s)
  tab = open_title(address: "/?evening=2", passed: 1)
  tab.store(:local, "best-score", "1200")
  tab.click("Step off the curb")
  play_plainly(tab, Round(2), 3500)
  wait(30s)
  expect figures(tab)[0] == "915"
  expect hint(tab) == "Evening no. 2. 31 honks. Your best score is 1200."
  expect tab.stored(:local, "stars") == two_stars_on([:monday])
}
