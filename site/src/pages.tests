// Helpers for page tests, which give positions in the street's meters.
import test_tabs { BrowserTab, TestColor, css, open_tab, role, wait }
import ./autoplay
import ./choice { next_waiting }
import ./day { Day }
import ./helpers { places_in, run_to }
import ./party { is_waiting, leader_of }
import ./round { Round }
import ./vector { Vector }

// These people are waiting on the north curb when evening 2 begins. The first two want bread.
pub const calm = Vector { x: 17.9, y: 2.1 }
pub const freezer = Vector { x: 6.5, y: 2.1 }
pub const bolter = Vector { x: 10.3, y: 2.1 }
pub const bakery = Vector { x: 16.0, y: 15.3 }

pub const first_hint = "Drag someone in a straw hat across the road."

// The color at the very middle of a straw hat.
pub const hat_tip = "#b08f4d"

// What's saved once each of these days has its stars for Across and Quietly.
pub fn two_stars_on(days: [Day]) -> Text {
  earned = days.flat_map(
    day => ["across", "quietly"].map(goal => "\{\"day\":\"{day.name}\",\"goal\":\"{goal}\"}")
  )
  "\{\"earned\":[{earned.join(",")}]}"
}

pub fn open_title(
  address: Str = "/",
  passed: Int = 0,
  width: Int = 640,
  height: Int = 480,
) -> BrowserTab {
  tab = open_tab(address)
  if passed > 0 { tab.store(:local, "stars", two_stars_on(Day.all[..passed])) }
  tab.resize(width, height)
  tab.set_frame_rate(4)
  tab
}

// The round has begun, and has yet to have its first tick.
pub fn open_evening(number: Int, width: Int = 1280, height: Int = 800) -> BrowserTab {
  tab = open_tab("/?evening={number}")
  tab.resize(width, height)
  tab.set_frame_rate(4)
  tab.click("Step off the curb")
  tab
}

// The same, a quarter of a second later, when the street has moved for one frame.
pub fn evening_under_way(number: Int, width: Int = 1280, height: Int = 800) -> BrowserTab {
  tab = open_evening(number, width: width, height: height)
  wait(250ms)
  tab
}

pub fn pixel_of(tab: BrowserTab, point: Vector) -> Vector {
  box = tab.bounding_box(css("canvas"))
  if box.width > box.height { return point * (box.width / 32.0) }
  Vector { x: 18.0 - point.y, y: point.x } * (box.width / 18.0)
}

pub fn point_at(tab: BrowserTab, point: Vector) {
  pixel = pixel_of(tab, point)
  tab.point_at(css("canvas"), pixel.x, pixel.y)
}

pub fn hold(tab: BrowserTab, from: Vector, to: Vector) {
  point_at(tab, from)
  tab.pointer_down()
  point_at(tab, to)
}

pub fn drag_between(tab: BrowserTab, from: Vector, to: Vector) {
  hold(tab, from, to)
  tab.pointer_up()
}

// Drags whoever is waiting at this place a little way toward the far curb.
pub fn send_straight(tab: BrowserTab, from: Vector) {
  drag_between(tab, from, from + Vector { y: if from.y < 9.0 { 3.0 } else { -3.0 } })
}

pub fn color_at(tab: BrowserTab, point: Vector) -> TestColor {
  pixel = pixel_of(tab, point)
  tab.color_at(css("canvas"), pixel.x, pixel.y)
}

// The color as it's written in CSS.
pub fn hex_at(tab: BrowserTab, point: Vector) -> Text {
  color = color_at(tab, point)
  "#{color.r.hex(2)}{color.g.hex(2)}{color.b.hex(2)}"
}

pub fn figures(tab: BrowserTab) -> List<Text> { tab.texts(css(".figures dd")) }
pub fn hint(tab: BrowserTab) -> Text { tab.texts(role(:status)).join("") }

// Sends the six people who are there at the start, each alone.
pub fn send_everyone(tab: BrowserTab) {
  for _ in 0..6 {
    tab.press("right")
    tab.press("g")
  }
}

// In evening 2, sends `calm` into the first bus's lane. Corrections, two to a second, then keep
// them there.
pub fn hold_up_the_first_bus(tab: BrowserTab, corrections: Int) {
  wait(26s)
  send_straight(tab, calm)
  wait(4500ms)
  in_lane = Vector { x: calm.x, y: 6.8 }
  for _ in 0..corrections {
    drag_between(tab, in_lane, in_lane + Vector { y: 4.0 })
    wait(500ms)
  }
}

// The browser encodes the picture in real time, which a screenshot takes and a wait doesn't.
pub fn save_picture(tab: BrowserTab) {
  tab.click("Save")
  for _ in 0..100 {
    if tab.downloads().is_empty() { tab.screenshot("ending") }
  }
}

// Takes a round that has just begun to tick 10. From there, each `wait_ticks` is exact. The page's
// clock is left half a tick short, so that rounding can't change how many have passed.
pub fn fall_in_step(tab: BrowserTab) {
  wait(250ms)
  tab.set_frame_rate(15)
  wait(67ms)
  tab.set_frame_rate(6)
}

// `ticks` is a multiple of 5.
pub fn wait_ticks(ticks: Int) { wait(1s * ticks / 30) }

// Evening 2 at a tick that's a multiple of 5, if nothing is done, and where each walker then is.
pub fn evening_2_at(tick: Int) -> (BrowserTab, List<Vector>) {
  var twin = Round(2)
  run_to(edit twin, tick)
  tab = open_evening(2, width: 640, height: 480)
  fall_in_step(tab)
  wait_ticks(tick - 10)
  (tab, places_in(twin))
}

// Wednesday at tick 10, and where people are standing in it by tick 180 if nothing is done.
pub fn open_wednesday() -> (BrowserTab, List<Vector>) {
  var twin = Round.on(:wednesday)
  run_to(edit twin, 180)
  tab = open_title(passed: 2, width: 960, height: 600)
  tab.click("Step off the curb")
  fall_in_step(tab)
  (tab, places_in(twin))
}

// Does with the pointer and the keys whatever plain play does to `round`, which the tab is in step
// with.
fn copy_plain_move(tab: BrowserTab, edit round: Round) {
  before = copy round.street.walkers
  autoplay.play(edit round)
  after = round.street.walkers
  var paired = copy before
  for id, walker in before {
    leader = leader_of(after, id)
    if leader == leader_of(before, id) { continue }
    drag_between(tab, walker.position(), before[leader].position())
    paired[id].mind.follow(leader, 0.0)
  }

  for id, walker in paired {
    if not walker.is_waiting_to_lead() or is_waiting(after, id) { continue }
    var chosen: Int? = none
    while chosen != id {
      chosen = next_waiting(paired, chosen, 1)
      tab.press("right")
    }

    tab.press("g")
  }
}

// The tab has just begun `round`. This plays it plainly, and stops at `last_tick`.
pub fn play_plainly(tab: BrowserTab, take round: Round, last_tick: Int) {
  copy_plain_move(tab, edit round)
  fall_in_step(tab)
  while round.ticks < last_tick {
    wait_ticks(if round.ticks == 0 { 90 } else { 100 })
    run_to(edit round, round.ticks + 100)
    copy_plain_move(tab, edit round)
  }
}
