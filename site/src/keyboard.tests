import test_tabs { wait }
import ./autoplay { obvious_stroke }
import ./helpers { run_to }
import ./pages {
  drag_between, evening_2_at, evening_under_way, figures, first_hint, hat_tip, hex_at, hint,
  send_straight, wait_ticks,
}
import ./round { Round }

test "a party can be made and sent with the keys alone" with test_tabs {
  set_time_limit(120s)
  tab = evening_under_way(2)
  tab.press("g")
  expect hint(tab) == first_hint
  for key in ["right", "right", "left"] { tab.press(key) }
  expect hint(tab) == "A walker who freezes alone. Press H to hold hands, or G to go."
  tab.press("h")
  tab.press("h")
  expect hint(tab) == "A party of 3. Press G to go."
  tab.press("g")
  wait(18s)
  expect figures(tab) == ["70", "3", "3", "1:42"]
}

test "P both pauses and resumes, once for each press, however long it's held" with test_tabs {
  tab = evening_under_way(2)
  for is_paused in [true, false, true, false] {
    tab.key_down("p")
    for _ in 0..3 {
      expect tab.is_visible("Paused") == is_paused
      tab.key_repeat("p")
    }

    tab.key_up("p")
  }
}

test "the arrows start at the north curb's first person, and go round both ways" with test_tabs {
  first = "A walker who freezes alone. Press H to hold hands, or G to go."
  last = "A calm walker. Press H to hold hands, or G to go."
  tab = evening_under_way(2)
  for (key, expected) in [("left", first), ("left", last), ("right", first)] {
    tab.press(key)
    expect hint(tab) == expected
  }
}

test "M mutes and unmutes, and during a pause M, the arrows and G do nothing" with test_tabs {
  tab = evening_under_way(2)
  tab.press("m")
  expect tab.is_visible("Unmute")
  for key in ["p", "m", "right", "g", "p"] { tab.press(key) }
  expect tab.is_visible("Unmute") and not tab.is_visible("Paused")
  expect hint(tab) == first_hint
  tab.press("m")
  expect tab.is_visible("Mute") and not tab.is_visible("Unmute")
}

test "G sends a party to the stall of whichever of them turned up first" with test_tabs {
  set_time_limit(120s)
  var twin = Round(2)
  run_to(edit twin, 15 * 30)
  expect [2, 9].map(id => twin.street.walkers[id].errand) == [:bread, :tea]
  twin.join(2, 9)
  twin.send(9, obvious_stroke(twin.street.walkers, 9))

  (tab, places) = evening_2_at(15 * 30)
  drag_between(tab, places[2], places[9])
  for _ in places {
    if not hint(tab).starts_with("A party of 2.") { tab.press("right") }
  }

  tab.press("g")
  run_to(edit twin, 39 * 30)
  wait_ticks(24 * 30)

  // Going for tea would score 45 too, so this also looks for the leader's hat at the bread stall.
  leader = twin.street.walkers[9].position()
  expect (leader.x - 16.0).abs() < 1.0 and hex_at(tab, leader) == hat_tip
  expect [2, 9].map(id => twin.street.walkers[id].points()) == [25, 20]
  expect figures(tab)[..3] == ["45", "2", "2"]
}

test "nightfall calls off a choice, and the keys then choose and send nobody" with test_tabs {
  set_time_limit(240s)
  night = "Night has fallen. Those who have set out can finish."
  (tab, places) = evening_2_at(117 * 30)
  send_straight(tab, places[0])
  tab.press("right")
  expect hint(tab).ends_with("G to go.")
  wait_ticks(4 * 30)
  expect hint(tab) == night
  for key in ["right", "g"] {
    tab.press(key)
    expect hint(tab) == night
  }

  wait(20s)
  expect hint(tab).starts_with("Evening no. 2.") and figures(tab) == ["25", "1", "1", "0:00"]
}

// A test's browser has only a US keyboard, so the rest make the events of other layouts by hand.
fn order_on(event: KeyEvent) -> Order? {
  var keys = shortcuts.Listener()
  order_among(commands, event, edit keys)
}

fn order_for(key: Str, code: Str, ctrl: Bool = false) -> Order? {
  order_on(KeyEvent { key, code, ctrl })
}

test "on a Russian layout the keys in the places of H, G, P and M work, unless Ctrl is held" {
  (key, code, order) = each(
    ("р", "KeyH", Order.pair),
    ("п", "KeyG", Order.send),
    ("з", "KeyP", Order.pause),
    ("ь", "KeyM", Order.mute),
  )
  expect order_for(key, code) == order and order_for(key, code, ctrl: true) is none
}

test "on a French layout the key that types m mutes, and the one in M's place doesn't" {
  expect order_for("m", "Semicolon") == :mute and order_for(",", "KeyM") is none
}

// Each place on a US keyboard that's tried, and what it types without Shift and with it.
fn us_keys() -> List<(Text, Text, Text)> {
  letters = List.filled_by(26, i => "{Char(u8(65 + i))}")
  letters.map(letter => ("Key{letter}", letter.lower_ascii(), letter))
    + [("Semicolon", ";", ":"), ("Digit2", "2", "@")]
}

test "a key that types anything outside ASCII acts as the US key in its place, whatever is held" {
  (shift, ctrl, alt, meta) =
    (each(false, true), each(false, true), each(false, true), each(false, true))
  for (code, plain, shifted) in us_keys() {
    us = KeyEvent { key: if shift { shifted } else { plain }, code, shift, ctrl, alt, meta }
    for key in ["р", "Р", "η", "י", "ا", "\u{0e49}", "ü", "µ", "لا"] {
      expect order_on(KeyEvent { ..us, key }) == order_on(us)
    }
  }
}

test "a key that types ASCII, or has a name such as Escape, goes by that wherever it is" {
  (key, order) = each(
    ("h", some(Order.pair)),
    ("G", some(Order.send)),
    ("Escape", some(Order.cancel)),
    ("d", none),
    (",", none),
    ("Dead", none),
  )
  for (code, _, _) in us_keys() { expect order_for(key, code) == order }
}
