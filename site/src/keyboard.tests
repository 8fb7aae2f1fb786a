// A test's browser has only a US keyboard, so these make the events of other layouts by hand.
fn order_on(event: KeyEvent) -> Order? {
  var keys = shortcuts.Listener()
  order_among(commands, event, edit keys)
}

fn order_for(key: Str, code: Str, ctrl: Bool = false) -> Order? {
  order_on(KeyEvent { key, code, ctrl })
}

test "on a Russian layout the keys in the places of H, G, P and M work, unless Ctrl is held" {
  (key, code, order) = each(
    ("р", "KeyH", Order.pair),
    ("п", "KeyG", Order.send),
    ("з", "KeyP", Order.pause),
    ("ь", "KeyM", Order.mute),
  )
  expect order_for(key, code) == order and order_for(key, code, ctrl: true) is none
}

test "on a French layout the key that types m mutes, and the one in M's place doesn't" {
  expect order_for("m", "Semicolon") == :mute and order_for(",", "KeyM") is none
}

// Each place on a US keyboard that's tried, and what it types without Shift and with it.
fn us_keys() -> List<(Text, Text, Text)> {
  letters = List.filled_by(26, i => "{Char(u8(65 + i))}")
  letters.map(letter => ("Key{letter}", letter.lower_ascii(), letter))
    + [("Semicolon", ";", ":"), ("Digit2", "2", "@")]
}

test "a key that types anything outside ASCII acts as the US key in its place, whatever is held" {
  (shift, ctrl, alt, meta) =
    (each(false, true), each(false, true), each(false, true), each(false, true))
  for (code, plain, shifted) in us_keys() {
    us = KeyEvent { key: if shift { shifted } else { plain }, code, shift, ctrl, alt, meta }
    for key in ["р", "Р", "η", "י", "ا", "\u{0e49}", "ü", "µ", "لا"] {
      expect order_on(KeyEvent { ..us, key }) == order_on(us)
    }
  }
}

test "any other key goes by what it types, wherever it is" {
  (key, order) = each(
    ("h", some(Order.pair)),
    ("G", some(Order.send)),
    ("Escape", some(Order.cancel)),
    ("d", none),
    (",", none),
    ("Dead", none),
  )
  for (code, _, _) in us_keys() { expect order_for(key, code) == order }
}
