// A test's browser has only a US keyboard, so these make the events of other layouts by hand.
fn order_for(key: Str, code: Str, ctrl: Bool = false) -> Order? {
  var keys = shortcuts.Listener()
  order_among(commands, KeyEvent { key, code, ctrl }, edit keys)
}

test "on a Russian layout the keys in the places of H, G, P and M work, unless Ctrl is held" {
  (key, code, order) = each(
    ("р", "KeyH", Order.pair),
    ("п", "KeyG", Order.send),
    ("з", "KeyP", Order.pause),
    ("ь", "KeyM", Order.mute),
  )
  expect order_for(key, code) == order and order_for(key, code, ctrl: true) is none
}

test "on a French layout the key that types m mutes, and the one in M's place doesn't" {
  expect order_for("m", "Semicolon") == :mute and order_for(",", "KeyM") is none
}
