// The keys, and what each of them does.
import widgets/shortcuts { Command }
import ./game
import ./sound

pub type Order = previous | next | pair | send | cancel | pause | mute

pub const commands: List<Command<Order>> = [
  Command { id: Order.previous, label: "Choose the previous person", keys: "left" },
  Command { id: Order.next, label: "Choose the next person", keys: "right" },
  Command { id: Order.pair, label: "Hold the nearest free hand", keys: "h" },
  Command { id: Order.send, label: "Go", keys: "g" },
  Command { id: Order.cancel, label: "Call off a drag or a choice", keys: "escape" },
  Command { id: Order.pause, label: "Pause or resume", keys: "p" },
  Command { id: Order.mute, label: "Sound on or off", keys: "m" },
]

var listener = shortcuts.Listener()

// While the game is paused, only the key that resumes it works.
pub fn press(event: KeyEvent) {
  if game.phase is :title | :finished { return }
  heard = commands.filter(command => game.phase == :playing or command.id == :pause)
  order = order_among(heard, event, edit @listener) else return

  // A held key would flick the pause card open and shut.
  if not (order == :pause and event.repeat) { obey(order) }
}

fn order_among(heard: [Command<Order>], event: KeyEvent, edit keys: shortcuts.Listener) -> Order? {
  keys.press(in_ascii(event), heard)
}

// A key that types something outside ASCII stands for the letter in its place on a US keyboard. No
// command is on a digit or a sign, so those places need nothing.
fn in_ascii(event: KeyEvent) -> KeyEvent {
  if event.key.bytes.is_ascii() { return event }
  letter = event.code.strip_prefix("Key") else return event
  KeyEvent { ..event, key: if event.shift { letter } else { letter.lower_ascii() } }
}

fn obey(order: Order) {
  match order {
    :previous => game.choose(-1)
    :next => game.choose(1)
    :pair => game.pair_chosen()
    :send => game.send_chosen()
    :cancel => game.call_off()
    :pause => if game.phase == :paused { game.resume() } else { game.pause() }
    :mute => sound.toggle()
  }
}
