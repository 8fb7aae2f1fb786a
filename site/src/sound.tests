// What the page gives its speaker to play.
import test_tabs { wait }
import ./pages {
  bolter, calm, hint, hold_up_the_first_bus, open_evening, send_everyone, send_straight,
}

data Silence {}

Silence is Speaker {
  fn play(self, _note: Note) {}
}

with test_tabs, Speaker = Silence {}

fn notes_of(wave: OscillatorType) -> List<Note> {
  Speaker.play.calls.map(call => call.args.note).filter(note => note.wave == wave)
}

test "each honk and each arrival is heard, unless the game is muted" {
  set_time_limit(180s)
  is_silent = each(false, true)
  tab = open_evening(2)
  if is_silent { tab.click("Mute") }
  for walker in [calm, bolter] { send_straight(tab, walker) }
  wait(121s)
  expect hint(tab).starts_with("Evening no. 2. 2 honks.")
  if is_silent {
    expect Speaker.play.calls.is_empty()
  } else {
    // A scooter's horn is two short, high notes.
    horns = notes_of(:sawtooth)
    expect horns.size == 4 and notes_of(:sine).size == 2
    expect horns.all(
      note => note.frequency > 400.0 and note.seconds == 0.3 and note.loudness > 0.01
    )
  }
}

test "a horn that sounds afresh is heard and counted like any other" {
  set_time_limit(180s)

  // In this evening five horns start, and one goes on to a second walker.
  tab = open_evening(25, width: 640, height: 480)
  send_everyone(tab)
  wait(121s)
  expect hint(tab).starts_with("Evening no. 25. 6 honks.") and notes_of(:sawtooth).size == 12
}

test "a bus's horn is heard, and is long and low" {
  set_time_limit(120s)
  tab = open_evening(2, width: 640, height: 480)
  hold_up_the_first_bus(tab, 16)
  expect notes_of(:sawtooth).count(note => note.frequency < 200.0 and note.seconds == 1.0) == 2
}
