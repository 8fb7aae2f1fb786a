// The sentence under the street, which says whatever is most useful just now.
import ./choice { nearest_host }
import ./drag { Intent }
import ./mind { Temper }
import ./party { Refusal, members_with }
import ./rider { Flow }
import ./round { Round }
import ./walker { Walker }

pub table explain(refusal: Refusal) -> Str {
  :already_together => "They're already together."
  :already_crossing => "It's too late to join them. They've set out."
  :given_up         => "It's too late to join them. They've given up."
  :other_curb       => "They're on different curbs."
  :nobody_calm      => "Two nervous people can't steady each other. Find a straw hat."
  :too_many         => "That's too many. Someone in green leads two others, and an elder in blue four."
}

pub fn about_drag(intent: Intent) -> Text {
  match intent {
    :nothing => "Draw a line toward the far curb, or let go to change nothing."
    :send => "Let go to start them across. Riders can't see this line."
    :correct => "Let go to correct them. They'll stop to listen, and surprise the traffic."
    :join(_) => "Let go to have them hold hands."
    :refused(_, why) => explain(why)
  }
}

table describe(temper: Temper) -> Str {
  :calm    => "A calm walker"
  :elder   => "A slow, calm elder"
  :freezer => "A walker who freezes alone"
  :bolter  => "A walker who bolts alone"
}

pub fn about_choice(walkers: [Walker], id: Int) -> Text {
  size = members_with(walkers, id).size
  who: Text = if size > 1 { "A party of {size}" } else { describe(walkers[id].mind.temper) }
  pairing = if nearest_host(walkers, id) is none { "" } else { "H to hold hands, or " }
  "{who}. Press {pairing}G to go."
}

pub fn about_round(round: Round) -> Text {
  walkers = round.street.walkers
  if round.is_night() {
    return "Night has fallen. Those who have set out can finish."
  }

  if walkers.any(walker => walker.mind.mood.is_panic) {
    return "Someone has panicked! Next time, drag them onto a straw hat first."
  }

  if Flow.all.any(flow => round.warns_of_bus(flow)) {
    return "A bus is coming, and it can't swerve. Keep its lane clear."
  }

  if not walkers.any(walker => walker.mind.plan is :cross(_)) {
    return "Drag someone in a straw hat across the road."
  }

  if not walkers.any(walker => walker.mind.plan is :follow(_, _)) {
    return "Drag a nervous person onto a straw hat, and then send them together."
  }

  if walkers.count(walker => walker.is_on_road() and walker.mind.plan is :cross(_)) > 3 {
    return "The scooters are running out of room. Send fewer parties, and larger ones."
  }

  "Walk slowly. Keep going. The scooters will find the gap."
}
