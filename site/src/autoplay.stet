// A plain way to play, which runs the street behind the title and plays whole rounds in tests.
import ./party { members_with }
import ./road { road_width }
import ./round { Round }
import ./vector { Vector }
import ./walker { Walker }

const ticks_between_moves = 100

// A stroke to the stall that someone in the party wants, or else straight across.
pub fn obvious_stroke(walkers: [Walker], id: Int) -> List<Vector> {
  errands = members_with(walkers, id).filter_map(member => walkers[member].errand)
  stall = errands.first() else return []
  [walkers[id].home.point(stall.x, road_width)]
}

// Now and then, this sends off a calm walker with as many nervous ones as they can take.
pub fn play(edit round: Round) {
  if round.ticks % ticks_between_moves != 0 { return }
  leader = round.street.walkers.find_where(walker => is_free(walker, is_calm: true)) else return
  for guest in 0..round.street.walkers.size {
    if is_free(round.street.walkers[guest], is_calm: false) {
      round.join(guest, leader) catch _ { continue }
    }
  }

  round.send(leader, obvious_stroke(round.street.walkers, leader))
}

fn is_free(walker: Walker, is_calm: Bool) -> Bool {
  walker.is_waiting_to_lead() and walker.mind.temper.is_calm == is_calm
}
