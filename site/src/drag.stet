// What a drag means. The preview and the release both ask `intent`, so they can't disagree.
import ./party { Refusal, is_waiting, leader_if_joined, leader_of }
import ./road { Side }
import ./round { Round }
import ./route { shortest_leg, steepest_slant }
import ./vector { Vector }

// This is generous, for fingers.
const grab_distance = 1.6

// Anything shorter is a tap, and mustn't count as a correction.
const shortest_drag = 0.6

const slack = 0.3

pub fn walker_near(round: Round, point: Vector) -> Int? {
  var nearest: Int? = none, least = grab_distance
  for id, walker in round.street.walkers {
    distance = walker.position().distance_to(point)
    if distance < least and round.can_steer(id) { (nearest, least) = (some(id), distance) }
  }

  nearest
}

pub type Drag {
  pub readonly walker: Int,
  pub readonly tip: Vector,
  side: Side,
  start: Vector,
  passed: List<Vector> = [],
}
  // However the pointer got there, all of the line leads to its tip.
  claim every point in @passed { leads_to(@side, point, @tip) }

pub fn Drag.begin(round: Round, at: Vector) -> Drag? {
  walker = try walker_near(round, at)
  Drag { walker, tip: at, side: round.street.walkers[walker].home, start: at }
}

// Going back or far to the side rubs out the end of the line.
pub fn Drag.move_to(edit self, to: Vector) {
  @passed.push(@tip)
  @tip = to
  @passed.retain(point => leads_to(@side, point, to))
}

fn leads_to(side: Side, from: Vector, to: Vector) -> Bool {
  (to.x - from.x).abs() <= (side.depth_of(to) - side.depth_of(from)) * steepest_slant + slack
}

pub fn Drag.stroke(self) -> List<Vector> {
  last_turn = @side.depth_of(@tip) - shortest_leg
  @passed.filter(point => @side.depth_of(point) < last_turn) + [@tip]
}

pub type Intent = nothing | send | correct | join(host: Int) | refused(host: Int, why: Refusal)

// What would happen if the pointer were let go now.
pub fn Drag.intent(self, round: Round) -> Intent {
  claim if result is :send | :correct { round.can_steer(@walker) }

  walkers = round.street.walkers
  if not round.can_steer(@walker) or @start.distance_to(@tip) < shortest_drag { return :nothing }
  depth = @side.depth_of(@tip)
  if not is_waiting(walkers, @walker) {
    leader = walkers[leader_of(walkers, @walker)]
    return if depth >= leader.depth() + shortest_leg { :correct } else { :nothing }
  }

  if depth > slack { return :send }
  host = walker_near(round, @tip) else return :nothing
  _ = leader_if_joined(walkers, @walker, host) catch why {
    return if why == :already_together { :nothing } else { :refused(host, why) }
  }

  :join(host)
}
