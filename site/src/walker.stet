// One person, from their own pavement to the far one.
import ./award { Award, Stall }
import ./mind { Mind, Temper }
import ./road { Side, street_width, tick_seconds }
import ./trail { Trail, is_one_step_on }
import ./vector { Vector }

// People come out from under the awnings, wait by the curb, and go in again on the other side.
fn doorway(side: Side, x: F64) -> Vector {
  Vector { x, y: if side == :north { -0.5 } else { street_width + 0.5 } }
}

const waiting_depth = -0.9
const hurry_pace = 4.0
const catching_up_pace = 1.6

pub type Walker {
  pub readonly home: Side,
  pub readonly errand: Stall?,
  pub readonly trail: Trail,
  pub readonly award: Award? = none,
  pub mind: Mind,
  pub was_honked_at: Bool = false,
}
  // A walker has scored exactly when they've reached the far curb.
  claim (@award is not none) == @home.is_across(@trail.here)
  // The curbs are written out here, so that a slip in `is_across` can't move the finish.
  claim (@award is not none)
    == if @home == :north { @trail.here.y >= 15.0 } else { @trail.here.y <= 3.0 }

pub fn Walker.new(temper: Temper, home: Side, x: F64, errand: Stall? = none) -> Walker {
  mind = Mind(temper, home.point(x, waiting_depth))
  Walker { home, errand, trail: Trail(doorway(home, x)), mind }
}

pub fn Walker.position(self) -> Vector { @trail.here }
pub fn Walker.velocity(self) -> Vector { (@trail.here - @trail.ticks_ago(1)) / tick_seconds }
pub fn Walker.depth(self) -> F64 { @home.depth_of(@trail.here) }
pub fn Walker.is_on_road(self) -> Bool { @depth() > 0.0 and @award is none }
pub fn Walker.is_indoors(self) -> Bool { @depth() > @home.depth_of(doorway(@home.opposite(), 0.0)) }

pub fn Walker.points(self) -> Int {
  claim if @award is some(award) { result == award.points() } else { result == 0 }

  if @award is some(award) { award.points() } else { 0 }
}

// The points of a walker's own route that are still ahead of them.
pub fn Walker.route_left(self) -> List<Vector> {
  :cross(route) = @mind.plan else return []
  route.filter(point => @home.depth_of(point) > @depth() + 0.2)
}

// Where a walker would like to be after this tick. Someone who's alone is their own `leader`.
pub fn Walker.next_step(self, leader: Walker) -> Vector {
  velocity = @velocity() + (@wanted_velocity(leader) - @velocity()) * 0.3
  @position() + velocity * tick_seconds
}

pub fn Walker.step_toward(self, direction: Vector) -> Vector {
  @position() + direction * (@mind.temper.pace * tick_seconds)
}

fn Walker.wanted_velocity(self, leader: Walker) -> Vector {
  pace = @mind.temper.pace * @mind.mood.haste
  match @mind.plan {
    :wait(spot) => ((spot - @position()) * 3.0).limited_to(hurry_pace / 2.0)
    :follow(_, place) => {
      gap = leader.position() + Vector { x: place } - @position()
      limit = if @is_on_road() { catching_up_pace } else { hurry_pace }
      (leader.velocity() + gap * 3.0).limited_to(limit)
    }
    :cross(_) => {
      target = @route_left().first() else return Vector { y: @home.forward * pace }
      (target - @position()) * (pace / @position().distance_to(target))
    }
  }
}

// Whoever has just arrived gets the quiet bonus if nobody has honked at them, and the errand's if
// they're in front of their stall.
pub spec fn scores_fairly(before: Walker, after: Walker) -> Bool {
  if before.award is none and after.award is some(award) {
    award.is_quiet == not after.was_honked_at
      and award.ran_errand
        == (before.errand is some(stall) and (after.position().x - stall.x).abs() <= 2.2)
  }
}

// This is the only way that a walker moves, or scores.
pub fn Walker.step_to(edit self, to: Vector) {
  claim if old @award is some(award) { @award == award }
  claim scores_fairly(old self, self)
  claim @home == old @home
  claim identical(@trail.here, to) or identical(@trail.here, old @trail.here)

  // A step adds just its own place to the trail. The only one that's refused is back into the road.
  claim if old @award is not none and not @home.is_across(to) {
    identical(@trail, old @trail)
  } else {
    identical(@trail.here, to) and is_one_step_on(old @trail, @trail)
  }

  is_across = @home.is_across(to)
  if @award is not none and not is_across { return }
  @trail.extend(to)
  if is_across and @award is none {
    ran_errand = @errand is some(stall) and stall.is_at(to.x)
    @award = Award { is_quiet: not @was_honked_at, ran_errand }
  }
}
