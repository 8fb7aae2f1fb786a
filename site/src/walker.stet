// One person, from their own pavement to the far one.
import ./award { Award, Stall }
import ./mind { Mind, Temper }
import ./road { Side, street_width, tick_seconds }
import ./route { steepest_slant }
import ./trail { Trail, is_one_step_on }
import ./vector { Vector }

// People come out from under the awnings, wait by the curb, and go in again on the other side.
fn doorway(side: Side, x: F64) -> Vector {
  Vector { x, y: if side == :north { -0.5 } else { street_width + 0.5 } }
}

const waiting_depth = -0.9
const hurry_pace = 4.0
const catching_up_pace = 1.6

// `turned_up` is the tick in which they came out.
pub type Walker {
  pub readonly home: Side,
  pub readonly errand: Stall?,
  pub readonly turned_up: Int,
  pub readonly trail: Trail,
  pub readonly award: Award? = none,
  pub readonly has_given_up: Bool = false,
  pub mind: Mind,
  pub was_honked_at: Bool = false,
}
  // A walker has scored exactly when they've reached the far curb.
  claim (@award is not none) == @home.is_across(@trail.here)
  // The curbs are written out here, so that a slip in `is_across` can't move the finish.
  claim (@award is not none)
    == if @home == :north { @trail.here.y >= 15.0 } else { @trail.here.y <= 3.0 }
  // Whoever has given up is never in the road, and never scores.
  claim if @has_given_up { @award is none and not is_off_pavement(@home, @trail.here) }

pub spec fn is_off_pavement(home: Side, point: Vector) -> Bool {
  if home == :north { point.y > 3.0 } else { point.y < 15.0 }
}

pub fn Walker.new(
  temper: Temper,
  home: Side,
  x: F64,
  errand: Stall? = none,
  turned_up: Int = 0,
) -> Walker {
  mind = Mind(temper, home.point(x, waiting_depth))
  Walker { home, errand, turned_up, trail: Trail(doorway(home, x)), mind }
}

pub fn Walker.position(self) -> Vector { @trail.here }
pub fn Walker.velocity(self) -> Vector { (@trail.here - @trail.ticks_ago(1)) / tick_seconds }
pub fn Walker.depth(self) -> F64 { @home.depth_of(@trail.here) }
pub fn Walker.is_on_road(self) -> Bool { @depth() > 0.0 and @award is none }

pub fn Walker.is_indoors(self) -> Bool {
  if @has_given_up { return @depth() < @home.depth_of(doorway(@home, 0.0)) }
  @depth() > @home.depth_of(doorway(@home.opposite(), 0.0))
}

// Whether this walker is waiting at the head of a party, even a party of one.
pub fn Walker.is_waiting_to_lead(self) -> Bool { @mind.plan is :wait(_) and not @has_given_up }

pub fn Walker.give_up(edit self) {
  require not (@depth() > 0.0)

  @has_given_up = true
}

pub fn Walker.points(self) -> Int {
  claim if @award is some(award) { result == award.points() } else { result == 0 }

  if @award is some(award) { award.points() } else { 0 }
}

// The points of a walker's own route that are still ahead of them.
pub fn Walker.route_left(self) -> List<Vector> {
  :cross(route) = @mind.plan else return []
  route.filter(point => @home.depth_of(point) > @depth() + 0.2)
}

// Where a walker would like to be after this tick. Someone who's alone is their own `leader`.
pub fn Walker.next_step(self, leader: Walker) -> Vector {
  claim if @has_given_up { not is_off_pavement(@home, result) }

  if @has_given_up { return @step_toward(Vector { y: -@home.forward }, self) }
  velocity = @velocity() + (@wanted_velocity(leader) - @velocity()) * 0.3
  @position() + velocity * tick_seconds
}

// A whole step, at the pace that their leader is setting.
pub fn Walker.step_toward(self, direction: Vector, leader: Walker) -> Vector {
  @position() + direction * (leader.pace() * tick_seconds)
}

fn Walker.pace(self) -> F64 { @mind.temper.pace * @mind.mood.haste }

fn Walker.wanted_velocity(self, leader: Walker) -> Vector {
  match @mind.plan {
    :wait(spot) => ((spot - @position()) * 3.0).limited_to(hurry_pace / 2.0)
    :follow(_, place) => {
      gap = leader.position() + Vector { x: place } - @position()
      limit = if @is_on_road() { catching_up_pace } else { hurry_pace }
      wanted = (leader.velocity() + gap * 3.0).limited_to(limit)

      // Whoever has got ahead waits there. Going back would stop the vehicle that they've passed.
      if @is_on_road() and wanted.y * @home.forward < 0.0 { Vector { x: wanted.x } } else { wanted }
    }
    :cross(_) => {
      target = @route_left().first() else return Vector { y: @home.forward * @pace() }
      gap = target - @position()

      // Someone who's been put off their line heads back to it no more steeply than a route may go.
      reach = gap.y.abs() * steepest_slant
      heading = Vector { x: gap.x.clamp(-reach, reach), y: gap.y }
      heading * (@pace() / heading.length())
    }
  }
}

// Whoever has just arrived gets the quiet bonus if nobody has honked at them, and the errand's if
// they're in front of their stall.
pub spec fn scores_fairly(before: Walker, after: Walker) -> Bool {
  if before.award is none and after.award is some(award) {
    award.is_quiet == not after.was_honked_at
      and award.ran_errand
        == (before.errand is some(stall) and (after.position().x - stall.x).abs() <= 2.2)
  }
}

// This is the only way that a walker moves, or scores.
pub fn Walker.step_to(edit self, to: Vector) {
  proved require not (@has_given_up and is_off_pavement(@home, to))
  claim if old @award is some(award) { @award == award }
  claim scores_fairly(old self, self)
  claim @home == old @home
  claim identical(@trail.here, to) or identical(@trail.here, old @trail.here)

  // A step adds just its own place to the trail. The only one that's refused is back into the road.
  claim if old @award is not none and not @home.is_across(to) {
    identical(@trail, old @trail)
  } else {
    identical(@trail.here, to) and is_one_step_on(old @trail, @trail)
  }

  is_across = @home.is_across(to)
  if @award is not none and not is_across { return }
  @trail.extend(to)
  if is_across and @award is none {
    ran_errand = @errand is some(stall) and stall.is_at(to.x)
    @award = Award { is_quiet: not @was_honked_at, ran_errand }
  }
}
