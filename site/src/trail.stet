// All that a rider can know of a walker: where they've just been, and what that suggests.
import ./road { Side, tick_seconds }
import ./vector { Vector }

// A speed is judged over one glance, and riders remember a few glances, or 1.6 seconds in all.
const glance_ticks = 8
const glances = 6
const remembered_ticks = glance_ticks * glances

// An elder's party walks at 0.8 meters a second, and others at 1.05. Anyone passes through an
// elder's pace as they start or stop, so it counts only if it's kept up.
const least_elders_pace = 0.7
const greatest_elders_pace = 0.9
const telling_steps = 12

// `earlier` has a footprint for each recent tick, with the oldest first.
pub type Trail { pub readonly here: Vector, pub readonly earlier: List<Vector> }
  // Riders remember only what's recent: 48 ticks are 1.6 seconds.
  claim @earlier.size <= 48

pub fn Trail.new(here: Vector) -> Trail { Trail { here, earlier: [] } }

// The place where the walker stood has become a footprint, and the oldest one may have faded.
pub spec fn is_one_step_on(before: Trail, after: Trail) -> Bool {
  footprints = before.earlier + [before.here]
  identical(after.earlier, footprints) or identical(after.earlier, footprints[1..])
}

pub fn Trail.extend(edit self, to: Vector) {
  // A trail only ever holds places where its walker has really stood.
  claim identical(@here, to) and is_one_step_on(old self, self)

  @earlier.push(@here)
  if @earlier.size > remembered_ticks { _ = @earlier.remove(0) }
  @here = to
}

// Before a trail begins, its walker is taken to have been standing still.
pub fn Trail.ticks_ago(self, ticks: Int) -> Vector {
  if ticks == 0 or @earlier.is_empty() { @here } else { @earlier[max(0, @earlier.size - ticks)] }
}

fn Trail.velocity(self, glances_ago: Int) -> Vector {
  ticks = glances_ago * glance_ticks
  (@ticks_ago(ticks) - @ticks_ago(ticks + glance_ticks)) / (F64(glance_ticks) * tick_seconds)
}

// `doubt` runs from 0, for someone whose pace hasn't changed, to 1, for someone unreadable.
pub data Sighting { position: Vector, velocity: Vector, doubt: F64, has_elders_pace: Bool = false }

pub fn Trail.sighting(self) -> Sighting {
  Sighting {
    position: @here,
    velocity: @velocity(0),
    doubt: min(@unsteadiness(), 1.0),
    has_elders_pace: @shows_elders_pace(),
  }
}

// Any part of the trail will do, so a short stop doesn't hide it.
fn Trail.shows_elders_pace(self) -> Bool {
  var steps = 0, later = @here
  for _, footprint in reverse @earlier {
    pace = footprint.distance_to(later) / tick_seconds
    steps = if least_elders_pace < pace < greatest_elders_pace { steps + 1 } else { 0 }
    if steps == telling_steps { return true }
    later = footprint
  }

  false
}

// The greatest difference between any two of the velocities that are remembered.
fn Trail.unsteadiness(self) -> F64 {
  velocities = List.filled_by(glances, glance => @velocity(glance))
  var greatest = 0.0
  for i, velocity in velocities {
    for other in velocities[..i] { greatest = max(greatest, velocity.distance_to(other)) }
  }

  greatest
}

// Riders expect everyone to keep going as they are.
pub fn Sighting.expected_in(self, seconds: F64) -> Vector { @position + @velocity * seconds }

pub fn Sighting.is_on_pavement(self) -> Bool {
  Side.all.any(side => side.depth_of(@position) <= 0.0)
}
