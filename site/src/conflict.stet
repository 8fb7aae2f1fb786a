// What a conflict is, and what a rider has to do about one. traffic.stet is proved against this.
import ./rider { Flow, Rider, bumper_gap }
import ./road { are_apart, person_at, tick_seconds }
import ./steering { must_stop_for }
import ./trail { Sighting }
import ./vector { Vector }

// `walker` is the position, among the sightings, of whoever was honked at. `rider` is as they were
// just before they braked.
pub data Conflict { walker: Int, rider: Rider }

pub fn is_at_bumper(rider: Rider, walker: Sighting) -> Bool {
  ahead = rider.position + Vector { x: bumper_gap * rider.flow.sign }
  not are_apart(rider.body_at(ahead), person_at(walker.position))
}

pub spec fn is_conflict(rider: Rider, walker: Sighting) -> Bool {
  opaque

  is_at_bumper(rider, walker) or must_stop_for(rider, walker)
}

// It's the same rider in the same place, who may have picked a new line and leaned toward it.
pub spec fn has_only_steered(before: Rider, after: Rider) -> Bool {
  identical(after, Rider {
    ..before,
    aim: after.aim,
    drift: after.drift,
    ticks_since_look: after.ticks_since_look,
  })
}

// Each conflict is between one of these riders and the very walker that it names.
pub spec fn are_real(conflicts: [Conflict], riders: [Rider], walkers: [Sighting]) -> Bool {
  every conflict in conflicts {
    0 <= conflict.walker < walkers.size
      and is_conflict(conflict.rider, walkers[conflict.walker])
      and any rider in riders { has_only_steered(rider, conflict.rider) }
  }
}

// Whether a rider who's steering for this line has a conflict with anyone.
spec fn has_conflict(rider: Rider, aim: F64, walkers: [Sighting]) -> Bool {
  opaque

  any walker in walkers { is_conflict(Rider { ..rider, aim }, walker) }
}

// Braking is more than a number: along the street, a rider moves at their new speed or not at all.
pub spec fn moves_at(speed: F64, flow: Flow, from: F64, to: F64) -> Bool {
  opaque

  from.is_nan() or to == from or identical(to, from + speed * flow.sign * tick_seconds)
}

// With a conflict, a rider brakes and honks, and it's recorded. With none, their horn dies away.
pub spec fn reacts(
  before: Rider,
  after: Rider,
  walkers: [Sighting],
  conflicts: [Conflict],
) -> Bool {
  after.id == before.id
    and if has_conflict(before, after.aim, walkers) {
      after.horn > 0
        and after.is_braking
        and moves_at(after.speed, before.flow, before.position.x, after.position.x)
        and (after.speed < before.speed or after.speed == 0.0)
        and any conflict in conflicts { has_only_steered(before, conflict.rider) }
    } else {
      after.horn == 0 or after.horn < before.horn
    }
}

pub proof fn no_line_avoids_the_bumper(rider: Rider, aim: F64, walkers: [Sighting]) {
  claim if any walker in walkers { is_at_bumper(rider, walker) } {
    has_conflict(rider, aim, walkers)
  }
}

pub proof fn only_the_aim_matters(before: Rider, steered: Rider, walkers: [Sighting]) {
  require has_only_steered(before, steered)

  claim has_conflict(before, steered.aim, walkers) == has_conflict(steered, steered.aim, walkers)

  prove every walker in walkers {
    is_conflict(Rider { ..before, aim: steered.aim }, walker) == is_conflict(steered, walker)
  }
}
