// One vehicle, and how it answers its rider's controls.
import ./road { Body, center_line, person_radius, street_length, tick_seconds }
import ./vector { Vector }

// `swerve` is the fastest that it can move sideways. A bus can't, so all it can do is stop.
pub table Vehicle | half_length: F64 | half_width: F64 | swerve: F64 {
  scooter         | 0.85             | 0.3             | 1.9
  bus             | 3.8              | 1.05            | 0.0
}

// Traffic keeps to the right, so `sign` is both its direction in x and its side of the road in y.
pub table Flow | sign: F64 {
  east         | 1.0
  west         | -1.0
}

// Riders join and leave this far out of view, so that they have time to see who's at the edge.
pub const approach = 14.0

pub fn Flow.entrance(self) -> F64 {
  street_length / 2.0 - @sign * (street_length / 2.0 + approach)
}

// The y of a line that's this far from the middle of the road.
pub fn Flow.line(self, from_center: F64) -> F64 { center_line + @sign * from_center }

pub type Speed = F64 where 0.0 <= it <= 10.0

// These are the changes of speed in one tick.
const throttle = 0.09
const easing = 0.22
const hard_braking = 0.3

// Below this, a vehicle has all but stopped.
const crawling_speed = 1.5

// Such a vehicle is waiting for anyone who's this near, ahead of its nose and out from its side.
const waiting_room = Vector { x: 1.5, y: 0.2 }

pub const horn_ticks = 24

// Anyone this near is at the bumper. It's farther than any vehicle goes in a tick.
pub const bumper_gap = 0.35

// A rider who sees a walker in their way has a conflict with them. The walker is given by their
// position in the list of those that can be seen.
pub type Pace = ride(speed: F64) | conflict(walker: Int)

// `lane` is the line that the rider likes, and `aim` the one that they're steering for. `drift` is
// their speed sideways.
pub data Rider {
  id: Int,
  vehicle: Vehicle = :scooter,
  flow: Flow,
  position: Vector,
  cruise: F64,
  speed: Speed,
  lane: F64,
  aim: F64,
  drift: F64 = 0.0,
  ticks_since_look: Int = 0,
  horn: Int = 0,
  is_braking: Bool = false,
}

pub fn Rider.body_at(self, position: Vector) -> Body {
  Body.around(position, Vector { x: @vehicle.half_length, y: @vehicle.half_width })
}

pub fn Rider.body(self) -> Body { @body_at(@position) }
pub fn Rider.velocity(self) -> Vector { Vector { x: @speed * @flow.sign, y: @drift } }

// How far ahead a point is, along the street.
pub fn Rider.distance_to(self, point: Vector) -> F64 { (point.x - @position.x) * @flow.sign }

// The room between the vehicle's nose and a person, along the street. It's negative once the nose
// has drawn level with them.
pub fn Rider.gap_to(self, person: Vector) -> F64 {
  @distance_to(person) - @vehicle.half_length - person_radius
}

pub fn Rider.has_all_but_stopped(self) -> Bool { @speed < crawling_speed }

// Whether this rider has all but stopped, just short of someone who's in their path or nearly so.
pub fn Rider.is_held_up_by(self, person: Vector) -> Bool {
  gap_aside = (person.y - @position.y).abs() - @vehicle.half_width - person_radius
  @has_all_but_stopped() and 0.0 < @gap_to(person) < waiting_room.x and gap_aside < waiting_room.y
}

pub fn Rider.has_left(self) -> Bool {
  (@position.x - @flow.entrance()).abs() > street_length + approach * 1.5
}

pub fn Rider.is_bus_to_watch(self) -> Bool {
  middle = Vector { x: street_length / 2.0 }
  @vehicle == :bus and @distance_to(middle) > @vehicle.half_length - street_length / 2.0
}

pub fn Rider.set_pace(edit self, pace: Pace) {
  // A conflict always brings out the brakes and the horn.
  claim if pace is :conflict(_) { @horn > 0 and (@speed < old @speed or @speed == 0.0) }

  // Nothing else sounds the horn.
  claim if pace is :ride(_) and old @horn == 0 { @horn == 0 }

  match pace {
    :ride(wanted) => {
      @is_braking = wanted < @speed - easing
      @speed = as_speed(wanted.clamp(@speed - easing, @speed + throttle))
      @horn = max(@horn, 1) - 1
    }
    :conflict(_) => {
      @is_braking = true
      @speed = as_speed(@speed - hard_braking)
      @horn = horn_ticks
    }
  }
}

pub fn as_speed(speed: F64) -> Speed {
  if speed >= 10.0 { 10.0 } else if speed > 0.0 { speed } else { 0.0 }
}

// A scooter that has stopped can still be paddled sideways.
pub fn Rider.top_drift(self) -> F64 { min(@vehicle.swerve, 0.5 + 0.35 * @speed) }

pub fn Rider.lean(edit self) {
  if @vehicle == :bus { return }
  wanted = ((@aim - @position.y) * 2.5).clamp(-@top_drift(), @top_drift())
  @drift += (wanted - @drift) * 0.2
}
