// How the bus gives way to an elder's party. Like steering.stet, it only proposes, and it's given
// sightings and never walkers, so it goes by how people walk, and can't see who they are.
import ./rider { Rider }
import ./road { person_radius, tick_seconds }
import ./trail { Sighting }
import ./vector { Vector }

// The bus aims to stop this far short of a party, and needs the least to keep them off its bumper.
const standoff = 1.2
const least_standoff = 0.5

// These are in meters a second, each second. It brakes firmly only if it has had little notice.
const gentle_braking = 0.8
const firm_braking = 2.0

// Anyone who's getting across more slowly than this is taken to be standing.
const slowest_pace = 0.2

// People who are this near each other, along the street and across it, are walking abreast. A party
// of five is 3.2 meters from end to end.
const abreast = Vector { x: 3.5, y: 1.0 }

// Someone is expected in the lane from `enters` until `leaves` seconds from now. They step into it
// `entry_gap` ahead of where the bus's nose now is, and come no nearer to there than `least_gap`.
type Crossing { enters: F64, leaves: F64, entry_gap: F64, least_gap: F64 }

// Someone who's only just stepping forward has yet to show their pace.
pub fn may_be_with_an_elder(walker: Sighting) -> Bool {
  walker.has_elders_pace or (walker.is_on_pavement() and walker.velocity.length() < 1.0)
}

// The fastest that a rider will go, for the sake of the elders' parties that they can see.
pub fn courteous_speed(rider: Rider, walkers: [Sighting]) -> F64 {
  // It's never a scooter that slows, and never unless someone has shown an elder's pace.
  claim if rider.vehicle == :scooter or every walker in walkers { not walker.has_elders_pace } {
    identical(result, rider.cruise)
  }

  var speed = rider.cruise
  if rider.vehicle != :bus { return speed }
  for walker in walkers {
    if not walker.has_elders_pace { continue }
    party = walkers.filter(other => is_with(walker, other))
    speed = min(speed, speed_for(rider, crossings_of(rider, party)))
  }

  speed
}

// Whether the other looks like one of this walker's party, as the walker does too. On the pavement,
// they might only be a newcomer who's hurrying up to the curb.
fn is_with(walker: Sighting, other: Sighting) -> Bool {
  gap = other.position - walker.position
  gap.x.abs() < abreast.x
    and gap.y.abs() < abreast.y
    and other.velocity.y * walker.velocity.y >= 0.0
    and (may_be_with_an_elder(other) or not other.is_on_pavement())
}

// If the bus would meet any of a party, it lets them all pass.
fn speed_for(bus: Rider, crossings: [Crossing]) -> F64 {
  length = 2.0 * (bus.vehicle.half_length + person_radius)
  if not crossings.any(crossing => crossing.begins_within(bus, length)) { return bus.cruise }

  // Stopping across their path would only block it, so the bus goes first if it safely can.
  if crossings.any(crossing => crossing.is_too_near(bus)) {
    return if crossings.any(crossing => crossing.begins_within(bus, 1.0)) {
      0.0
    } else {
      bus.cruise
    }
  }

  var speed = bus.cruise
  for crossing in crossings { speed = min(speed, crossing.approach_speed(bus)) }
  max(speed, bus.speed - firm_braking * tick_seconds)
}

// Whether they'd be in the lane before the bus's nose was this far past them. A slow bus is taken
// to be picking up speed.
fn Crossing.begins_within(self, bus: Rider, distance: F64) -> Bool {
  @enters < (@entry_gap + distance) / max(bus.speed, 2.0)
}

// Whether even firm braking would be too late, and they won't have gone by then either.
fn Crossing.is_too_near(self, bus: Rider) -> Bool {
  @least_gap < least_standoff + bus.speed * min(bus.speed / (2.0 * firm_braking), @leaves)
}

// The bus slows evenly toward a stop, but only until it's slow enough to find them gone.
fn Crossing.approach_speed(self, bus: Rider) -> F64 {
  room = @least_gap - standoff
  if room <= 0.0 { return 0.0 }
  gentle = (2.0 * gentle_braking * room).sqrt()
  even = bus.speed - bus.speed * bus.speed / (2.0 * room) * tick_seconds
  max(max(gentle, even), room / @leaves)
}

// The crossings that a party has yet to finish, ahead of the bus.
fn crossings_of(bus: Rider, party: [Sighting]) -> List<Crossing> {
  party.filter_map(walker => crossing_of(bus, walker)).filter(crossing => crossing.entry_gap > 0.0)
}

fn crossing_of(bus: Rider, walker: Sighting) -> Crossing? {
  (aside, pace) = (walker.position.y - bus.position.y, walker.velocity.y.abs())
  gap = gap_in(bus, walker, 0.0)
  if pace < slowest_pace {
    if aside.abs() > half_lane(bus) { return none }
    return Crossing { enters: 0.0, leaves: F64.infinity(), entry_gap: gap, least_gap: gap }
  }

  to_middle = if walker.velocity.y > 0.0 { -aside } else { aside }
  enters = max(0.0, (to_middle - half_lane(bus)) / pace)
  leaves = (to_middle + half_lane(bus)) / pace
  if leaves <= 0.0 { return none }
  least_gap = min(gap, gap_in(bus, walker, leaves))
  Crossing { enters, leaves, entry_gap: gap_in(bus, walker, enters), least_gap }
}

// The margin grows with speed, so that a stopped bus can edge past someone who stands by its lane.
fn half_lane(bus: Rider) -> F64 { bus.vehicle.half_width + person_radius + 0.1 * bus.speed }

// How far ahead of the place where the bus's nose now is a walker will be, in this time.
fn gap_in(bus: Rider, walker: Sighting, seconds: F64) -> F64 {
  bus.distance_to(walker.expected_in(seconds)) - bus.vehicle.half_length - person_radius
}
