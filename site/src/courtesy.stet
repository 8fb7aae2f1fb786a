// How the bus gives way to an elder's party. Like steering.stet, it only proposes, and it's given
// sightings and never walkers, so it goes by how people walk, and can't see who they are.
import ./rider { Rider, bumper_gap }
import ./road { person_radius, tick_seconds }
import ./trail { Sighting }
import ./vector { Vector }

// The bus aims to stop this far short of a party, and needs the least to keep them off its bumper.
// It draws up closer only to keep its bumper out of someone else's path.
const standoff = 1.2
const closer_standoffs: List<F64> = [1.0, 0.8, 0.6]
const least_standoff = 0.5

// A slow bus is taken to be picking up speed, and to average this.
const pulling_away_speed = 2.0

// A bus that's drawing up takes about two seconds over this last stretch.
const creeping_distance = 2.0

// These are in meters a second, each second. It brakes firmly only if it has had little notice.
const gentle_braking = 0.8
const firm_braking = 2.0

// Anyone who's getting across more slowly than this is taken to be standing.
const slowest_pace = 0.2

// People who are this near each other, along the street and across it, are walking abreast. A party
// of five is 3.2 meters from end to end.
const abreast = Vector { x: 3.5, y: 1.0 }

// Someone is expected in the lane from `enters` until `leaves` seconds from now. They step into it
// `entry_gap` ahead of where the bus's nose now is, and come no nearer to there than `least_gap`.
type Crossing { enters: F64, leaves: F64, entry_gap: F64, least_gap: F64 }

// Someone who's only just stepping forward has yet to show their pace.
pub fn may_be_with_an_elder(walker: Sighting) -> Bool {
  walker.has_elders_pace or (walker.is_on_pavement() and walker.velocity.length() < 1.0)
}

// The fastest that a rider will go, for the sake of the elders' parties that they can see.
pub fn courteous_speed(rider: Rider, walkers: [Sighting]) -> F64 {
  // It's never a scooter that slows. Unless someone has shown an elder's pace, it's only a bus that
  // has all but stopped already.
  claim if rider.vehicle == :scooter
      or (rider.speed >= 1.5 and every walker in walkers { not walker.has_elders_pace }) {
    identical(result, rider.cruise)
  }

  if rider.vehicle != :bus { return rider.cruise }
  most = if walkers.any(walker => is_straggling(rider, walker)) {
    firmly_slower(rider)
  } else {
    rider.cruise
  }

  if not walkers.any(walker => walker.has_elders_pace) { return most }
  min(most, speed_for_parties(rider, walkers))
}

// A scooter may hold a party up until its pace no longer shows. So a bus that has drawn up in
// silence doesn't pull away while anyone is still on the move in its lane, just ahead.
fn is_straggling(bus: Rider, walker: Sighting) -> Bool {
  bus.has_all_but_stopped()
    and bus.horn == 0
    and not walker.has_elders_pace
    and max(walker.velocity.length(), walker.doubt) >= slowest_pace
    and (walker.position.y - bus.position.y).abs() <= half_lane(bus)
    and 0.0 < bus.gap_to(walker.position) < standoff + abreast.x
}

fn firmly_slower(bus: Rider) -> F64 { max(0.0, bus.speed - firm_braking * tick_seconds) }

// Whether the other looks like one of this walker's party, as the walker does too. On the pavement,
// they might only be a newcomer who's hurrying up to the curb.
fn is_with(walker: Sighting, other: Sighting) -> Bool {
  gap = other.position - walker.position
  gap.x.abs() < abreast.x
    and gap.y.abs() < abreast.y
    and other.velocity.y * walker.velocity.y >= 0.0
    and (may_be_with_an_elder(other) or not other.is_on_pavement())
}

// All the parties are taken together, since waiting for one changes when the bus gets past another.
fn speed_for_parties(bus: Rider, walkers: [Sighting]) -> F64 {
  var in_time = List<Crossing>(), too_late = List<Crossing>()
  for walker in walkers.filter(other => other.has_elders_pace) {
    party = crossings_of(bus, walkers.filter(other => is_with(walker, other)))
    is_too_late = party.any(crossing => crossing.is_too_near(bus))
    if is_too_late { too_late.append(party) } else { in_time.append(party) }
  }

  // Stopping across a party's path would only block it, so the bus goes first if it safely can.
  imminent = too_late.filter(crossing => crossing.is_imminent(bus))
  if imminent.any(crossing => crossing.is_too_near(bus)) { return 0.0 }

  awaited = awaited_among(in_time, bus) + imminent
  nearest = awaited.min_by(crossing => crossing.least_gap) else return bus.cruise
  short = standoff_from(nearest, too_late)
  var speed = bus.cruise
  for crossing in awaited { speed = min(speed, crossing.approach_speed(bus, short)) }
  max(speed, firmly_slower(bus))
}

// Those whom the bus would meet, and those whom it would cut off by waiting for any of those.
fn awaited_among(take others: List<Crossing>, bus: Rider) -> List<Crossing> {
  var awaited = List<Crossing>()
  loop {
    next = others.find_where(crossing => {
      crossing.begins_within(bus, passing_length(bus))
        or awaited.any(other => crossing.is_cut_off_by_wait_for(other, bus))
    })

    awaited.push(others.swap_remove(next else return awaited))
  }
}

// Those whom it was too late to stop for mustn't walk into the bumper while the bus waits. The bus
// can stop to within about 10 centimeters.
fn standoff_from(nearest: Crossing, others: [Crossing]) -> F64 {
  clear = ([standoff] + closer_standoffs).first_where(short => {
    nose = nearest.least_gap - short
    not others.any(other => -0.1 < other.entry_gap - nose < bumper_gap + 0.1)
  })

  clear else standoff
}

// Whether they'd be in the lane before the bus's nose was this far past them.
fn Crossing.begins_within(self, bus: Rider, distance: F64) -> Bool {
  @enters < (@entry_gap + distance) / max(bus.speed, pulling_away_speed)
}

// Whether they'd be in front of the bus before it could go first, and stopping would still keep
// them off its bumper. A slow bus needs more to spare, or it would start off and think better of
// it.
fn Crossing.is_imminent(self, bus: Rider) -> Bool {
  @entry_gap > bumper_gap and @begins_within(bus, 1.0 + max(0.0, pulling_away_speed - bus.speed))
}

// Whether the bus has to wait for the other, and would be in this one's way while it drew up,
// stood or pulled away.
fn Crossing.is_cut_off_by_wait_for(self, other: Crossing, bus: Rider) -> Bool {
  room = other.least_gap - standoff
  left_to_go = @entry_gap + passing_length(bus) - room
  room < bus.cruise * other.leaves
    and left_to_go > -creeping_distance
    and @enters < other.leaves + left_to_go / pulling_away_speed
}

// Whether even firm braking would be too late, and they won't have gone by then either.
fn Crossing.is_too_near(self, bus: Rider) -> Bool {
  @least_gap < least_standoff + bus.speed * min(bus.speed / (2.0 * firm_braking), @leaves)
}

// The bus slows evenly toward a stop, but only until it's slow enough to find them gone.
fn Crossing.approach_speed(self, bus: Rider, short: F64) -> F64 {
  room = @least_gap - short
  if room <= 0.0 { return 0.0 }
  gentle = (2.0 * gentle_braking * room).sqrt()
  even = bus.speed - bus.speed * bus.speed / (2.0 * room) * tick_seconds
  max(max(gentle, even), room / @leaves)
}

// The crossings that a party has yet to finish, ahead of the bus or at its side.
fn crossings_of(bus: Rider, party: [Sighting]) -> List<Crossing> {
  party
    .filter_map(walker => crossing_of(bus, walker))
    .filter(crossing => crossing.entry_gap > -passing_length(bus))
}

fn crossing_of(bus: Rider, walker: Sighting) -> Crossing? {
  (aside, pace) = (walker.position.y - bus.position.y, walker.velocity.y.abs())
  gap = bus.gap_to(walker.position)
  if pace < slowest_pace {
    if aside.abs() > half_lane(bus) { return none }
    return Crossing { enters: 0.0, leaves: F64.infinity(), entry_gap: gap, least_gap: gap }
  }

  to_middle = if walker.velocity.y > 0.0 { -aside } else { aside }
  enters = max(0.0, (to_middle - half_lane(bus)) / pace)
  leaves = (to_middle + half_lane(bus)) / pace
  if leaves <= 0.0 { return none }
  least_gap = min(gap, bus.gap_to(walker.expected_in(leaves)))
  Crossing { enters, leaves, entry_gap: bus.gap_to(walker.expected_in(enters)), least_gap }
}

// How far the bus goes while it's across someone's path.
fn passing_length(bus: Rider) -> F64 { 2.0 * (bus.vehicle.half_length + person_radius) }

// The margin grows with speed, so that a stopped bus can edge past someone who stands by its lane.
fn half_lane(bus: Rider) -> F64 { bus.vehicle.half_width + person_radius + 0.1 * bus.speed }
