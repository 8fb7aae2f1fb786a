// The bus's manners. It has three rules that a scooter doesn't:
// - It gives way to elders' parties (`speed_for_parties`).
// - Once it has drawn up in silence, it waits for anyone at all who's still moving in its lane
//   (`speed_for_stragglers`).
// - It doesn't honk at someone slow who would only meet its side (`clearing_distance`).
// Like steering.stet, this only proposes. It's given sightings and never walkers, so it goes by how
// people walk, and can't see who they are.
import ./rider { Rider, bumper_gap }
import ./road { person_radius, tick_seconds }
import ./trail { Sighting }
import ./vector { Vector }

// The bus aims to stop this far short of a party, and needs the least to keep them off its bumper.
// It draws up closer only to keep its bumper out of someone else's path.
const standoff = 1.2
const closer_standoffs: List<F64> = [1.0, 0.8, 0.6]
const least_standoff = 0.5

// The bus can stop to within about this distance.
const stopping_error = 0.1

// A slow bus is taken to be picking up speed, and to average this.
const pulling_away_speed = 2.0

// A bus that's drawing up takes about two seconds over this last stretch.
const creeping_distance = 2.0

// These are in meters a second, each second. It brakes firmly only if it has had little notice.
const gentle_braking = 0.8
const firm_braking = 2.0

// Anyone who's getting across more slowly than this is taken to be standing.
const slowest_pace = 0.2

// On a pavement, anyone who's at least this fast is taken for a newcomer on their way to the curb.
const hurrying_pace = 1.0

// People who are this near each other, along the street and across it, are walking abreast. A party
// of five is 3.2 meters from end to end.
const abreast = Vector { x: 3.5, y: 1.0 }

// Someone is expected in the lane from `enters` until `leaves` seconds from now. They step into it
// `entry_gap` ahead of where the bus's nose now is, and come no nearer to there than `least_gap`.
type LaneVisit { enters: F64, leaves: F64, entry_gap: F64, least_gap: F64 }

// The fastest that a rider will go, for the sake of the people whom they can see.
pub fn courteous_speed(rider: Rider, walkers: [Sighting]) -> F64 {
  // It's never a scooter that slows. Unless someone has shown an elder's pace, it's only a bus that
  // has all but stopped already.
  claim if rider.vehicle == :scooter
      or (rider.speed >= 1.5 and every walker in walkers { not walker.has_elders_pace }) {
    identical(result, rider.cruise)
  }

  if rider.vehicle != :bus { return rider.cruise }
  most = speed_for_stragglers(rider, walkers)
  if not walkers.any(walker => walker.has_elders_pace) { return most }
  min(most, speed_for_parties(rider, walkers))
}

// How far past a walker a rider's middle has to be before they're out of each other's way. As a
// rule the tail has to clear them, but only the bus's nose has to clear an elder's party. The same
// goes for anyone who's lingering on a pavement, since they have yet to show their pace.
pub fn clearing_distance(rider: Rider, walker: Sighting) -> F64 {
  half_length = rider.vehicle.half_length
  is_nose_enough =
    rider.vehicle == :bus and (walker.has_elders_pace or is_lingering_on_pavement(walker))
  if is_nose_enough { person_radius - half_length } else { half_length + person_radius }
}

// They're standing there, or only just stepping forward.
fn is_lingering_on_pavement(walker: Sighting) -> Bool {
  walker.is_on_pavement() and walker.velocity.length() < hurrying_pace
}

// A scooter may hold a party up until its pace no longer shows. So a bus that has drawn up in
// silence doesn't pull away while anyone is still on the move in its lane, just ahead.
fn speed_for_stragglers(bus: Rider, walkers: [Sighting]) -> F64 {
  has_drawn_up = bus.has_all_but_stopped() and bus.horn == 0
  must_wait = has_drawn_up and walkers.any(walker => is_straggling(bus, walker))
  if must_wait { firmly_slower(bus) } else { bus.cruise }
}

// Those who still show an elder's pace are left to `speed_for_parties`.
fn is_straggling(bus: Rider, walker: Sighting) -> Bool {
  not walker.has_elders_pace
    and max(walker.velocity.length(), walker.doubt) >= slowest_pace
    and (walker.position.y - bus.position.y).abs() <= half_lane(bus)
    and 0.0 < bus.gap_to(walker.position) < standoff + abreast.x
}

fn firmly_slower(bus: Rider) -> F64 { max(0.0, bus.speed - firm_braking * tick_seconds) }

// All the parties are taken together, since waiting for one changes when the bus gets past another.
// The plan has three steps:
// 1. Foresee each party's visits to the lane, and whether there's still time to stop short of it.
// 2. Choose whom to wait for. If there's time, that's anyone whom the bus would meet or cut off. If
//    there isn't, stopping would only block the party, so it waits only for the `imminent`, who'd
//    be in front of it before it could go first.
// 3. Draw up short of all those, or brake harder if one of them is too near for that.
fn speed_for_parties(bus: Rider, walkers: [Sighting]) -> F64 {
  (in_time, too_late) = foresee_visits(bus, walkers)
  imminent = too_late.filter(visit => visit.is_imminent(bus))
  if imminent.any(visit => visit.is_too_near(bus)) { return 0.0 }
  awaited = met_or_cut_off(in_time, bus) + imminent
  speed_to_draw_up(bus, awaited, too_late)
}

// Returns the visits of the parties that the bus can stop short of, and then those of the rest.
fn foresee_visits(bus: Rider, walkers: [Sighting]) -> (List<LaneVisit>, List<LaneVisit>) {
  var in_time = List<LaneVisit>(), too_late = List<LaneVisit>()
  for walker in walkers.filter(other => other.has_elders_pace) {
    visits = visits_by(bus, walkers.filter(other => is_with(walker, other)))
    is_too_late = visits.any(visit => visit.is_too_near(bus))
    if is_too_late { too_late.append(visits) } else { in_time.append(visits) }
  }

  (in_time, too_late)
}

// Whether the other looks like one of this walker's party, as the walker does too. Someone who's
// hurrying over the pavement might only be a newcomer.
fn is_with(walker: Sighting, other: Sighting) -> Bool {
  gap = other.position - walker.position
  gap.x.abs() < abreast.x
    and gap.y.abs() < abreast.y
    and other.velocity.y * walker.velocity.y >= 0.0
    and (other.has_elders_pace or not other.is_on_pavement() or is_lingering_on_pavement(other))
}

// Those whom the bus would meet, and those whom it would cut off by waiting for any of those.
fn met_or_cut_off(take others: List<LaneVisit>, bus: Rider) -> List<LaneVisit> {
  var awaited = List<LaneVisit>()
  loop {
    next = others.find_where(visit => {
      visit.begins_within(bus, passing_length(bus))
        or awaited.any(other => visit.is_cut_off_by_wait_for(other, bus))
    })

    awaited.push(others.swap_remove(next else return awaited))
  }
}

// The speed that brings the bus up short of everyone it's waiting for, with at most firm braking.
fn speed_to_draw_up(bus: Rider, awaited: [LaneVisit], too_late: [LaneVisit]) -> F64 {
  nearest = awaited.min_by(visit => visit.least_gap) else return bus.cruise
  short = standoff_from(nearest, too_late)
  var speed = bus.cruise
  for visit in awaited { speed = min(speed, visit.approach_speed(bus, short)) }
  max(speed, firmly_slower(bus))
}

// Those whom it was too late to stop for mustn't walk into the bumper while the bus waits.
fn standoff_from(nearest: LaneVisit, too_late: [LaneVisit]) -> F64 {
  clear = ([standoff] + closer_standoffs).first_where(short => {
    nose = nearest.least_gap - short
    not too_late.any(other => {
      -stopping_error < other.entry_gap - nose < bumper_gap + stopping_error
    })
  })

  clear else standoff
}

// Whether they'd be in the lane before the bus's nose was this far past them.
fn LaneVisit.begins_within(self, bus: Rider, distance: F64) -> Bool {
  @enters < (@entry_gap + distance) / max(bus.speed, pulling_away_speed)
}

// Whether they'd be in front of the bus before it could go first, and stopping would still keep
// them off its bumper. A slow bus needs more to spare, or it would start off and think better of
// it.
fn LaneVisit.is_imminent(self, bus: Rider) -> Bool {
  @entry_gap > bumper_gap and @begins_within(bus, 1.0 + max(0.0, pulling_away_speed - bus.speed))
}

// Whether the bus has to wait for the other, and would be in this one's way while it drew up,
// stood or pulled away.
fn LaneVisit.is_cut_off_by_wait_for(self, other: LaneVisit, bus: Rider) -> Bool {
  room = other.least_gap - standoff
  left_to_go = @entry_gap + passing_length(bus) - room
  room < bus.cruise * other.leaves
    and left_to_go > -creeping_distance
    and @enters < other.leaves + left_to_go / pulling_away_speed
}

// Whether even firm braking would be too late, and they won't have gone by then either.
fn LaneVisit.is_too_near(self, bus: Rider) -> Bool {
  @least_gap < least_standoff + bus.speed * min(bus.speed / (2.0 * firm_braking), @leaves)
}

// The bus slows evenly toward a stop, but only until it's slow enough to find them gone.
fn LaneVisit.approach_speed(self, bus: Rider, short: F64) -> F64 {
  room = @least_gap - short
  if room <= 0.0 { return 0.0 }
  gentle = (2.0 * gentle_braking * room).sqrt()
  even = bus.speed - bus.speed * bus.speed / (2.0 * room) * tick_seconds
  max(max(gentle, even), room / @leaves)
}

// The visits to its lane that a party has yet to finish, ahead of the bus or at its side.
fn visits_by(bus: Rider, party: [Sighting]) -> List<LaneVisit> {
  party
    .filter_map(walker => visit_by(bus, walker))
    .filter(visit => visit.entry_gap > -passing_length(bus))
}

fn visit_by(bus: Rider, walker: Sighting) -> LaneVisit? {
  (aside, pace) = (walker.position.y - bus.position.y, walker.velocity.y.abs())
  gap = bus.gap_to(walker.position)
  if pace < slowest_pace {
    if aside.abs() > half_lane(bus) { return none }
    return LaneVisit { enters: 0.0, leaves: F64.infinity(), entry_gap: gap, least_gap: gap }
  }

  to_middle = if walker.velocity.y > 0.0 { -aside } else { aside }
  enters = max(0.0, (to_middle - half_lane(bus)) / pace)
  leaves = (to_middle + half_lane(bus)) / pace
  if leaves <= 0.0 { return none }
  least_gap = min(gap, bus.gap_to(walker.expected_in(leaves)))
  LaneVisit { enters, leaves, entry_gap: bus.gap_to(walker.expected_in(enters)), least_gap }
}

// How far the bus goes while it's across someone's path.
fn passing_length(bus: Rider) -> F64 { 2.0 * (bus.vehicle.half_length + person_radius) }

// The margin grows with speed, so that a stopped bus can edge past someone who stands by its lane.
fn half_lane(bus: Rider) -> F64 { bus.vehicle.half_width + person_radius + 0.1 * bus.speed }
