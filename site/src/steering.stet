// How a rider picks a line and a pace. These functions only propose, and traffic.stet has the last
// word on where anyone goes. They're given sightings and never walkers, so they can't see a route.
import ./courtesy { clearing_distance, courteous_speed }
import ./rider { Pace, Rider }
import ./road { Side, person_radius }
import ./trail { Sighting }

const sight = 13.0

// The lines that a scooter chooses among, measured from the middle of the road.
pub const innermost_line = 0.5
pub const outermost_line = 5.25
const line_count = 20
const line_spacing = 0.25

// Returns the y that costs least: near the rider's own lane, and clear of where others will be.
pub fn choose_line(rider: Rider, walkers: [Sighting], riders: [Rider]) -> F64 {
  ahead = walkers.filter(walker => -1.2 < rider.distance_to(walker.position) < sight)
  near = riders.filter(other => is_neighbor(rider, other))
  var best = rider.aim, least = F64.infinity()
  for i in 0..line_count {
    line = nth_line(rider, i)
    var cost = 0.12 * (line - rider.lane).abs() + 0.08 * (line - rider.aim).abs()
    cost += 0.05 * (line - rider.position.y).powi(2)
    for walker in ahead { cost += walker_cost(rider, line, walker) }
    for other in near { cost += neighbor_cost(rider, line, other) }
    if cost < least { (best, least) = (line, cost) }
  }

  best
}

// Each rider's lines are shifted a little to take in their own lane, or all would share the same
// ruts.
fn nth_line(rider: Rider, n: Int) -> F64 {
  shift = rider.lane - (rider.lane / line_spacing).round() * line_spacing
  rider.flow.line(innermost_line + F64(n) * line_spacing) + shift
}

fn is_neighbor(rider: Rider, other: Rider) -> Bool {
  reach = rider.vehicle.half_length + other.vehicle.half_length
  other.id != rider.id
    and other.flow == rider.flow
    and -reach - 0.6 < rider.distance_to(other.position) < reach + 5.0
}

// The span of y where a walker is expected to be while the rider goes past, `seconds` from now.
type Passing { seconds: F64, low: F64, high: F64 }

fn passing(rider: Rider, walker: Sighting) -> Passing {
  closing = max(rider.speed - walker.velocity.x * rider.flow.sign, 2.0)
  reach = rider.vehicle.half_length + person_radius
  distance = rider.distance_to(walker.position)
  seconds = max(distance - reach, 0.0) / closing
  first = walker.expected_in(seconds).y
  last = walker.expected_in(max(distance + clearing_distance(rider, walker), 0.0) / closing).y
  Passing { seconds, low: min(first, last), high: max(first, last) }
}

// This is negative inside the span.
fn Passing.gap_to(self, y: F64) -> F64 { max(@low - y, y - @high) }

// How far toward a line the rider can get in this time.
fn reached(rider: Rider, line: F64, seconds: F64) -> F64 {
  most = rider.top_drift() * 0.75 * seconds
  line.clamp(rider.position.y - most, rider.position.y + most)
}

// Rises from 0, where there's all the room that's wanted, to 1, where there's none.
fn squeeze(gap: F64, room: F64) -> F64 { max(0.0, 1.0 - gap / room).powi(2) }

// The ground that a walker is about to leave costs nothing, so riders aim for it.
fn walker_cost(rider: Rider, line: F64, walker: Sighting) -> F64 {
  pass = passing(rider, walker)
  room = 1.25 + 0.4 * walker.doubt
  on_arrival = reached(rider, line, pass.seconds + 0.1)
  crowding = squeeze(pass.gap_to(on_arrival), room) + 0.5 * squeeze(pass.gap_to(line), room)
  cuts_across = (on_arrival < pass.low) != (line < pass.low)
  40.0 * (crowding + if cuts_across { 0.5 } else { 0.0 }) / (1.0 + pass.seconds)
}

fn neighbor_cost(rider: Rider, line: F64, other: Rider) -> F64 {
  room = rider.vehicle.half_width + other.vehicle.half_width + 0.5
  crowding = squeeze((other.position.y + other.drift * 0.5 - line).abs(), room)
  if gap_behind(rider, other) > 0.3 {
    return crowding * (rider.cruise - other.speed).clamp(0.2, 3.0)
  }

  is_beyond = (other.position.y - rider.position.y) * (line - other.position.y) > 0.0
  if is_beyond { 3.0 } else { 3.0 * crowding }
}

fn gap_behind(rider: Rider, other: Rider) -> F64 {
  rider.distance_to(other.position) - rider.vehicle.half_length - other.vehicle.half_length
}

// The walker is ahead, it's too late to steer round them, and there's no room left to stop gently.
pub spec fn must_stop_for(rider: Rider, walker: Sighting) -> Bool {
  gap = rider.gap_to(walker.position)
  0.0 < gap < sight and is_in_the_way(rider, walker) and gap < stopping_distance(rider, walker)
}

pub fn choose_pace(rider: Rider, walkers: [Sighting], riders: [Rider]) -> Pace {
  claim match result {
    :conflict(i) => 0 <= i < walkers.size and must_stop_for(rider, walkers[i])
    :ride(_) => every walker in walkers { not must_stop_for(rider, walker) }
  }

  var speed = courteous_speed(rider, walkers)
  for i, walker in walkers {
    // A rider who's already alongside keeps going, or each would wait for the other for ever.
    gap = rider.gap_to(walker.position)
    if not (0.0 < gap < sight) { continue }
    if is_startled_by(rider, walker) { speed = min(speed, rider.cruise * 0.7) }
    if not is_in_the_way(rider, walker) { continue }
    if gap < stopping_distance(rider, walker) { return :conflict(i) }
    if gives_way(rider, walker) { speed = min(speed, (gap - 0.7) * 0.9) }
  }

  for other in riders {
    if is_neighbor(rider, other) { speed = min(speed, following_speed(rider, other)) }
  }

  :ride(speed)
}

// Whether it's too late to steer round someone. At speed, an unreadable walker counts as wider.
fn is_in_the_way(rider: Rider, walker: Sighting) -> Bool {
  pass = passing(rider, walker)
  margin = if is_readable(walker) { 0.0 } else { 0.08 * rider.speed }
  width = rider.vehicle.half_width + person_radius + margin
  is_edging_past = rider.has_all_but_stopped() and pass.gap_to(rider.position.y) >= width
  not is_edging_past and pass.gap_to(reached(rider, rider.aim, pass.seconds)) < width
}

// A rider who's taken by surprise needs longer to stop than one who's already giving way.
fn stopping_distance(rider: Rider, walker: Sighting) -> F64 {
  thinking = if gives_way(rider, walker) { 0.0 } else { 0.18 * rider.speed }
  0.25 + thinking + rider.speed * rider.speed / 18.0
}

// A scooter that's boxed in slows down early for someone it can read, and has no need to honk.
fn gives_way(rider: Rider, walker: Sighting) -> Bool {
  rider.vehicle == :scooter and is_readable(walker)
}

fn is_readable(walker: Sighting) -> Bool {
  walker.doubt < 0.5 or Side.all.any(side => is_on_or_leaving_pavement(walker, side))
}

// It's no surprise that someone who's stepping off a curb has only just started walking.
fn is_on_or_leaving_pavement(walker: Sighting, side: Side) -> Bool {
  depth = side.depth_of(walker.position)
  depth <= 0.0 or (depth < 1.0 and walker.velocity.y * side.forward > 0.1)
}

// Whether a rider is bearing down on someone they can't read.
pub fn is_startled_by(rider: Rider, walker: Sighting) -> Bool {
  not is_readable(walker)
    and 0.0 < rider.gap_to(walker.position) < 6.0
    and (walker.position.y - rider.position.y).abs() < 2.0
}

fn following_speed(rider: Rider, other: Rider) -> F64 {
  width = rider.vehicle.half_width + other.vehicle.half_width
  gap = gap_behind(rider, other)
  is_following = gap > 0.0 and (other.position.y - rider.position.y).abs() < width + 0.1
  if is_following { other.speed + (gap - 0.6) * 1.2 } else { rider.cruise }
}
