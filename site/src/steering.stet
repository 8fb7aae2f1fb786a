// How a rider picks a line and a pace. These functions only propose, and traffic.stet has the last
// word on where anyone goes. They're given sightings and never walkers, so they can't see a route.
import ./rider { Pace, Rider }
import ./road { person_radius }
import ./trail { Sighting }

const sight = 13.0

// The lines that a scooter chooses among, measured from the middle of the road.
pub const innermost_line = 0.4
pub const outermost_line = 5.4
const line_count = 21

// Returns the y that costs least: near the rider's own lane, and clear of where others will be.
pub fn choose_line(rider: Rider, walkers: [Sighting], riders: [Rider]) -> F64 {
  ahead = walkers.filter(walker => -1.2 < rider.distance_to(walker.position) < sight)
  near = riders.filter(other => is_neighbor(rider, other))
  var best = rider.aim, least = F64.infinity()
  for i in 0..line_count {
    share = F64(i) / F64(line_count - 1)
    line = rider.flow.line(innermost_line + (outermost_line - innermost_line) * share)
    var cost = 0.12 * (line - rider.lane).abs() + 0.08 * (line - rider.aim).abs()
    cost += 0.05 * (line - rider.position.y).powi(2)
    for walker in ahead { cost += walker_cost(rider, line, walker) }
    for other in near { cost += neighbor_cost(rider, line, other) }
    if cost < least { (best, least) = (line, cost) }
  }

  best
}

fn is_neighbor(rider: Rider, other: Rider) -> Bool {
  reach = rider.vehicle.half_length + other.vehicle.half_length
  other.id != rider.id
    and other.flow == rider.flow
    and -reach - 0.6 < rider.distance_to(other.position) < reach + 5.0
}

// The span of y where a walker is expected to be while the rider goes past, `seconds` from now.
type Passing { seconds: F64, low: F64, high: F64 }

fn passing(rider: Rider, walker: Sighting) -> Passing {
  closing = max(rider.speed - walker.velocity.x * rider.flow.sign, 2.0)
  reach = rider.vehicle.half_length + person_radius
  distance = rider.distance_to(walker.position)
  seconds = max(distance - reach, 0.0) / closing
  first = walker.expected_in(seconds).y
  last = walker.expected_in(max(distance + reach, 0.0) / closing).y
  Passing { seconds, low: min(first, last), high: max(first, last) }
}

// This is negative inside the span.
fn Passing.gap_to(self, y: F64) -> F64 { max(@low - y, y - @high) }

// How far toward a line the rider can get in this time.
fn reached(rider: Rider, line: F64, seconds: F64) -> F64 {
  most = rider.top_drift() * 0.75 * seconds
  line.clamp(rider.position.y - most, rider.position.y + most)
}

// Rises from 0, where there's all the room that's wanted, to 1, where there's none.
fn squeeze(gap: F64, room: F64) -> F64 { max(0.0, 1.0 - gap / room).powi(2) }

// The ground that a walker is about to leave costs nothing, so riders aim for it.
fn walker_cost(rider: Rider, line: F64, walker: Sighting) -> F64 {
  pass = passing(rider, walker)
  room = 1.25 + 0.6 * walker.doubt
  on_arrival = reached(rider, line, pass.seconds + 0.1)
  crowding = squeeze(pass.gap_to(on_arrival), room) + 0.5 * squeeze(pass.gap_to(line), room)
  40.0 * crowding / (1.0 + pass.seconds)
}

fn neighbor_cost(rider: Rider, line: F64, other: Rider) -> F64 {
  room = rider.vehicle.half_width + other.vehicle.half_width + 0.5
  crowding = squeeze((other.position.y + other.drift * 0.5 - line).abs(), room)
  if gap_behind(rider, other) > 0.3 {
    return crowding * (rider.cruise - other.speed).clamp(0.2, 3.0)
  }

  is_beyond = (other.position.y - rider.position.y) * (line - other.position.y) > 0.0
  if is_beyond { 3.0 } else { 3.0 * crowding }
}

fn gap_behind(rider: Rider, other: Rider) -> F64 {
  rider.distance_to(other.position) - rider.vehicle.half_length - other.vehicle.half_length
}

pub fn choose_pace(rider: Rider, walkers: [Sighting], riders: [Rider]) -> Pace {
  var speed = rider.cruise
  for i, walker in walkers {
    if not (0.0 < rider.distance_to(walker.position) < sight) { continue }
    if is_in_the_way(rider, walker) { return :conflict(i) }
    speed = min(speed, wary_speed(rider, walker))
  }

  for other in riders {
    if is_neighbor(rider, other) { speed = min(speed, following_speed(rider, other)) }
  }

  :ride(speed)
}

// Whether it's too late to steer round someone, and nearly too late to stop.
fn is_in_the_way(rider: Rider, walker: Sighting) -> Bool {
  gap = rider.distance_to(walker.position) - rider.vehicle.half_length - person_radius
  if gap > 0.4 + rider.speed * rider.speed / 13.0 { return false }
  pass = passing(rider, walker)
  pass.gap_to(reached(rider, rider.aim, pass.seconds)) < rider.vehicle.half_width + person_radius
}

// Riders ease off near someone they can't read.
fn wary_speed(rider: Rider, walker: Sighting) -> F64 {
  is_near =
    rider.distance_to(walker.position) < 7.0 and (walker.position.y - rider.position.y).abs() < 2.0
  if is_near { rider.cruise * (1.0 - 0.3 * walker.doubt) } else { rider.cruise }
}

fn following_speed(rider: Rider, other: Rider) -> F64 {
  width = rider.vehicle.half_width + other.vehicle.half_width
  gap = gap_behind(rider, other)
  is_following = gap > 0.0 and (other.position.y - rider.position.y).abs() < width + 0.1
  if is_following { other.speed + (gap - 0.6) * 1.2 } else { rider.cruise }
}
