// The river of vehicles. Whatever a rider would like to do, they only move onto clear ground.
import random { Rng }
import ./conflict {
  Conflict, are_real, has_only_steered, is_at_bumper, is_conflict, moves_at, only_the_aim_matters,
  reacts,
}
import ./rider { Flow, Pace, Rider, Vehicle, as_speed }
import ./road { Body, are_apart, person_at, tick_seconds }
import ./steering { choose_line, choose_pace, innermost_line, outermost_line }
import ./trail { Sighting }
import ./vector { Vector }

// A rider looks for a new line only this often, which is why a sudden move takes them by surprise.
const reaction_ticks = 9

pub const bus_line = 2.2
const bus_speed = 4.0

// The traffic has random numbers of its own, so that a walker's thoughts can't even disturb those.
// `conflicts` has those of the latest tick, and `moved` has its riders before any left or joined.
pub type Traffic {
  pub readonly riders: List<Rider> = [],
  pub readonly conflicts: List<Conflict> = [],
  moved: ProofOnly<List<Rider>> = proof_only([]),
  rng: Rng,
  next_id: Int = 0,
}
  // No vehicle ever touches another.
  claim every i in 0..@riders.size {
    every j in 0..@riders.size { i == j or are_apart(@riders[i].body(), @riders[j].body()) }
  }
  // No bus is ever moving sideways.
  claim every rider in @riders { keeps_straight(rider) }

pub fn Traffic.new(seed: Int) -> Traffic { Traffic { rng: random.new(seed) } }

pub fn Traffic.bus_to_watch(self, flow: Flow) -> Rider? {
  @riders.first_where(rider => rider.flow == flow and rider.is_bus_to_watch())
}

pub fn Traffic.is_clear_of(self, body: Body) -> Bool {
  @riders.all(rider => are_apart(rider.body(), body))
}

pub spec fn touches_nobody(riders: [Rider], walkers: [Sighting]) -> Bool {
  every rider in riders {
    every walker in walkers { are_apart(rider.body(), person_at(walker.position)) }
  }
}

spec fn keeps_straight(rider: Rider) -> Bool {
  opaque

  rider.vehicle != :bus or identical(rider.drift, 0.0)
}

spec fn never_swerves(before: Rider, after: Rider) -> Bool {
  opaque

  before.vehicle != :bus
    or before.position.y.is_nan()
    or (after.vehicle == :bus and after.position.y == before.position.y)
}

// Every rider reacts, and is still in the traffic afterward unless they've ridden off its far end.
pub spec fn all_react(before: Traffic, after: Traffic, walkers: [Sighting]) -> Bool {
  after.moved.size == before.riders.size and every i, moved in after.moved {
    reacts(before.riders[i], moved, walkers, after.conflicts)
      and never_swerves(before.riders[i], moved)
      and (moved.has_left() or any rider in after.riders { identical(rider, moved) })
  }
}

// What's trying to join the street in one tick. `scooters` is how many a second, each way.
pub data Demand { scooters: F64, bus: Flow? = none }

// Returns the traffic one tick later. It's a pure function, so this is all that riders go by.
pub fn Traffic.advanced(take self, walkers: [Sighting], demand: Demand) -> Traffic {
  claim if touches_nobody(old @riders, walkers) { touches_nobody(result.riders, walkers) }
  claim all_react(old self, result, walkers)
  claim are_real(result.conflicts, old @riders, walkers)

  @move_everyone(walkers)
  @moved = proof_only(@riders)
  @forget_one_who_left()
  if @newcomer(:east, demand) is some(rider) { @admit(rider, walkers) }
  if @newcomer(:west, demand) is some(rider) { @admit(rider, walkers) }
  self
}

fn Traffic.move_everyone(edit self, walkers: [Sighting]) {
  claim if touches_nobody(old @riders, walkers) { touches_nobody(@riders, walkers) }
  claim @riders.size == old @riders.size
  claim every i, rider in old @riders { reacts(rider, @riders[i], walkers, @conflicts) }
  claim every i, rider in old @riders { never_swerves(rider, @riders[i]) }
  claim are_real(@conflicts, old @riders, walkers)

  spec before = @riders
  @conflicts.clear()
  for i in 0..@riders.size {
    invariant every j in i..before.size { identical(@riders[j], before[j]) }
    invariant every j in 0..i { reacts(before[j], @riders[j], walkers, @conflicts) }
    invariant every j in 0..i { never_swerves(before[j], @riders[j]) }

    @steer(i, walkers)
    proof only_the_aim_matters(before[i], @riders[i], walkers)
    @roll(i, walkers)
  }
}

spec fn changes_only(i: Int, before: [Rider], after: [Rider]) -> Bool {
  after.size == before.size and every j, rider in before { j == i or identical(after[j], rider) }
}

fn Traffic.steer(edit self, i: Int, walkers: [Sighting]) {
  claim changes_only(i, old @riders, @riders) and has_only_steered(old @riders[i], @riders[i])
  claim if touches_nobody(old @riders, walkers) { touches_nobody(@riders, walkers) }

  @riders[i].ticks_since_look += 1
  if @riders[i].ticks_since_look >= reaction_ticks {
    @riders[i].ticks_since_look = 0
    @riders[i].aim = choose_line(@riders[i], walkers, @riders)
  }

  @riders[i].lean()
}

fn Traffic.pace_of(self, rider: Rider, walkers: [Sighting]) -> Pace {
  claim match result {
    :conflict(i) => 0 <= i < walkers.size and is_conflict(rider, walkers[i])
    :ride(_) => every walker in walkers { not is_conflict(rider, walker) }
  }

  // However a rider has judged things, someone right in front of them is a conflict.
  claim if any walker in walkers { is_at_bumper(rider, walker) } { result is :conflict(_) }

  in_front = walkers.find_where(walker => is_at_bumper(rider, walker))
  if in_front is some(walker) { :conflict(walker) } else { choose_pace(rider, walkers, @riders) }
}

fn Traffic.roll(edit self, i: Int, walkers: [Sighting]) {
  claim if touches_nobody(old @riders, walkers) { touches_nobody(@riders, walkers) }
  claim changes_only(i, old @riders, @riders) and identical(@riders[i].aim, old @riders[i].aim)
  claim reacts(old @riders[i], @riders[i], walkers, @conflicts)
  claim never_swerves(old @riders[i], @riders[i])
  claim identical(@conflicts, old @conflicts) or any walker in 0..walkers.size {
    is_conflict(old @riders[i], walkers[walker])
      and identical(@conflicts, old @conflicts + [Conflict { walker, rider: old @riders[i] }])
  }

  var rider = @riders[i]
  pace = @pace_of(rider, walkers)
  if pace is :conflict(walker) { @conflicts.push(Conflict { walker, rider }) }
  rider.set_pace(pace)

  to = @farthest_safe_place(i, rider, walkers) else rider.position
  if to.x == rider.position.x { rider.speed = 0.0 }
  if to.y == rider.position.y { rider.drift = 0.0 }

  // The move still matches the speed, even if that was just cut to zero.
  prove moves_at(rider.speed, rider.flow, rider.position.x, to.x)
  rider.position = to
  @riders[i] = rider
}

// A rider goes the way that they're leaning, or else straight on, or else just sideways.
fn Traffic.farthest_safe_place(self, i: Int, rider: Rider, walkers: [Sighting]) -> Vector? {
  claim if result is some(place) { @has_room(rider.body_at(place), walkers, except: i) }
  claim if result is some(place) { moves_at(rider.speed, rider.flow, rider.position.x, place.x) }
  claim if result is some(place) and rider.drift == 0.0 {
    rider.position.y.is_nan() or place.y == rider.position.y
  }

  step = rider.velocity() * tick_seconds
  for attempt in [step, Vector { x: step.x }, Vector { y: step.y }] {
    to = rider.position + attempt
    if @has_room(rider.body_at(to), walkers, except: i) { return to }
  }

  none
}

fn Traffic.has_room(self, body: Body, walkers: [Sighting], except: Int? = none) -> Bool {
  claim result
    == ((every walker in walkers { are_apart(body, person_at(walker.position)) })
      and every j in 0..@riders.size { except == j or are_apart(body, @riders[j].body()) })

  for j, other in @riders {
    if except != j and not are_apart(body, other.body()) { return false }
  }

  walkers.all(walker => are_apart(body, person_at(walker.position)))
}

// One a tick is enough, since fewer than nine riders join in a second, and any other who has left
// is out of view while they wait their turn.
fn Traffic.forget_one_who_left(edit self) {
  claim every rider in @riders {
    any before in old @riders { identical(rider, before) }
  }

  claim every before in old @riders {
    before.has_left() or any rider in @riders { identical(rider, before) }
  }

  gone = @riders.find_where(rider => rider.has_left()) else return
  _ = @riders.swap_remove(gone)
}

// A rider who has no room to join goes another way.
pub fn Traffic.admit(edit self, rider: Rider, walkers: [Sighting]) {
  proved require keeps_straight(rider)
  claim if touches_nobody(old @riders, walkers) { touches_nobody(@riders, walkers) }

  if @has_room(rider.body(), walkers) { @riders.push(rider) }
}

// Scooters hold back while a bus is due, so that it finds room.
fn Traffic.newcomer(edit self, flow: Flow, demand: Demand) -> Rider? {
  claim identical(@riders, old @riders)

  if demand.bus == flow {
    if @riders.any(rider => rider.vehicle == :bus and rider.flow == flow) { return none }
    return @at_entrance(:bus, flow, bus_line, bus_speed)
  }

  if not @rng.chance(demand.scooters * tick_seconds) { return none }

  // The quickest ride nearest the middle of the road.
  share = @rng.float()
  line = innermost_line + (outermost_line - innermost_line) * share
  cruise = 5.2 - 1.4 * share + 0.6 * @rng.float()
  @at_entrance(:scooter, flow, line, cruise)
}

fn Traffic.at_entrance(edit self, vehicle: Vehicle, flow: Flow, line: F64, cruise: F64) -> Rider {
  @next_id += 1
  lane = flow.line(line)
  position = Vector { x: flow.entrance(), y: lane }
  Rider { id: @next_id, vehicle, flow, position, cruise, speed: as_speed(cruise), lane, aim: lane }
}
