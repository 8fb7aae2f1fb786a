// What the tests of the rules share. Times are in ticks, 30 to a second.
import ./mind { Temper }
import ./rider { Flow, Rider, Speed }
import ./road { Side }
import ./round { Round }
import ./street { Street }
import ./traffic { Demand }
import ./trail { Sighting }
import ./vector { Vector }
import ./walker { Walker }

pub const rush = Demand { scooters: 2.6 }
pub const nobody_new = Demand { scooters: 0.0 }

// No scooters, and a bus only if it's due.
pub fn only_a_bus(flow: Flow, is_due: Bool = true) -> Demand {
  if is_due { Demand { ..nobody_new, bus: flow } } else { nobody_new }
}

// An eastbound scooter at 5 meters a second.
pub fn scooter_at(x: F64, y: F64, id: Int = 0) -> Rider {
  Rider { id, flow: :east, position: Vector { x, y }, cruise: 5.0, speed: 5.0, lane: y, aim: y }
}

// An eastbound bus that would like to go as fast as that scooter. Its nose is 3.8 meters past `x`.
pub fn bus_at(x: F64, y: F64, speed: Speed = 5.0) -> Rider {
  Rider { ..scooter_at(x, y), vehicle: :bus, speed }
}

// Someone who's walking south.
pub fn seen_at(x: F64, y: F64, speed: F64 = 0.0, doubt: F64 = 0.0) -> Sighting {
  Sighting { position: Vector { x, y }, velocity: Vector { y: speed }, doubt }
}

// Someone who's on their way across, and has got this far.
pub fn crossing_at(x: F64, y: F64, home: Side = :north, temper: Temper = :calm) -> Walker {
  var walker = Walker(temper, home, x)
  walker.mind.cross([])
  for _ in 0..60 { walker.step_to(Vector { x, y }) }
  walker
}

// A busy street, with these people waiting 3 meters apart on the north curb.
pub fn street_with(tempers: [Temper], seed: Int = 1) -> Street {
  var street = Street(seed)
  for i, temper in tempers { street.welcome(Walker(temper, :north, 10.0 + 3.0 * F64(i))) }
  run_for(edit street, 8 * 30, rush)
  street
}

pub fn places_in(round: Round) -> List<Vector> {
  round.street.walkers.map(walker => walker.position())
}

pub fn run_for(edit street: Street, ticks: Int, demand: Demand) {
  for _ in 0..ticks { street.tick(demand) }
}

pub fn run_to(edit round: Round, tick: Int) {
  while round.ticks < tick { round.tick() }
}

pub fn run_to_end(edit round: Round) {
  while not round.is_over() { round.tick() }
}
