import ./rider { Rider }
import ./round { Round }
import ./trail { Sighting }
import ./vector { Vector }

// An eastbound scooter at 5 meters a second.
pub fn scooter_at(x: F64, y: F64, id: Int = 0) -> Rider {
  Rider { id, flow: :east, position: Vector { x, y }, cruise: 5.0, speed: 5.0, lane: y, aim: y }
}

// Someone who's walking south.
pub fn seen_at(x: F64, y: F64, speed: F64 = 0.0, doubt: F64 = 0.0) -> Sighting {
  Sighting { position: Vector { x, y }, velocity: Vector { y: speed }, doubt }
}

pub fn run_to(edit round: Round, tick: Int) {
  while round.ticks < tick { round.tick() }
}
