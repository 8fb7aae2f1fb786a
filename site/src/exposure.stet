// What a camera with its shutter open would have gathered over a round. Every line in it is a path
// that someone really took.
import ./party { members_with }
import ./rider { Flow }
import ./road { center_line, street_length }
import ./street { Street }
import ./vector { Vector }
import ./walker { Walker }

const ticks_between_samples = 3
const spark_margin = 0.5

pub data Streak { flow: Flow, points: List<Vector> = [] }

// A flash catches a party in mid-stream. `parting` is how hard the traffic was bending round it.
pub data Flash { position: Vector, party: List<Walker>, parting: F64 }

// The maps are by rider, by walker and by party.
pub type Exposure {
  pub readonly streaks: Map<Int, Streak> = Map(),
  pub readonly crossings: Map<Int, List<Vector>> = Map(),
  pub readonly honks: List<Vector> = [],
  best_moments: Map<Int, Flash> = Map(),
}
  // No spark is beyond either end of the picture, or under its frame.
  claim every spark in @honks { not (spark.x < 0.5 or spark.x > 31.5) }

pub fn Exposure.new() -> Exposure { Exposure {} }

pub fn Exposure.record(edit self, street: Street, tick: Int) {
  claim @honks.size == old @honks.size + street.honks.size

  for honk in street.honks { @honks.push(spark_for(honk.rider.position)) }
  if tick % ticks_between_samples != 0 { return }
  for rider in street.traffic.riders {
    if not (-1.0 < rider.position.x < street_length + 1.0) { continue }
    edit streak = @streaks.get_or_insert(rider.id, Streak { flow: rider.flow })
    streak.points.push(rider.position)
  }

  for id, walker in street.walkers {
    if not walker.is_on_road() { continue }
    @crossings.get_or_insert(id, []).push(walker.position())
    if walker.mind.plan is :cross(_) { @consider_flash(street, id) }
  }
}

// A rider can honk before they've come into view, and then the spark is at that edge.
fn spark_for(place: Vector) -> Vector {
  Vector { x: place.x.clamp(spark_margin, street_length - spark_margin), y: place.y }
}

fn Exposure.consider_flash(edit self, street: Street, leader: Int) {
  position = street.walkers[leader].position()
  if not is_in_mid_stream(position) { return }
  parting = parting_around(street, position)
  if @best_moments.get(leader) is some(best) and best.parting >= parting { return }
  party = members_with(street.walkers, leader).map(id => street.walkers[id])
  @best_moments[leader] = Flash { position, party, parting }
}

// Here there's room for traffic to be seen passing on both sides.
fn is_in_mid_stream(point: Vector) -> Bool { 2.3 < (point.y - center_line).abs() < 3.5 }

// Adds up how far the riders near a point have swung out of their lanes.
fn parting_around(street: Street, point: Vector) -> F64 {
  var parting = 0.0
  for rider in street.traffic.riders {
    if rider.position.distance_to(point) < 4.0 { parting += (rider.position.y - rider.lane).abs() }
  }

  parting
}

// The best moments, leaving out any that would be printed on top of a better one.
pub fn Exposure.flashes(self) -> List<Flash> {
  var chosen = List<Flash>()
  for flash in @best_moments.values().sorted_by(moment => (-moment.parting).ordered_bits()) {
    if not chosen.any(other => overlap(flash.position, other.position)) { chosen.push(flash) }
  }

  chosen
}

fn overlap(a: Vector, b: Vector) -> Bool { (a.x - b.x).abs() < 9.0 and (a.y - b.y).abs() < 3.0 }

// With fewer crossings there are fewer bowed streaks, so each is printed more strongly.
pub fn Exposure.contrast(self) -> F64 { 80.0 / F64(@crossings.size + 2).sqrt() }

fn Streak.y_at(self, x: F64) -> F64? {
  @points.min_by(point => (point.x - x).abs().ordered_bits())?.y
}

// How a streak went past a spot. `gap` is how far from it, and `bow` is how much farther that is
// than it was a little before and after.
pub data Curve { spot: Vector, gap: F64, bow: F64 }

pub fn Streak.curve_past(self, spot: Vector) -> Curve? {
  offset = (try @y_at(spot.x)) - spot.y
  before = (try @y_at(spot.x - 6.0)) - spot.y
  after = (try @y_at(spot.x + 6.0)) - spot.y
  Curve { spot, gap: offset.abs(), bow: offset.abs() - (before.abs() + after.abs()) / 2.0 }
}

// Two minutes of traffic would fill every gap that it had made. So, as in a darkroom, a streak is
// printed more strongly where it bows round a flash, and held back where it would cover one. This
// gives the factor for its brightness at `x`.
pub fn Curve.emphasis(self, x: F64, contrast: F64) -> F64 {
  nearness = max(0.0, 1.0 - ((x - @spot.x) / 9.0).powi(2))
  if @gap < 0.75 { return 1.0 - nearness.powi(3) }
  if @gap < 2.8 { 1.0 + contrast * @bow.clamp(0.0, 1.0) * nearness } else { 1.0 }
}
