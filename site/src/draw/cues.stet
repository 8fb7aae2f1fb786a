// Signs of what people are thinking: what riders expect, who's startled, and who wants what.
import browser
import ../rider { Flow, Rider, Vehicle }
import ../road { street_length, ticks_a_second }
import ../round { Round }
import ../steering { is_startled_by }
import ../street { Street }
import ../traffic { bus_line }
import ../trail { Sighting }
import ../vector { Vector }
import ../walker { Walker }
import ./brush { Brush }
import ./people { color_of }
import ./scenery { symbol_of }
import ./vehicles

// A ring shows this much of the end of a party's patience.
const ring_ticks = 8 * ticks_a_second

pub fn paint_ground_cues(brush: Brush, round: Round, lag: F64) {
  street = round.street
  for flow in Flow.all {
    if round.warns_of_bus(flow) {
      paint_bus_lane(brush, flow, street.traffic.bus_to_watch(flow))
    }
  }

  for id, walker in street.walkers {
    if walker.is_on_road() {
      paint_expectation(brush, people.shown_at(walker, lag), walker.trail.sighting())
    } else if round.patience_left(id) is some(ticks) and ticks <= ring_ticks {
      paint_patience(brush, walker, people.shown_at(walker, lag), F64(ticks) / F64(ring_ticks))
    }
  }
}

// The ring shrinks toward the road, where no bubble or neighbor hides the last of it.
fn paint_patience(brush: Brush, walker: Walker, at: Vector, share: F64) {
  brush.arc(at, 0.8, Vector { y: walker.home.forward }.angle(), share, 0.16, "#ff5d52")
}

// Marks the part of its lane that a bus has yet to pass over, more brightly as it gets near.
fn paint_bus_lane(brush: Brush, flow: Flow, bus: Rider?) {
  (back, wing) = (Vector { x: -0.55 * flow.sign }, Vector { y: Vehicle.bus.half_width })
  y = flow.line(bus_line)
  for i in 0..20 {
    tip = Vector { x: (F64(i) + 0.5) * street_length / 20.0, y }
    ahead = bus?.distance_to(tip) else street_length
    if ahead < 0.0 { continue }
    brush.faded(max(0.55 - ahead / 80.0, 0.15), () => {
      brush.line([tip + back - wing, tip, tip + back + wing], 0.14, "#ffc53d")
    })
  }
}

// Labels the lane of a bus that has yet to set out.
pub fn paint_bus_notices(brush: Brush, round: Round) {
  for flow in Flow.all {
    if round.warns_of_bus(flow) and round.street.traffic.bus_to_watch(flow) is none {
      at = Vector { x: street_length / 2.0 - 14.2 * flow.sign, y: flow.line(bus_line) }
      brush.tag("Bus soon", at, "#ffc53d")
    }
  }
}

// A fan that points where riders expect a walker to go. Doubt makes it wide and red.
fn paint_expectation(brush: Brush, at: Vector, sighting: Sighting) {
  pen = brush.pen
  reach = (sighting.velocity.length() * 2.4).clamp(1.7, 3.2)
  spread = 0.2 + 2.9 * sighting.doubt.powi(2)
  hue = (170.0 - 165.0 * sighting.doubt).to_fixed(0)
  brush.placed(at, sighting.velocity.angle(), () => {
    light = pen.create_radial_gradient(0, 0, 0, 0, 0, reach)
    light.add_color_stop(0, "hsl({hue} 95% 68% / 0.6)")
    light.add_color_stop(1, "hsl({hue} 95% 68% / 0)")
    pen.fill_style = light
    pen.begin_path()
    pen.move_to(0, 0)
    pen.arc(0, 0, reach, -spread, spread)
    pen.fill()
  })
}

pub fn paint_overhead_cues(brush: Brush, street: Street, seconds: F64, lag: F64) {
  sightings = street.sightings()
  for rider in street.traffic.riders {
    at = vehicles.shown_at(rider, lag)
    if rider.horn > 0 {
      paint_horn(brush, rider, at, seconds)
    } else if sightings.any(walker => is_startled_by(rider, walker)) {
      brush.tag("!", at + Vector { y: -0.6 }, "#fff4df")
    }
  }

  for walker in street.walkers { paint_thought(brush, walker, people.shown_at(walker, lag)) }
}

fn paint_horn(brush: Brush, rider: Rider, at: Vector, seconds: F64) {
  nose = at + Vector { x: rider.vehicle.half_length * rider.flow.sign }
  ripple = (seconds * 2.5).floor_mod(1.0)
  brush.faded(1.0 - ripple, () => brush.ring(nose, 0.3 + ripple, 0.06, "#ff8a70"))
  words = if rider.vehicle == :bus { "HOONK!" } else { "beep!" }
  brush.tag(words, nose + Vector { x: -1.3 * rider.flow.sign, y: -0.7 }, "#ff8a70")
}

fn paint_thought(brush: Brush, walker: Walker, at: Vector) {
  if walker.award is not none or walker.has_given_up { return }
  behind = at - Vector { y: walker.home.forward * 0.85 }
  if walker.mind.mood.is_panic {
    words = if walker.mind.mood == :frozen { "I can't!" } else { "Run!" }
    brush.tag(words, behind, color_of(walker.mind.temper))
  } else if walker.errand is some(stall) {
    brush.disc(behind.x, behind.y, 0.37, "#fff4df")
    brush.write(symbol_of(stall), behind, 0.46, "#000")
  }
}
