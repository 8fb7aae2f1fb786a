// Scooters and buses, from above. Their colors are muted so that the walkers stand out.
import browser
import ../rider { Rider }
import ../road { street_length }
import ../vector { Vector }
import ./brush { Brush }

const paints: List<Text> = [
  "#a8433f", "#c9c4bd", "#47699c", "#23222b", "#7f9a8b", "#8c6a9e", "#b5834d",
]

const jackets: List<Text> = ["#31384f", "#6f7890", "#5a4742", "#8f8a86", "#3f5750"]
const helmets: List<Text> = ["#d8d4cf", "#b5524a", "#6d8fc0", "#1d1c24"]
const shadow = "rgb(8 6 20 / 0.3)"

// `lag` is how many seconds before the latest tick to show them, which keeps motion smooth.
pub fn shown_at(rider: Rider, lag: F64) -> Vector { rider.position - rider.velocity() * lag }

pub fn paint_vehicles(brush: Brush, riders: [Rider], dusk: F64, lag: F64) {
  in_view = riders.filter(rider => -5.0 < rider.position.x < street_length + 5.0)
  beam = brush.pen.create_linear_gradient(0, 0, 3.6, 0)
  beam.add_color_stop(0, "rgb(255 225 160 / {(0.05 + 0.27 * dusk).to_fixed(3)})")
  beam.add_color_stop(1, "rgb(255 225 160 / 0)")
  brush.shining(() => {
    for rider in in_view {
      at_rider(brush, rider, lag, () => paint_beam(brush, rider, beam))
    }
  })

  for rider in in_view {
    at_rider(brush, rider, lag, () => {
      match rider.vehicle {
        :scooter => paint_scooter(brush, rider.id)
        :bus => paint_bus(brush)
      }

      paint_tail_light(brush, rider)
    })
  }
}

fn at_rider(brush: Brush, rider: Rider, lag: F64, paint: fn()) {
  heading = Vector { x: (rider.speed + 2.5) * rider.flow.sign, y: rider.drift }
  brush.placed(shown_at(rider, lag), heading.angle(), paint)
}

fn paint_beam(brush: Brush, rider: Rider, beam: CanvasGradient) {
  pen = brush.pen
  spread = rider.vehicle.half_width - 0.2
  pen.translate(rider.vehicle.half_length - 0.2, 0)
  pen.fill_style = beam
  pen.begin_path()
  pen.move_to(0, -spread)
  pen.line_to(3.6, -spread - 0.8)
  pen.line_to(3.6, spread + 0.8)
  pen.line_to(0, spread)
  pen.fill()
}

fn paint_scooter(brush: Brush, id: Int) {
  brush.slab(0.0, 0.0, 1.8, 0.66, 0.33, shadow)
  brush.slab(0.0, 0.0, 1.7, 0.13, 0.06, "#121118")
  brush.slab(-0.05, 0.0, 1.42, 0.42, 0.2, paints[id % paints.size])
  brush.slab(-0.28, 0.0, 0.74, 0.28, 0.12, "#1b1a22")
  brush.slab(0.4, 0.0, 0.07, 0.6, 0.03, "#b9b7c2")
  brush.oval(0.64, 0.0, 0.06, 0.11, "#fff3c9")

  // Some carry a crate of oranges, and some a passenger.
  if id % 9 == 0 {
    brush.slab(-0.52, 0.0, 0.48, 0.58, 0.05, "#8a6a44")
    for i in 0..6 {
      brush.disc(-0.62 + F64(i % 2) * 0.2, F64(i / 2 - 1) * 0.17, 0.085, "#d1853a")
    }
  } else if id % 3 == 0 {
    paint_seated(brush, -0.45, id / 3)
  }

  for y in [-0.21, 0.21] {
    brush.slab(0.18, y, 0.44, 0.1, 0.05, jackets[id % jackets.size])
  }

  paint_seated(brush, -0.06, id)
}

fn paint_seated(brush: Brush, x: F64, look: Int) {
  brush.oval(x, 0.0, 0.19, 0.29, jackets[look % jackets.size])
  brush.disc(x + 0.05, 0.0, 0.16, helmets[look % helmets.size])
}

fn paint_bus(brush: Brush) {
  brush.slab(0.0, 0.0, 7.85, 2.3, 0.45, shadow)
  brush.slab(0.0, 0.0, 7.6, 2.1, 0.35, "#c9402f")
  brush.slab(3.2, 0.0, 0.8, 1.8, 0.25, "#1c2a3d")
  brush.slab(-0.25, 0.0, 6.7, 1.76, 0.2, "#e3b23c")
  brush.slab(0.5, 0.0, 1.9, 1.1, 0.2, "#efe3c8")
  for x in [-2.6, -1.5, 2.3] { brush.slab(x, 0.0, 0.6, 0.7, 0.08, "#c4952b") }
  for y in [-0.72, 0.72] { brush.oval(3.72, y, 0.07, 0.16, "#fff3c9") }
}

fn paint_tail_light(brush: Brush, rider: Rider) {
  tail = Vector { x: 0.07 - rider.vehicle.half_length }
  brush.slab(tail.x, 0.0, 0.08, rider.vehicle.half_width * 0.8, 0.04, "#ff4a3d")
  if rider.is_braking { brush.shining(() => brush.glow(tail, 0.9, "255 40 30", 0.9)) }
}
