// The long-exposure picture that ends a round.
import browser
import ../exposure { Exposure, Flash, Streak }
import ../road { street_length, street_width }
import ../vector { Vector }
import ../walker { Walker }
import ./brush { Brush }
import ./people { paint_still }
import ./scenery { paint_canopy, paint_scenery }

const streak_opacity = 0.07
const crossing_color = "#3fd4e0"
const gradient_stops = 32

pub fn paint_photograph(brush: Brush, exposure: Exposure, walkers: [Walker]) {
  flashes = exposure.flashes()
  paint_scenery(brush, 1.0)
  brush.rectangle(0.0, 0.0, street_length, street_width, "rgb(4 3 14 / 0.5)")
  brush.shining(() => {
    for id, streak in exposure.streaks {
      paint_streak(brush, streak, id, flashes, exposure.contrast())
    }

    for id, path in exposure.crossings { paint_crossing(brush, path, walkers[id]) }
  })

  for flash in flashes {
    for walker in flash.party { paint_still(brush, walker, walker.position()) }
  }

  paint_arrivals(brush, walkers)
  paint_canopy(brush, 1.0)

  // The sparks come last, so that nothing hides one.
  brush.shining(() => {
    for honk in exposure.honks { paint_flare(brush, honk) }
  })
}

// Everyone who got across stands on the pavement that they reached, loosely spread out.
fn paint_arrivals(brush: Brush, walkers: [Walker]) {
  for id, walker in walkers {
    if walker.award is none { continue }
    turn = F64(id) * 2.4
    at = walker.home.opposite()
      .point(walker.position().x + 1.3 * turn.cos(), -0.95 + 0.4 * (turn * 1.7).sin())
    brush.faded(0.6, () => paint_still(brush, walker, at))
  }
}

// One stream shows its headlights, and the other its tail lights. A few lamps are blue.
fn lamp_color(streak: Streak, id: Int) -> Text {
  match streak.flow {
    :east if id % 11 == 0 => "205 90% 70%"
    :east => "{22 + id % 5 * 4} 100% {56 + id % 3 * 6}%"
    :west => "{345 + id % 5 * 7} 100% {54 + id % 3 * 4}%"
  }
}

fn paint_streak(brush: Brush, streak: Streak, id: Int, flashes: [Flash], contrast: F64) {
  var opacities = List.filled(gradient_stops + 1, streak_opacity)
  for flash in flashes {
    curve = streak.curve_past(flash.position) else continue
    for i in 0..=gradient_stops {
      opacities[i] *= curve.emphasis(street_length * F64(i) / F64(gradient_stops), contrast)
    }
  }

  pen = brush.pen
  light = pen.create_linear_gradient(0, 0, street_length, 0)
  for i, opacity in opacities {
    color = "hsl({lamp_color(streak, id)} / {min(opacity, 1.0).to_fixed(3)})"
    light.add_color_stop(F64(i) / F64(gradient_stops), color)
  }

  pen.stroke_style = light
  pen.begin_path()
  for point in streak.points { pen.line_to(point.x, point.y) }
  pen.line_width = 0.045
  pen.stroke()
  pen.line_width = 0.26
  brush.faded(0.14, () => pen.stroke())
}

fn paint_crossing(brush: Brush, path: [Vector], walker: Walker) {
  if walker.mind.plan is not :cross(_) { return }
  brush.faded(0.04, () => brush.line(path, 0.3, crossing_color))
  brush.faded(0.3, () => brush.line(path, 0.04, crossing_color))
}

fn paint_flare(brush: Brush, at: Vector) {
  brush.glow(at, 0.3, "255 255 255", 0.35)
  brush.oval(at.x, at.y, 0.22, 0.014, "#fff8")
  brush.oval(at.x, at.y, 0.014, 0.22, "#fff8")
}
