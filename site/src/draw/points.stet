// The points that float behind whoever has just arrived.
import ../award { Award }
import ../camera { Camera }
import ../road { Body, are_apart, road_width }
import ../vector { Vector }
import ../walker { Walker }
import ./brush { Brush }
import ./people { shown_at }

// The room that a figure takes up on the screen, in meters.
const width = 1.0
const height = 0.42

// A figure has faded away once its walker is this far past the curb.
const fade_distance = 2.4

data Figure { award: Award, at: Vector, opacity: F64 }

// A figure stays upright, so on a tall screen its width lies across the street.
fn reach(camera: Camera) -> Vector {
  match camera {
    :wide => Vector { x: width / 2.0, y: height / 2.0 }
    :tall => Vector { x: height / 2.0, y: width / 2.0 }
  }
}

fn have_room(a: Vector, b: Vector, camera: Camera) -> Bool {
  are_apart(Body.around(a, reach(camera)), Body.around(b, reach(camera)))
}

fn figures_of(walkers: [Walker], camera: Camera, lag: F64) -> List<Figure> {
  // No figure touches another, whoever arrives and wherever they do.
  claim every i, figure in result {
    every earlier in result[..i] { have_room(figure.at, earlier.at, camera) }
  }

  var figures = List<Figure>()
  for walker in walkers {
    award = walker.award else continue
    opacity = fade_distance - (walker.depth() - road_width)
    if opacity <= 0.0 { continue }
    at = shown_at(walker, lag) - Vector { y: walker.home.forward * 0.85 }
    figures.push(Figure { award, at, opacity })
  }

  figures
}

pub fn paint_points(brush: Brush, walkers: [Walker], lag: F64) {
  for figure in figures_of(walkers, brush.camera, lag) {
    color = if figure.award.is_quiet { "#8dffd9" } else { "#f4ecdf" }
    brush.faded(
      figure.opacity,
      () => brush.write("+{figure.award.points()}", figure.at, 0.42, color),
    )
  }
}
