// The points that float behind whoever has just arrived.
import ../award { Award }
import ../camera { Camera }
import ../party { ids_of, leader_of }
import ../road { Body, are_apart, road_width, street_length }
import ../vector { Vector }
import ../walker { Walker }
import ./brush { Brush }
import ./people { shown_at }

// The room that a figure takes up on the screen, in meters, with a margin round its pill.
const width = 1.54
const height = 0.76
const margin = 0.04

// A figure has faded away once its walker is this far past the curb.
const fade_distance = 2.4

data Figure { award: Award, at: Vector, opacity: F64 }

// A figure stays upright, so on a tall screen its width lies across the street.
fn reach(camera: Camera) -> Vector {
  match camera {
    :wide => Vector { x: width / 2.0, y: height / 2.0 }
    :tall => Vector { x: height / 2.0, y: width / 2.0 }
  }
}

fn have_room(a: Vector, b: Vector, camera: Camera) -> Bool {
  are_apart(Body.around(a, reach(camera)), Body.around(b, reach(camera)))
}

fn figures_of(walkers: [Walker], camera: Camera, lag: F64) -> List<Figure> {
  // No figure touches another, whoever arrives and wherever they do.
  claim every i, figure in result {
    every earlier in result[..i] { have_room(figure.at, earlier.at, camera) }
  }

  var figures = List<Figure>()
  for id in in_order_of_arrival(walkers) {
    walker = walkers[id]
    award = walker.award else continue
    opacity = fade_distance - (walker.depth() - road_width)
    if opacity <= 0.0 { continue }
    var at = place_behind(walker, camera, lag)
    while not figures.all(other => have_room(at, other.at, camera)) {
      at.y -= walker.home.forward * 0.02
    }

    figures.push(Figure { award, at, opacity })
  }

  figures
}

// A later party's figures make way for an earlier one's. Within a party they go along the street,
// so that they don't swap places from one frame to the next.
fn in_order_of_arrival(walkers: [Walker]) -> List<Int> {
  ids_of(walkers).sorted_by(id => {
    lead = walkers[leader_of(walkers, id)].depth()
    ((-lead).ordered_bits(), walkers[id].position().x.ordered_bits())
  })
}

// Where a figure goes if nothing's in its way: just behind its walker, and all in view.
fn place_behind(walker: Walker, camera: Camera, lag: F64) -> Vector {
  (at, half) = (shown_at(walker, lag), reach(camera))
  x = at.x.clamp(half.x, street_length - half.x)
  Vector { x, y: at.y - walker.home.forward * (half.y + 0.5) }
}

pub fn paint_points(brush: Brush, walkers: [Walker], lag: F64) {
  for figure in figures_of(walkers, brush.camera, lag) {
    color = if figure.award.is_quiet { "#8dffd9" } else { "#f4ecdf" }
    brush.faded(figure.opacity, () => {
      brush.upright(figure.at, () => {
        brush.slab(0.0, 0.0, width - 2.0 * margin, height - 2.0 * margin, 0.25, "#1b1626")
      })

      brush.write("+{figure.award.points()}", figure.at, 0.54, color)
    })
  }
}
