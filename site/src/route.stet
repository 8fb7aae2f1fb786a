// Turns a line that the player has drawn into a route that can be walked.
import ./road { Side, road_width, street_length }
import ./vector { Vector }

// Each leg gains at least this much ground, which smooths out an unsteady hand.
pub const shortest_leg = 1.0

// A leg goes at most this far along the street for each meter across it.
pub const steepest_slant = 2.0

const end_depth = road_width + 0.3

// Routes keep this far from the ends of the street, so that a whole party stays in view.
const margin = 2.0

// Returns the points to walk through. They always lead onward, and if the stroke stops short they
// go straight on to the far curb.
pub fn route_along(side: Side, start: Vector, stroke: [Vector]) -> List<Vector> {
  var route = List<Vector>()
  var x = start.x, depth = side.depth_of(start)
  for point in stroke {
    if depth >= end_depth { break }
    if side.depth_of(point) < depth + shortest_leg { continue }
    next_depth = min(side.depth_of(point), end_depth)
    reach = (next_depth - depth) * steepest_slant
    x = point.x.clamp(margin, street_length - margin).clamp(x - reach, x + reach)
    depth = next_depth
    route.push(side.point(x, depth))
  }

  if depth < end_depth { route.push(side.point(x, end_depth)) }
  route
}
