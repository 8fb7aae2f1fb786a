// One frame of the street, from the ground up.
import ../drag { Drag }
import ../road { tick_seconds }
import ../round { Round }
import ./brush { Brush }
import ./cues { paint_bus_notices, paint_ground_cues, paint_overhead_cues }
import ./people { paint_people }
import ./plans { paint_drag, paint_routes, paint_suggestion, ring_party }
import ./points { paint_points }
import ./scenery { paint_canopy, paint_scenery }
import ./vehicles { paint_vehicles }

pub fn paint_scene(brush: Brush, round: Round, held: Drag?, chosen: Int?, lag: F64) {
  seconds = F64(round.ticks) * tick_seconds - lag
  paint_scenery(brush, round.dusk())
  paint_ground_cues(brush, round, lag)
  paint_routes(brush, round.street.walkers)
  paint_vehicles(brush, round.street.traffic.riders, round.dusk(), lag)
  paint_bus_notices(brush, round)
  if held is some(drag) { paint_drag(brush, round, drag) }
  if chosen is some(id) { ring_party(brush, round.street.walkers, id, "#fff") }
  paint_people(brush, round.street.walkers, seconds, lag)
  paint_canopy(brush, round.dusk())
  paint_overhead_cues(brush, round.street, seconds, lag)
  paint_points(brush, round.street.walkers, lag)
  if held is none and chosen is none { paint_suggestion(brush, round, seconds) }
}
