// One frame of the street, from the ground up.
import ../drag { Drag }
import ../road { tick_seconds }
import ../round { Round }
import ./brush { Brush }
import ./people { paint_people }
import ./plans { paint_drag, paint_routes }
import ./scenery { paint_canopy, paint_scenery }
import ./vehicles { paint_vehicles }

pub fn paint_scene(brush: Brush, round: Round, held: Drag?, lag: F64) {
  seconds = F64(round.ticks) * tick_seconds - lag
  paint_scenery(brush, round.dusk())
  paint_routes(brush, round.street.walkers)
  paint_vehicles(brush, round.street.traffic.riders, round.dusk(), lag)
  if held is some(drag) { paint_drag(brush, round, drag) }
  paint_people(brush, round.street.walkers, seconds, lag)
  paint_canopy(brush, round.dusk())
}
