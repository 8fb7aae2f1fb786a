// What only the player can see: the routes, and the drag that's under way.
import ../drag { Drag }
import ../party { leader_of, members_with }
import ../round { Round }
import ../route { route_along }
import ../vector { Vector }
import ../walker { Walker }
import ./brush { Brush }
import ./people { color_of }

pub fn paint_routes(brush: Brush, walkers: [Walker]) {
  for walker in walkers {
    route = walker.route_left()
    if route.is_empty() { continue }
    color = color_of(walker.mind.temper)

    // Starting from the far end keeps the dots still as the walker moves.
    brush.faded(0.55, () => brush.dotted_line(route.reversed() + [walker.position()], 0.1, color))
  }
}

pub fn ring_party(brush: Brush, walkers: [Walker], id: Int, color: Str) {
  for member in members_with(walkers, id) {
    brush.ring(walkers[member].position(), 0.66, 0.07, color)
  }
}

pub fn paint_drag(brush: Brush, round: Round, drag: Drag) {
  walkers = round.street.walkers
  leader = walkers[leader_of(walkers, drag.walker)]
  ring_party(brush, walkers, drag.walker, "#fff")
  match drag.intent(round) {
    :nothing => brush.dotted_line([leader.position(), drag.tip], 0.12, "#fff")
    :send => paint_proposal(brush, leader, drag.stroke(), "#fff")
    :correct => paint_proposal(brush, leader, drag.stroke(), "#ff9d5c")
    :join(host) => paint_offer(brush, walkers, leader, host, color_of(:calm))
    :refused(host, _) => paint_offer(brush, walkers, leader, host, "#ff5d52")
  }
}

fn paint_proposal(brush: Brush, leader: Walker, stroke: [Vector], color: Str) {
  route = route_along(leader.home, leader.position(), stroke)
  brush.line([leader.position()] + route, 0.13, color)
  if route.last() is some(end) { brush.ring(end, 0.35, 0.1, color) }
}

fn paint_offer(brush: Brush, walkers: [Walker], guest: Walker, host: Int, color: Str) {
  brush.dotted_line([guest.position(), walkers[host].position()], 0.16, color)
  ring_party(brush, walkers, host, color)
}

// Until someone has been sent, a ghostly pointer shows how it's done.
pub fn paint_suggestion(brush: Brush, round: Round, seconds: F64) {
  walkers = round.street.walkers
  if round.is_night() or walkers.any(walker => walker.mind.plan is :cross(_)) { return }
  first = walkers.first_where(walker => walker.mind.temper.is_calm and not walker.has_given_up)
    else return
  share = (seconds / 2.5).floor_mod(1.0)
  start = first.home.point(first.position().x, -0.2)
  tip = first.home.point(start.x, 8.0 * share)
  brush.faded(4.0 * share * (1.0 - share), () => {
    brush.dotted_line([start, tip], 0.14, "#fff")
    brush.ring(first.position(), 0.7, 0.07, "#fff")
    brush.ring(tip, 0.35, 0.1, "#fff")
  })
}
