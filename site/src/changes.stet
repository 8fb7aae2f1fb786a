// How the walkers may differ before and after a move or a tick. The claims in street.stet and
// round.stet are written in these words, and the game never runs them.
import ./mind { keeps_to_the_plan, listening_left }
import ./party { has_set_out }
import ./route { route_along }
import ./trail { is_one_step_on }
import ./vector { Vector }
import ./walker { Walker }

// Everyone is still there, as the same person, and whoever had scored has the same award.
pub spec fn keeps_awards(before: [Walker], after: [Walker]) -> Bool {
  after.size >= before.size and every i, walker in before {
    after[i].home == walker.home
      and after[i].errand == walker.errand
      and after[i].turned_up == walker.turned_up
      and after[i].mind.temper == walker.mind.temper
      and (walker.award is none or after[i].award == walker.award)
  }
}

pub spec fn keeps_honks(before: [Walker], after: [Walker]) -> Bool {
  after.size >= before.size
    and every i, walker in before { after[i].was_honked_at == walker.was_honked_at }
}

// Nobody gives up, and nobody who had comes back.
pub spec fn nobody_gives_up(before: [Walker], after: [Walker]) -> Bool {
  after.size >= before.size
    and every i, walker in before { after[i].has_given_up == walker.has_given_up }
}

pub spec fn keeps_trails(before: [Walker], after: [Walker]) -> Bool {
  after.size >= before.size
    and every i, walker in before { identical(after[i].trail, walker.trail) }
}

pub spec fn looks_the_same(before: [Walker], after: [Walker]) -> Bool {
  after.size == before.size and keeps_trails(before, after)
}

// Even standing still leaves a footprint, so that riders see a stop.
pub spec fn leaves_one_footprint(before: Walker, after: Walker) -> Bool {
  if before.is_indoors() {
    identical(after.trail, before.trail)
  } else {
    is_one_step_on(before.trail, after.trail)
      or (before.award is not none and identical(after.trail, before.trail))
  }
}

pub spec fn carries_on(before: Walker, after: Walker) -> Bool {
  if before.is_indoors() {
    identical(after.mind, before.mind)
  } else {
    keeps_to_the_plan(before.mind, after.mind)
  }
}

// A leader who isn't across sets out along the stroke. If they already had, the correction costs
// them 24 ticks of listening.
pub spec fn takes_the_route(
  before: [Walker],
  after: [Walker],
  leader: Int,
  stroke: [Vector],
) -> Bool {
  after.get(leader) is some(walker)
    and if walker.award is none {
      walker.mind.plan is :cross(route)
        and identical(route, route_along(walker.home, walker.position(), stroke))
        and (listening_left(walker.mind) == 24 or not has_set_out(before, leader))
    }
}
