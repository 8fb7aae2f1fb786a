// What a tick's conflicts come to: whom they count against, and which of them are honks, the ones
// that are heard, counted and left in the picture.
import ./changes { keeps_awards, looks_the_same, nobody_gives_up }
import ./conflict { Conflict }
import ./party { are_together, has_stepped_off, is_past_the_curb, leader_of, members_with }
import ./walker { Walker }

// Whether a honk at `target` counts against this walker.
spec fn counts_against(walkers: [Walker], target: Int, id: Int) -> Bool {
  are_together(walkers, target, id) and is_past_the_curb(walkers, id)
}

// A walker has been honked at just when they already had been, or one of these conflicts counts.
pub spec fn records_honks(before: [Walker], after: [Walker], conflicts: [Conflict]) -> Bool {
  after.size == before.size and every id, walker in before {
    after[id].was_honked_at
      == (walker.was_honked_at
        or any conflict in conflicts { counts_against(before, conflict.walker, id) })
  }
}

spec fn only_honks_differ(before: [Walker], after: [Walker]) -> Bool {
  keeps_awards(before, after)
    and looks_the_same(before, after)
    and nobody_gives_up(before, after)
    and every id, walker in before {
      identical(after[id].mind, walker.mind) and after[id].award == walker.award
    }
}

pub fn hear_horns(edit walkers: [Walker], conflicts: [Conflict]) {
  claim only_honks_differ(old walkers, walkers)
  claim records_honks(old walkers, walkers, conflicts)

  for conflict in conflicts { rattle(edit walkers, conflict.walker) }
}

// A honk at one walker spoils the quiet of their whole party, once any of them is past the curb.
fn rattle(edit walkers: [Walker], id: Int) {
  claim only_honks_differ(old walkers, walkers)
  claim every other, walker in old walkers {
    walkers[other].was_honked_at == (walker.was_honked_at or counts_against(old walkers, id, other))
  }

  if not has_stepped_off(walkers, id) { return }
  for member in members_with(walkers, id) { walkers[member].was_honked_at = true }
}

// Whether this walker had the quiet bonus still to win, and has now lost it.
spec fn loses_bonus(before: [Walker], after: [Walker], id: Int) -> Bool {
  before.get(id) is some(walker)
    and walker.award is none
    and not walker.was_honked_at
    and after.get(id)?.was_honked_at == true
}

// Nobody loses the quiet bonus without a new honk at their party.
pub spec fn every_loss_is_heard(before: [Walker], after: [Walker], honks: [Conflict]) -> Bool {
  every id in 0..before.size {
    if loses_bonus(before, after, id) {
      any honk in honks { are_together(before, honk.walker, id) }
    }
  }
}

// Each horn that starts is one honk. One that was already sounding is a honk only if it has cost
// someone their bonus, and no other honk is for their party.
pub spec fn adds_no_needless_honk(
  before: [Walker],
  after: [Walker],
  conflicts: [Conflict],
  honks: [Conflict],
) -> Bool {
  starting = conflicts.filter(conflict => conflict.rider.horn == 0)
  honks.size >= starting.size
    and identical(honks[..starting.size], starting)
    and every i in starting.size..honks.size {
      (any conflict in conflicts { identical(conflict, honks[i]) })
        and (any id in 0..before.size {
          are_together(before, honks[i].walker, id) and loses_bonus(before, after, id)
        })
        and every j in 0..i { not are_together(before, honks[j].walker, honks[i].walker) }
    }
}

// Whether a honk at this walker would cost the bonus to someone who isn't yet across.
spec fn would_cost(walkers: [Walker], target: Int) -> Bool {
  any id, walker in walkers {
    are_together(walkers, target, id)
      and is_past_the_curb(walkers, id)
      and walker.award is none
      and not walker.was_honked_at
  }
}

fn has_bonus_at_stake(walkers: [Walker], id: Int) -> Bool {
  claim result == would_cost(walkers, id)

  has_stepped_off(walkers, id) and members_with(walkers, id).any(member => {
    walkers[member].award is none and not walkers[member].was_honked_at
  })
}

// `walkers` are as they were when the riders reacted.
pub fn honks_among(conflicts: [Conflict], walkers: [Walker]) -> List<Conflict> {
  spec starting = conflicts.filter(conflict => conflict.rider.horn == 0)
  claim result.size >= starting.size and identical(result[..starting.size], starting)
  claim every conflict in conflicts {
    if would_cost(walkers, conflict.walker) {
      any honk in result { are_together(walkers, honk.walker, conflict.walker) }
    }
  }

  claim every i in starting.size..result.size {
    (any conflict in conflicts { identical(conflict, result[i]) })
      and would_cost(walkers, result[i].walker)
      and every j in 0..i {
        not are_together(walkers, result[j].walker, result[i].walker)
      }
  }

  var honks = conflicts.filter(conflict => conflict.rider.horn == 0)
  for conflict in conflicts {
    party = leader_of(walkers, conflict.walker)
    is_heard = honks.any(honk => leader_of(walkers, honk.walker) == party)
    if not is_heard and has_bonus_at_stake(walkers, conflict.walker) { honks.push(conflict) }
  }

  honks
}
