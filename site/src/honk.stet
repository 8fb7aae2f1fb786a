// Which of a tick's conflicts are honks: the ones that are heard, counted and left in the picture.
import ./conflict { Conflict }
import ./party { are_together }
import ./walker { Walker }

// Whether this walker had the quiet bonus still to win, and has now lost it.
spec fn loses_bonus(before: [Walker], after: [Walker], id: Int) -> Bool {
  before.get(id) is some(walker)
    and walker.award is none
    and not walker.was_honked_at
    and after.get(id)?.was_honked_at == true
}

// Nobody loses the quiet bonus without a new honk at their party.
pub spec fn every_loss_is_heard(before: [Walker], after: [Walker], honks: [Conflict]) -> Bool {
  every id in 0..before.size {
    if loses_bonus(before, after, id) {
      any honk in honks { are_together(before, honk.walker, id) }
    }
  }
}

// Each horn that starts is one honk. One that was already sounding is a honk only if it has cost
// someone their bonus, and no other honk is for their party.
pub spec fn adds_no_needless_honk(
  before: [Walker],
  after: [Walker],
  conflicts: [Conflict],
  honks: [Conflict],
) -> Bool {
  starting = conflicts.filter(conflict => conflict.rider.horn == 0)
  honks.size >= starting.size
    and identical(honks[..starting.size], starting)
    and every i in starting.size..honks.size {
      (any conflict in conflicts { identical(conflict, honks[i]) })
        and (any id in 0..before.size {
          are_together(before, honks[i].walker, id) and loses_bonus(before, after, id)
        })
        and every j in 0..i { not are_together(before, honks[j].walker, honks[i].walker) }
    }
}
