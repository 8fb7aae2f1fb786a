// Who walks with whom. A walker is known by their position in the street's list, which never
// changes, and a party is known by its leader.
import ./walker { Walker }

const arms_length = 0.8

pub fn ids_of(walkers: [Walker]) -> List<Int> { List.filled_by(walkers.size, id => id) }

pub fn leader_of(walkers: [Walker], id: Int) -> Int {
  if walkers[id].mind.plan is :follow(leader, _) { leader } else { id }
}

pub spec fn are_together(walkers: [Walker], a: Int, b: Int) -> Bool {
  0 <= a < walkers.size and 0 <= b < walkers.size and leader_of(walkers, a) == leader_of(walkers, b)
}

// Whether this walker's party has been given a route.
pub spec fn has_set_out(walkers: [Walker], id: Int) -> Bool {
  0 <= id < walkers.size
    and walkers.get(leader_of(walkers, id)) is some(leader)
    and leader.mind.plan is not :wait(_)
}

// Whether anyone in this walker's party is past the curb that they started from. The curbs are
// written out here, so that a slip in `depth` can't move them.
pub spec fn is_past_the_curb(walkers: [Walker], id: Int) -> Bool {
  any other, walker in walkers {
    are_together(walkers, id, other)
      and if walker.home == :north { walker.position().y > 3.0 } else { walker.position().y < 15.0 }
  }
}

// Whoever is followed is calm, is from the same curb, and follows nobody.
pub spec fn have_calm_leaders(walkers: [Walker]) -> Bool {
  every walker in walkers {
    if walker.mind.plan is :follow(id, _) {
      walkers.get(id) is some(leader)
        and leader.mind.temper is :calm | :elder
        and leader.home == walker.home
        and leader.mind.plan is not :follow(_, _)
    }
  }
}

// A party gives up whole or not at all, and nobody in one that's been sent has given up.
pub spec fn give_up_together(walkers: [Walker]) -> Bool {
  every walker in walkers {
    match walker.mind.plan {
      :wait(_) => true
      :cross(_) => not walker.has_given_up
      :follow(id, _) => walkers.get(id)?.has_given_up == walker.has_given_up
    }
  }
}

// Nobody ever leaves a party. One that has set out keeps its leader, and never goes back to
// waiting.
pub spec fn keeps_parties_whole(before: [Walker], after: [Walker]) -> Bool {
  every id in 0..before.size {
    (every other in 0..before.size {
      if are_together(before, id, other) { are_together(after, id, other) }
    })
      and if has_set_out(before, id) {
        has_set_out(after, id) and leader_of(after, id) == leader_of(before, id)
      }
  }
}

pub spec fn nobody_sets_out(before: [Walker], after: [Walker]) -> Bool {
  every id in 0..before.size { has_set_out(after, id) == has_set_out(before, id) }
}

spec fn party_size(walkers: [Walker], id: Int) -> Int {
  range_list(0, walkers.size).count(other => are_together(walkers, id, other))
}

// Whether this walker's leader could lead a party of this size.
spec fn could_lead(walkers: [Walker], id: Int, size: Int) -> Bool {
  0 <= id < walkers.size
    and walkers.get(leader_of(walkers, id)) is some(leader)
    and ((leader.mind.temper == :calm and size <= 3)
      or (leader.mind.temper == :elder and size <= 5))
}

// Two parties may join if they're waiting on the same curb, and either leader could lead them all.
pub spec fn may_join(walkers: [Walker], a: Int, b: Int) -> Bool {
  size = party_size(walkers, a) + party_size(walkers, b)
  not are_together(walkers, a, b)
    and not has_set_out(walkers, a)
    and not has_set_out(walkers, b)
    and walkers.get(a)?.has_given_up == false
    and walkers.get(b)?.has_given_up == false
    and walkers.get(a)?.home == walkers.get(b)?.home
    and (could_lead(walkers, a, size) or could_lead(walkers, b, size))
}

// Everyone in this walker's party, counting them.
pub fn members_with(walkers: [Walker], id: Int) -> List<Int> {
  claim result.size == party_size(walkers, id)
  claim every member in result { are_together(walkers, id, member) }
  claim every other in 0..walkers.size {
    if are_together(walkers, id, other) { result.has(other) }
  }

  leader = leader_of(walkers, id)
  var members = List<Int>()
  for other in 0..walkers.size {
    if leader_of(walkers, other) == leader { members.push(other) }
  }

  members
}

pub fn is_waiting(walkers: [Walker], id: Int) -> Bool {
  walkers[leader_of(walkers, id)].is_waiting_to_lead()
}

pub fn has_stepped_off(walkers: [Walker], id: Int) -> Bool {
  claim result == is_past_the_curb(walkers, id)

  members_with(walkers, id).any(member => walkers[member].depth() > 0.0)
}

pub type Refusal =
  | already_together
  | already_crossing
  | given_up
  | other_curb
  | nobody_calm
  | too_many

// Says who would lead if one walker's party joined another's, or fails with why they can't.
pub fn leader_if_joined(walkers: [Walker], guest: Int, host: Int) -> Int fails Refusal {
  claim if succeeds { walkers[result].mind.temper is :calm | :elder }
  claim if have_calm_leaders(walkers) and give_up_together(walkers) {
    succeeds == may_join(walkers, guest, host)
  }

  (a, b) = (leader_of(walkers, guest), leader_of(walkers, host))
  if a == b { fail Refusal.already_together }
  if walkers[a].has_given_up or walkers[b].has_given_up { fail Refusal.given_up }
  if not is_waiting(walkers, a) or not is_waiting(walkers, b) { fail Refusal.already_crossing }
  if walkers[a].home != walkers[b].home { fail Refusal.other_curb }

  is_guest_abler = walkers[a].mind.temper.party_limit > walkers[b].mind.temper.party_limit
  leader = if is_guest_abler { a } else { b }
  temper = walkers[leader].mind.temper
  if not temper.is_calm { fail Refusal.nobody_calm }
  size = members_with(walkers, a).size + members_with(walkers, b).size
  if size > temper.party_limit { fail Refusal.too_many }
  leader
}

// Gives each follower a place in a row with the leader in the middle. The row lies along the
// street, so that to a rider a whole party is no wider than one person.
pub fn line_up(walkers: [Walker], leader: Int, members: [Int]) -> List<(Int, F64)> {
  claim every placed in result { placed.0 != leader and members.has(placed.0) }
  claim every id in members {
    id == leader or any placed in result { placed.0 == id }
  }

  followers = members.filter(id => id != leader).sorted_by(id => walkers[id].position().x)
  on_the_left = followers.count(id => walkers[id].position().x < walkers[leader].position().x)
  left = if on_the_left * 2 > followers.size {
    followers.size.ceil_div(2)
  } else {
    followers.size / 2
  }

  List.filled_by(followers.size, i => {
    steps = if i < left { i - left } else { i - left + 1 }
    (followers[i], F64(steps) * arms_length)
  })
}

// Whether someone is still on their way to this leader's side.
pub fn is_gathering(walkers: [Walker], leader: Int) -> Bool {
  here = walkers[leader].position()
  walkers.any(walker => {
    walker.mind.plan is :follow(followed, place)
      and followed == leader
      and (here.x + place - walker.position().x).hypot(here.y - walker.position().y) > 0.3
  })
}
