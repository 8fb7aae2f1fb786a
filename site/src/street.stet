// The walkers and the traffic together. The game's rules are claimed here, and again in round.stet.
import ./award { Award }
import ./changes {
  carries_on, keeps_awards, keeps_honks, keeps_trails, leaves_one_footprint, looks_the_same,
  nobody_gives_up, takes_the_route,
}
import ./conflict { Conflict, are_real }
import ./honk { adds_no_needless_honk, every_loss_is_heard, hear_horns, honks_among, records_honks }
import ./party {
  are_together, give_up_together, has_set_out, have_calm_leaders, is_gathering, is_past_the_curb,
  is_waiting, keeps_parties_whole, leader_if_joined, leader_of, line_up, may_join, members_with,
  nobody_sets_out,
}
import ./road { are_apart, person_at, tick_seconds }
import ./route { route_along }
import ./stepping { choose_step }
import ./traffic { Demand, Traffic, all_react }
import ./trail { Sighting }
import ./vector { Vector }
import ./walker { Walker, scores_fairly }

// A nervous walker's fear grows by this much each second, and by more for each vehicle nearby.
const fear_of_the_road = 0.13
const fear_of_a_vehicle = 0.07
const fright_distance = 2.5

// `honks` has those of the latest tick.
pub type Street {
  pub readonly walkers: List<Walker> = [],
  pub readonly traffic: Traffic,
  pub readonly honks: List<Conflict> = [],
}
  // Nobody is hurt: no vehicle ever touches a walker.
  claim every rider in @traffic.riders {
    every walker in @walkers { are_apart(rider.body(), person_at(walker.position())) }
  }
  // Each walker scores once.
  claim every method { keeps_awards(old @walkers, @walkers) }
  // Between ticks, nothing changes the traffic or a trail.
  claim every pub method except [tick] {
    identical(@traffic, old @traffic) and keeps_trails(old @walkers, @walkers)
  }
  // Only a horn changes who's been honked at, so a correction can't wipe that out.
  claim every pub method except [tick] { keeps_honks(old @walkers, @walkers) }
  // A party stays whole behind a calm leader, and waits until it's sent.
  claim have_calm_leaders(@walkers)
  claim every pub method { keeps_parties_whole(old @walkers, @walkers) }
  claim every pub method except [send] { nobody_sets_out(old @walkers, @walkers) }
  // Giving up is for good, and for a whole party that hasn't been sent.
  claim give_up_together(@walkers)
  claim every pub method except [give_up] { nobody_gives_up(old @walkers, @walkers) }

pub proof fn nobody_panics_in_company(street: Street, id: Int, other: Int) {
  claim if id != other and are_together(street.walkers, id, other) {
    street.walkers[id].mind.mood is :steady | :listening
  }
}

// Someone who's been sent is never turned back, and someone who has gone never gets a point.
pub proof fn giving_up_harms_no_crossing(street: Street, id: Int) {
  claim if street.walkers.get(id) is some(walker) and walker.has_given_up {
    not has_set_out(street.walkers, id)
      and not is_past_the_curb(street.walkers, id)
      and walker.points() == 0
  }
}

// Whoever people are, whoever they're paired with and wherever they've been sent, the same trails
// look the same to a rider.
pub proof fn the_same_trails_look_the_same(one: Street, another: Street) {
  claim if looks_the_same(one.walkers, another.walkers) {
    identical(one.sightings(), another.sightings())
  }
}

pub fn Street.new(seed: Int) -> Street { Street { traffic: Traffic(seed) } }

pub fn Street.awards(self) -> List<Award> { @walkers.filter_map(walker => walker.award) }

// The score isn't stored, so there's no total that a walker could be added to twice.
pub fn Street.score(self) -> Int {
  spec across = @walkers.count(walker => walker.home.is_across(walker.position()))
  claim 10 * across <= result <= 25 * across
  claim result == @walkers.sum(walker => walker.points())

  @walkers.sum(walker => walker.points())
}

pub fn Street.sightings(self) -> List<Sighting> {
  claim identical(result, @walkers.map(walker => walker.trail.sighting()))

  @walkers.map(walker => walker.trail.sighting())
}

pub fn Street.welcome(edit self, take walker: Walker) {
  proved require walker.mind.plan is not :follow(_, _) and not walker.has_given_up

  if @traffic.is_clear_of(person_at(walker.position())) { @walkers.push(walker) }
}

pub fn Street.join(edit self, guest: Int, host: Int) {
  claim identical(@traffic, old @traffic) and looks_the_same(old @walkers, @walkers)
  claim succeeds == may_join(old @walkers, guest, host)
  claim if fails { identical(self, old self) } else { are_together(@walkers, guest, host) }

  // Nobody else is drawn in.
  claim every id, walker in old @walkers {
    are_together(old @walkers, guest, id)
      or are_together(old @walkers, host, id)
      or identical(@walkers[id], walker)
  }

  leader = leader_if_joined(@walkers, guest, host)
  members = members_with(@walkers, guest) + members_with(@walkers, host)

  // Both parties are still waiting, so nobody who has set out gets a new leader.
  prove not has_set_out(@walkers, guest)
    and not has_set_out(@walkers, host)
    and @walkers[leader].mind.plan is :wait(_)

  // They're all from the leader's curb, as followers have to be.
  prove every id in members { @walkers[id].home == @walkers[leader].home }

  row = line_up(@walkers, leader, members)
  spec before = @walkers
  for at, (id, place) in row {
    invariant every other, walker in before {
      if any placed in row[..at] { placed.0 == other } {
        @walkers[other].mind.plan is :follow(followed, _)
          and followed == leader
          and @walkers[other].home == walker.home
      } else {
        identical(@walkers[other], walker)
      }
    }

    @walkers[id].mind.follow(leader, place)
  }

  // Everyone in both parties now has the new leader, and everyone else has their old one.
  prove every id in 0..before.size {
    (any placed in row { placed.0 == id })
      == (id != leader and (are_together(before, guest, id) or are_together(before, host, id)))
  }

  prove every id in 0..before.size {
    leader_of(@walkers, id)
      == if are_together(before, guest, id) or are_together(before, host, id) {
        leader
      } else {
        leader_of(before, id)
      }
  }

  // Whoever is still followed is just as they were.
  prove every walker in @walkers {
    if walker.mind.plan is :follow(id, _) {
      0 <= id < before.size and identical(@walkers[id], before[id])
    }
  }
}

// Gives a walker's party a route, or a new one.
pub fn Street.send(edit self, id: Int, stroke: [Vector]) {
  // Drawing a route changes nothing about the traffic, and nothing that a rider can see.
  claim identical(@traffic, old @traffic) and looks_the_same(old @walkers, @walkers)

  // The route goes to the party's leader, unless they're across or have given up, and to nobody
  // else.
  spec led_by = leader_of(old @walkers, id)
  claim (old @walkers)[id].has_given_up or takes_the_route(old @walkers, @walkers, led_by, stroke)
  claim every other, walker in old @walkers {
    other == led_by or identical(@walkers[other], walker)
  }

  edit leader = @walkers[leader_of(@walkers, id)]
  if leader.award is none and not leader.has_given_up {
    leader.mind.cross(route_along(leader.home, leader.position(), stroke))
  }
}

// Sends a walker's whole party back indoors, unless it has set out.
pub fn Street.give_up(edit self, id: Int) {
  claim looks_the_same(old @walkers, @walkers)
  claim every other, walker in old @walkers {
    identical(@walkers[other].mind, walker.mind)
      and @walkers[other].has_given_up
        == (walker.has_given_up
          or (are_together(old @walkers, id, other) and not has_set_out(old @walkers, id)))
  }

  if not is_waiting(@walkers, id) { return }
  for member in members_with(@walkers, id) { @walkers[member].give_up() }
}

pub fn Street.tick(edit self, demand: Demand) {
  // Of the walkers, the traffic depends on their trails and nothing else.
  spec seen = (old @walkers).map(walker => walker.trail.sighting())
  claim identical(@traffic, (old @traffic).advanced(seen, demand))

  // A trail gains nothing but the place where its walker stands.
  claim @walkers.size == old @walkers.size
  claim every id, walker in old @walkers { leaves_one_footprint(walker, @walkers[id]) }

  // Only the player changes a route, and no correction is made up or cut short.
  claim every id, walker in old @walkers { carries_on(walker, @walkers[id]) }

  // A conflict ends in braking and honking, and is recorded against the walker who was in the way.
  claim all_react(old @traffic, @traffic, seen)
  claim are_real(@traffic.conflicts, old @traffic.riders, seen)
  claim records_honks(old @walkers, @walkers, @traffic.conflicts)
  claim every id, walker in old @walkers { scores_fairly(walker, @walkers[id]) }

  // Nobody loses the quiet bonus while their whole party is on its own pavement.
  claim every id, walker in old @walkers {
    is_past_the_curb(old @walkers, id) or @walkers[id].was_honked_at == walker.was_honked_at
  }

  // Whoever does lose it hears a new honk, and a horn doesn't sound afresh for any other reason.
  claim every_loss_is_heard(old @walkers, @walkers, @honks)
  claim adds_no_needless_honk(old @walkers, @walkers, @traffic.conflicts, @honks)

  @traffic = @traffic.advanced(@sightings(), demand)
  @honks = honks_among(@traffic.conflicts, @walkers)
  hear_horns(edit @walkers, @traffic.conflicts)
  @walk_everyone()
}

fn Street.walk_everyone(edit self) {
  claim @walkers.size == old @walkers.size
  claim every id, walker in old @walkers { leaves_one_footprint(walker, @walkers[id]) }
  claim every id, walker in old @walkers { scores_fairly(walker, @walkers[id]) }
  claim every id, walker in old @walkers { carries_on(walker, @walkers[id]) }
  claim keeps_honks(old @walkers, @walkers)

  for id in 0..@walkers.size {
    if not @walkers[id].is_indoors() { @walk(id) }
  }
}

fn Street.walk(edit self, id: Int) {
  claim identical(@traffic, old @traffic)

  to = choose_step(@walkers, id, @traffic)
  fright = @fright_of(@walkers[id])
  @walkers[id].step_to(to)
  @walkers[id].mind.feel(fright)
}

fn Street.fright_of(self, walker: Walker) -> F64 {
  if not walker.is_on_road() { return 0.0 }
  here = walker.position()
  near = @traffic.riders.count(rider => rider.position.distance_to(here) < fright_distance)
  (fear_of_the_road + fear_of_a_vehicle * F64(near)) * tick_seconds
}
