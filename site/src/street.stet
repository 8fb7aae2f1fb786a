// The walkers and the traffic together. The game's three rules are all claimed here.
import ./award { Award }
import ./conflict { are_real }
import ./party { is_gathering, is_waiting, leader_if_joined, leader_of, line_up, members_with }
import ./road { are_apart, person_at, tick_seconds }
import ./route { route_along }
import ./traffic { Demand, Traffic, all_react }
import ./trail { Sighting, is_one_step_on }
import ./vector { Vector }
import ./walker { Walker }

// A nervous walker's fear grows by this much each second, and by more for each vehicle nearby.
const fear_of_the_road = 0.13
const fear_of_a_vehicle = 0.07
const fright_distance = 2.5

pub type Street { pub readonly walkers: List<Walker> = [], pub readonly traffic: Traffic }
  // Nobody is hurt: no vehicle ever touches a walker.
  claim every rider in @traffic.riders {
    every walker in @walkers { are_apart(rider.body(), person_at(walker.position())) }
  }

pub fn Street.new(seed: Int) -> Street { Street { traffic: Traffic(seed) } }

pub fn Street.awards(self) -> List<Award> { @walkers.filter_map(walker => walker.award) }

// The score isn't stored, so there's no total that a walker could be added to twice.
pub fn Street.score(self) -> Int {
  spec across = @walkers.count(walker => walker.home.is_across(walker.position()))
  claim 10 * across <= result <= 25 * across

  @walkers.sum(walker => walker.points())
}

// Everyone is still there, crossing the same way, and whoever had scored has the same award.
spec fn keeps_awards(before: [Walker], after: [Walker]) -> Bool {
  after.size >= before.size and every i, walker in before {
    after[i].home == walker.home and (walker.award is none or after[i].award == walker.award)
  }
}

spec fn looks_the_same(before: [Walker], after: [Walker]) -> Bool {
  after.size == before.size
    and every i, walker in before { identical(after[i].trail, walker.trail) }
}

// Even standing still leaves a footprint, so that riders see a stop.
pub spec fn leaves_one_footprint(before: Walker, after: Walker) -> Bool {
  if before.is_indoors() {
    identical(after.trail, before.trail)
  } else {
    is_one_step_on(before.trail, after.trail)
      or (before.award is not none and identical(after.trail, before.trail))
  }
}

pub fn Street.sightings(self) -> List<Sighting> {
  claim identical(result, @walkers.map(walker => walker.trail.sighting()))

  @walkers.map(walker => walker.trail.sighting())
}

pub fn Street.welcome(edit self, take walker: Walker) {
  claim keeps_awards(old @walkers, @walkers)

  if @traffic.is_clear_of(person_at(walker.position())) { @walkers.push(walker) }
}

pub fn Street.join(edit self, guest: Int, host: Int) {
  claim keeps_awards(old @walkers, @walkers)
  claim identical(@traffic, old @traffic) and looks_the_same(old @walkers, @walkers)

  leader = leader_if_joined(@walkers, guest, host)
  members = members_with(@walkers, guest) + members_with(@walkers, host)
  for (id, place) in line_up(@walkers, leader, members) { @walkers[id].mind.follow(leader, place) }
}

// Gives a walker's party a route, or a new one.
pub fn Street.send(edit self, id: Int, stroke: [Vector]) {
  claim keeps_awards(old @walkers, @walkers)

  // Drawing a route changes nothing about the traffic, and nothing that a rider can see.
  claim identical(@traffic, old @traffic) and looks_the_same(old @walkers, @walkers)

  edit leader = @walkers[leader_of(@walkers, id)]
  if leader.award is none {
    leader.mind.cross(route_along(leader.home, leader.position(), stroke))
  }
}

pub fn Street.tick(edit self, demand: Demand) {
  claim keeps_awards(old @walkers, @walkers)

  // Of the walkers, the traffic depends on their trails and nothing else.
  spec seen = (old @walkers).map(walker => walker.trail.sighting())
  claim identical(@traffic, (old @traffic).advanced(seen, demand))

  // A trail gains nothing but the place where its walker stands.
  claim @walkers.size == old @walkers.size
  claim every id, walker in old @walkers { leaves_one_footprint(walker, @walkers[id]) }

  // A conflict ends in braking and honking, and is recorded against the walker who was in the way.
  claim all_react(old @traffic, @traffic, seen)
  claim are_real(@traffic.conflicts, old @traffic.riders, seen)

  @traffic = @traffic.advanced(@sightings(), demand)
  @hear_horns()
  @walk_everyone()
}

fn Street.hear_horns(edit self) {
  claim keeps_awards(old @walkers, @walkers) and looks_the_same(old @walkers, @walkers)

  for conflict in copy @traffic.conflicts { @rattle(conflict.walker) }
}

// A honk at one walker spoils the quiet of their whole party, once it's been sent.
fn Street.rattle(edit self, id: Int) {
  if is_waiting(@walkers, id) { return }
  for member in members_with(@walkers, id) { @walkers[member].was_honked_at = true }
}

fn Street.walk_everyone(edit self) {
  claim keeps_awards(old @walkers, @walkers) and @walkers.size == old @walkers.size
  claim every id, walker in old @walkers { leaves_one_footprint(walker, @walkers[id]) }

  spec before = @walkers
  for id in 0..@walkers.size {
    invariant @walkers.size == before.size
    invariant every later in id..before.size { identical(@walkers[later], before[later]) }
    invariant every done in 0..id { leaves_one_footprint(before[done], @walkers[done]) }

    if not @walkers[id].is_indoors() { @walk(id) }
  }
}

fn Street.walk(edit self, id: Int) {
  claim keeps_awards(old @walkers, @walkers) and identical(@traffic, old @traffic)

  to = @safe_step(@walkers[id].position(), @wanted_step(id))
  fright = @fright_of(@walkers[id])
  @walkers[id].step_to(to)
  @walkers[id].mind.feel(fright)
}

// A walker who can't go on a slant edges straight past the vehicle's nose, since it's waiting for
// them. One who's blocked by its side waits for it to pass.
fn Street.safe_step(self, here: Vector, wanted: Vector) -> Vector {
  claim identical(result, here) or @traffic.is_clear_of(person_at(result))

  straight = Vector { x: here.x, y: wanted.y }
  [wanted, straight].first_where(place => @traffic.is_clear_of(person_at(place))) else here
}

fn Street.wanted_step(self, id: Int) -> Vector {
  walker = @walkers[id]
  is_setting_out = walker.mind.plan is :cross(_) and walker.depth() < -0.4
  if is_setting_out and is_gathering(@walkers, id) { return walker.position() }
  walker.next_step(@walkers[leader_of(@walkers, id)])
}

fn Street.fright_of(self, walker: Walker) -> F64 {
  if not walker.is_on_road() { return 0.0 }
  here = walker.position()
  near = @traffic.riders.count(rider => rider.position.distance_to(here) < fright_distance)
  (fear_of_the_road + fear_of_a_vehicle * F64(near)) * tick_seconds
}
