// How someone steps among the vehicles. walker.stet says where they'd like to go, and this says
// where they do go: there, past a nose, out of a vehicle's way, or nowhere.
import ./party { is_gathering, leader_of }
import ./rider { Rider }
import ./road { are_apart, person_at }
import ./traffic { Traffic }
import ./vector { Vector }
import ./walker { Walker }

// A leader who's been sent waits for their party to gather, until they're this near the curb.
const gathering_margin = 0.4

// A vehicle blocks someone if it's this near in front of them, and is slower than this.
const blocking_distance = 0.1
const standing_speed = 0.2

// Someone who's beside this last stretch of a vehicle is a step from getting round its nose.
const nose_length = 0.5

// A follower who's farther across than their leader by more than this has got ahead.
const level_margin = 0.2

// Where a walker will be after this tick.
pub fn choose_step(walkers: [Walker], id: Int, traffic: Traffic) -> Vector {
  claim identical(result, walkers[id].position()) or traffic.is_clear_of(person_at(result))

  making_way(walkers, id, traffic) else safe_step(walkers, id, traffic)
}

// A walker who can't go on a slant walks straight past the vehicle's nose, since it's waiting for
// them. One who's blocked by its side waits for it to pass.
fn safe_step(walkers: [Walker], id: Int, traffic: Traffic) -> Vector {
  claim identical(result, walkers[id].position()) or traffic.is_clear_of(person_at(result))

  (walker, leader) = (walkers[id], walkers[leader_of(walkers, id)])
  wanted = wanted_step(walkers, id)
  if traffic.is_clear_of(person_at(wanted)) { return wanted }
  straight = walker.step_toward(straight_across(walker), leader)
  can_pass = walker.is_on_road() and traffic.is_clear_of(person_at(straight))
  if can_pass { straight } else { walker.position() }
}

fn wanted_step(walkers: [Walker], id: Int) -> Vector {
  walker = walkers[id]
  is_setting_out = walker.mind.plan is :cross(_) and walker.depth() < -gathering_margin
  if is_setting_out and is_gathering(walkers, id) { return walker.position() }
  walker.next_step(walkers[leader_of(walkers, id)])
}

fn straight_across(walker: Walker) -> Vector { Vector { y: walker.home.forward } }

// A step out of the way of a vehicle that this walker is holding up, if there's room for one. A
// party that's listening or in a panic makes way for nothing.
fn making_way(walkers: [Walker], id: Int, traffic: Traffic) -> Vector? {
  claim if result is some(place) { traffic.is_clear_of(person_at(place)) }

  (walker, leader) = (walkers[id], walkers[leader_of(walkers, id)])
  if not walker.is_on_road() or leader.mind.mood != :steady { return none }
  to = walker.step_toward(try way_out(walker, leader, walkers, traffic), leader)
  if person_at(to).is_in_view() and traffic.is_clear_of(person_at(to)) { to } else { none }
}

// Which way to go to free a vehicle. A follower who'd be waiting for their leader goes on across
// its path. Someone who's blocked edges along the street ahead of it, but only to get round a nose
// or to end a deadlock, or they'd be herded down the street.
fn way_out(walker: Walker, leader: Walker, walkers: [Walker], traffic: Traffic) -> Vector? {
  held_up = held_up_by(walker, traffic)
  if held_up.is_empty() { return none }
  if blocker_of(walker, traffic) is some(blocker) {
    freed = try held_up.first_where(rider => {
      can_edge_round(walker, blocker, rider) or are_deadlocked(blocker, rider, walkers, traffic)
    })

    return Vector { x: freed.flow.sign }
  }

  if would_wait_for(leader, walker, traffic) { straight_across(walker) } else { none }
}

fn would_wait_for(leader: Walker, follower: Walker, traffic: Traffic) -> Bool {
  blocker_of(leader, traffic) is not none or follower.depth() > leader.depth() + level_margin
}

// Whether a step the way that the waiting vehicle is going would take them past the blocker's nose.
fn can_edge_round(walker: Walker, blocker: Rider, waiting: Rider) -> Bool {
  blocker.flow == waiting.flow
    and blocker.distance_to(walker.position()) > blocker.vehicle.half_length - nose_length
}

// Two streams that face each other could each wait for ever for someone whom the other is blocking.
// Vehicles that go the same way can't, since each waits only for what's farther ahead.
fn are_deadlocked(blocker: Rider, waiting: Rider, walkers: [Walker], traffic: Traffic) -> Bool {
  blocker.flow != waiting.flow and walkers.any(other => {
    blocker_of(other, traffic)?.flow == waiting.flow
      and held_up_by(other, traffic).any(rider => rider.flow == blocker.flow)
  })
}

fn held_up_by(walker: Walker, traffic: Traffic) -> List<Rider> {
  traffic.riders.filter(rider => rider.is_held_up_by(walker.position()))
}

// The vehicle that's standing across a walker's way.
fn blocker_of(walker: Walker, traffic: Traffic) -> Rider? {
  ahead = person_at(walker.position() + Vector { y: blocking_distance * walker.home.forward })
  traffic.riders.first_where(rider => {
    rider.speed < standing_speed and not are_apart(rider.body(), ahead)
  })
}
