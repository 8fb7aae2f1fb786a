// One evening on the street: its clock, who turns up when, and how it ends.
import random { Rng }
import ./changes {
  carries_on, keeps_awards, keeps_honks, keeps_trails, leaves_one_footprint, looks_the_same,
  nobody_gives_up, takes_the_route,
}
import ./crowd { newcomer }
import ./day { Day, conditions_of }
import ./honk { every_loss_is_heard, records_honks }
import ./party {
  are_together, has_set_out, is_waiting, keeps_parties_whole, leader_of, may_join, members_with,
  nobody_sets_out,
}
import ./rider { Flow }
import ./road { Side, ticks_a_second }
import ./street { Street }
import ./traffic { Demand }
import ./vector { Vector }
import ./walker { Walker }

// Whoever has set out by nightfall has this long to finish.
const overtime_ticks = 45 * ticks_a_second

const arrival_ticks = 70
const first_arrivals = 3
const warm_up_ticks = 12 * ticks_a_second

// A bus sets out once in each period, and keeps trying to join the street for a moment.
const bus_ticks = 2 * ticks_a_second

// This is about how long it takes to walk to the far bus lane.
const bus_warning_ticks = 7 * ticks_a_second

// An evening's number decides who turns up in it. A free evening has no `day`.
pub type Round {
  pub readonly evening: Int,
  pub readonly day: Day?,
  pub readonly street: Street,
  pub readonly ticks: Int = 0,
  rng: Rng,
}
  claim every method { @day == old @day }
  // Nothing that the player does reaches the traffic, a trail, the clock or the crowd's dice.
  claim every pub method except [tick] {
    identical(@street.traffic, old @street.traffic)
      and looks_the_same(old @street.walkers, @street.walkers)
      and @ticks == old @ticks
      and identical(@rng, old @rng)
  }
  claim every pub method except [tick] { keeps_honks(old @street.walkers, @street.walkers) }
  claim every pub method { keeps_awards(old @street.walkers, @street.walkers) }
  claim every pub method { keeps_parties_whole(old @street.walkers, @street.walkers) }
  // Only time makes anyone give up, and nothing brings them back.
  claim every pub method except [tick] { nobody_gives_up(old @street.walkers, @street.walkers) }
  // Nobody sets out unless the player sends them.
  claim every pub method except [send] { nobody_sets_out(old @street.walkers, @street.walkers) }

pub fn Round.new(seed: Int) -> Round {
  claim result.day is none

  begin(seed, none)
}

pub fn Round.on(day: Day) -> Round {
  claim result.day == day

  begin(day.evening, day)
}

fn begin(seed: Int, day: Day?) -> Round {
  var round = Round { evening: seed, day, street: Street(seed), rng: random.stream(seed, 1) }
  for _ in 0..first_arrivals {
    for side in Side.all { round.welcome(side) }
  }

  for _ in 0..warm_up_ticks { round.street.tick(demand_at(day, 0)) }
  round
}

fn nightfall(day: Day?) -> Int { conditions_of(day).daylight * ticks_a_second }

// The claims have the timetable written out, so that a slip in `conditions_of` can't move it.
spec fn last_light(day: Day?) -> Int {
  30 * if day == :monday { 60 } else if day == :tuesday { 90 } else { 120 }
}

// This goes from 0, at the start, to 1 at nightfall.
fn dusk_at(day: Day?, ticks: Int) -> F64 { min(F64(ticks) / F64(nightfall(day)), 1.0) }

pub fn Round.dusk(self) -> F64 { dusk_at(@day, @ticks) }
pub fn Round.is_night(self) -> Bool { @ticks >= nightfall(@day) }

pub fn Round.seconds_left(self) -> Int {
  // The clock is at zero only when the round is over.
  claim (result == 0) == @is_over()

  // Until then it counts down to nightfall, and then to 45 seconds after it, rounding up.
  spec deadline = last_light(@day) + if @ticks < last_light(@day) { 0 } else { 45 * 30 }
  claim @is_over() or (result - 1) * 30 < deadline - @ticks <= result * 30

  if @is_over() { return 0 }
  end = if @is_night() { nightfall(@day) + overtime_ticks } else { nightfall(@day) }
  (end - @ticks).ceil_div(ticks_a_second)
}

pub fn Round.is_over(self) -> Bool {
  is_anyone_out = @street.walkers.any(walker => {
    walker.is_on_road() or (walker.mind.plan is :cross(_) and walker.award is none)
  })

  @is_night() and (not is_anyone_out or @ticks >= nightfall(@day) + overtime_ticks)
}

// A party is steered through its leader. After nightfall nobody new sets out, but those who have
// can still be steered.
pub fn Round.can_steer(self, id: Int) -> Bool {
  // The page offers a route for whoever can be steered, so there has to be someone to take it.
  claim if result {
    @street.walkers[leader_of(@street.walkers, id)].award is none
  }

  claim if @street.walkers[id].has_given_up { not result }

  walkers = @street.walkers
  walkers[id].award is none
    and not walkers[id].has_given_up
    and walkers[leader_of(walkers, id)].award is none
    and not (@is_night() and is_waiting(walkers, id))
}

pub fn Round.send(edit self, id: Int, stroke: [Vector]) {
  claim if @ticks >= last_light(@day) { nobody_sets_out(old @street.walkers, @street.walkers) }

  // Otherwise a route is never ignored, if it's for someone who still means to get across.
  spec before = old @street.walkers
  claim if before[id].award is none
      and not before[id].has_given_up
      and (@ticks < last_light(@day) or has_set_out(before, id)) {
    takes_the_route(before, @street.walkers, leader_of(before, id), stroke)
  }

  if @can_steer(id) { @street.send(id, stroke) }
}

pub fn Round.join(edit self, guest: Int, host: Int) {
  claim succeeds == may_join(old @street.walkers, guest, host)
  claim if fails { identical(self, old self) } else { are_together(@street.walkers, guest, host) }

  @street.join(guest, host)
}

// How many more ticks this walker's party will wait. It's none if they aren't waiting, if they'd
// wait for ever, or if night has fallen.
pub fn Round.patience_left(self, id: Int) -> Int? {
  claim (result is some(ticks) and ticks <= 0)
    == (@street.walkers.get(id)?.has_given_up == false
      and is_out_of_patience(@street.walkers, id, @day, @ticks))

  patience = (try conditions_of(@day).patience) * ticks_a_second
  walkers = @street.walkers
  if @is_night() or not is_waiting(walkers, id) { return none }
  latest = try members_with(walkers, id).map(member => walkers[member].turned_up).max()
  latest + patience - @ticks
}

// It's daylight, the party hasn't been sent, and every one of them has waited the day's patience.
spec fn is_out_of_patience(walkers: [Walker], id: Int, day: Day?, ticks: Int) -> Bool {
  seconds = if day == :wednesday { 25 } else if day == :thursday { 20 } else { 15 }
  day is some(:wednesday | :thursday | :friday)
    and ticks < last_light(day)
    and not has_set_out(walkers, id)
    and every other, walker in walkers {
      if are_together(walkers, id, other) { ticks - walker.turned_up >= seconds * 30 }
    }
}

// The same people, and perhaps a newcomer, who has yet to take a step.
spec fn adds_at_most_a_newcomer(before: [Walker], present: [Walker]) -> Bool {
  keeps_trails(before, present)
    and keeps_honks(before, present)
    and present.size <= before.size + 1
    and every id in before.size..present.size {
      present[id].trail.earlier.is_empty() and not present[id].was_honked_at
    }
}

pub fn Round.tick(edit self) {
  claim @ticks == old @ticks + 1
  claim every id, walker in old @street.walkers { carries_on(walker, @street.walkers[id]) }
  claim every_loss_is_heard(old @street.walkers, @street.walkers, @street.honks)

  // People give up just when their party's patience runs out.
  claim every id, walker in old @street.walkers {
    @street.walkers[id].has_given_up
      == (walker.has_given_up or is_out_of_patience(old @street.walkers, id, @day, @ticks))
  }

  // A newcomer's patience runs from this tick.
  claim every id in (old @street.walkers).size..@street.walkers.size {
    @street.walkers[id].turned_up == @ticks and not @street.walkers[id].has_given_up
  }

  // The traffic is worked out from itself, the clock and the trails of those present, and no more.
  claim any present: List<Walker> {
    seen = present.map(walker => walker.trail.sighting())
    adds_at_most_a_newcomer(old @street.walkers, present)
      and identical(@street.traffic, (old @street.traffic).advanced(seen, demand_at(@day, @ticks)))
      and records_honks(present, @street.walkers, @street.traffic.conflicts)
      and every id, walker in present { leaves_one_footprint(walker, @street.walkers[id]) }
  }

  @ticks += 1
  @lose_patience()
  if @ticks % arrival_ticks == 0 and not @is_night() {
    @welcome(Side.all[@ticks / arrival_ticks % 2])
  }

  // A newcomer is in nobody's party, so a honk counts against the same people as before.
  prove every id in 0..(old @street.walkers).size {
    every other in 0..@street.walkers.size {
      are_together(@street.walkers, other, id) == are_together(old @street.walkers, other, id)
    }
  }

  // These walkers are the `present` that the claim about the traffic asks for.
  prove adds_at_most_a_newcomer(old @street.walkers, @street.walkers)

  @street.tick(demand_at(@day, @ticks))
}

fn Round.lose_patience(edit self) {
  claim looks_the_same(old @street.walkers, @street.walkers)
  claim every id, walker in old @street.walkers {
    identical(@street.walkers[id].mind, walker.mind)
      and @street.walkers[id].has_given_up
        == (walker.has_given_up or is_out_of_patience(old @street.walkers, id, @day, @ticks))
  }

  for id in 0..@street.walkers.size {
    if @patience_left(id) is some(ticks) and ticks <= 0 { @street.give_up(id) }
  }
}

fn Round.welcome(edit self, side: Side) {
  claim every id in (old @street.walkers).size..@street.walkers.size {
    @street.walkers[id].turned_up == @ticks
  }

  if newcomer(edit @rng, side, @street.walkers, tick: @ticks) is some(walker) {
    @street.welcome(walker)
  }
}

fn flow_of_bus(number: Int) -> Flow {
  if number % 2 == 0 { :east } else { :west }
}

// A bus that's going this way has yet to go by, or is due now or in the next seven seconds.
spec fn is_bus_coming(round: Round, flow: Flow) -> Bool {
  (any rider in round.street.traffic.riders { rider.flow == flow and rider.is_bus_to_watch() })
    or any number in 1..=7 {
      period = if round.day == :thursday { 16 } else if round.day == :friday { 20 } else { 26 }
      due = number * period * ticks_a_second
      round.day != :monday
        and due < last_light(round.day)
        and flow_of_bus(number) == flow
        and due - 7 * ticks_a_second <= round.ticks < due + bus_ticks
    }
}

// Both lanes can have a warning at once, since a bus may be held up until the next is due.
pub fn Round.warns_of_bus(self, flow: Flow) -> Bool {
  claim result == is_bus_coming(self, flow)

  bus_due(@day, @ticks, bus_warning_ticks) == flow or @street.traffic.bus_to_watch(flow) is not none
}

// The way of the bus that's trying to set out in this tick, or that's due within `notice` ticks.
fn bus_due(day: Day?, ticks: Int, notice: Int) -> Flow? {
  period = (try conditions_of(day).bus_period) * ticks_a_second
  number = (ticks + notice) / period
  due = number * period
  if 0 < due < nightfall(day) and ticks < due + bus_ticks { flow_of_bus(number) } else { none }
}

// The traffic thickens as night falls. This is given only the day and the time, so it can't look at
// a route.
fn demand_at(day: Day?, ticks: Int) -> Demand {
  share = F64(conditions_of(day).scooters) / 100.0
  Demand { scooters: (2.4 + dusk_at(day, ticks)) * share, bus: bus_due(day, ticks, 0) }
}
