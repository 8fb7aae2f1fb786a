// What the page remembers about the round that's being played, and all the ways that it changes.
import router
import storage
import ./advice
import ./autoplay
import ./choice { nearest_host, next_waiting }
import ./day { Day }
import ./drag { Drag }
import ./exposure { Exposure }
import ./party { Refusal, leader_of }
import ./road { tick_seconds }
import ./round { Round }
import ./sound
import ./stars { Goal, Outcome, Stars, outcome_of }
import ./vector { Vector }

pub type Phase = title | playing | paused | finished

pub var phase = Phase.title

// A link can name a free evening, as in `?evening=7`.
var named_evening = router.query("evening")?.to_int()
pub var round = demonstration()
pub var exposure = Exposure()

live record = storage.slot("best-score", 0)
pub live best_score = @record.value

live saved_stars = storage.slot("stars", Stars(), on.outside_change: restore_stars())
pub live stars = @saved_stars.value

// Every day that has ended in this tab.
var outcomes: List<Outcome> = []

// The goals whose stars the latest day to end was the first to earn.
pub var new_stars: List<Goal> = []

// How far the latest tick is ahead of the screen's clock, in seconds.
pub var lag = 0.0

pub var held: Drag? = none
var refusal: Refusal? = none

// The leader of the party that's been picked with the keys.
pub var chosen: Int? = none

pub live hint: Text = if @held is some(drag) {
  advice.about_drag(drag.intent(@round))
} else if @refusal is some(why) {
  advice.explain(why)
} else if @chosen is some(id) {
  advice.about_choice(@round.street.walkers, id)
} else {
  advice.about_round(@round)
}

pub fn any_evening() -> Int { 1 + Random.below(9999) }

// A round that's already under way, to play by itself behind the title.
fn demonstration() -> Round {
  var shown = Round(any_evening())
  for _ in 0..300 {
    autoplay.play(edit shown)
    shown.tick()
  }

  shown
}

pub fn step_off() {
  if @named_evening is some(number) {
    start_evening(number)
  } else {
    start_day(@stars.latest_open_day())
  }
}

pub fn start_evening(number: Int) { start(Round(number)) }

pub fn start_day(day: Day) {
  // A locked day can't be played.
  claim before Round.on(asked) { Stars.is_open(day: asked) returned true }

  if @stars.is_open(day) { start(Round.on(day)) }
}

pub fn retry() {
  if @round.day is some(day) { start_day(day) } else { start_evening(@round.evening) }
}

fn start(take fresh: Round) {
  sound.wake()
  @round = fresh
  @exposure = Exposure()
  @lag = 0.0
  @refusal = none
  @phase = :playing
}

// A round that isn't over is abandoned, and earns nothing.
pub fn show_week() {
  @phase = :title
  @round = demonstration()
}

pub fn pause() {
  if @phase == :playing { @phase = :paused }
  call_off()
}

pub fn resume() {
  if @phase == :paused { @phase = :playing }
}

pub fn pass_time(seconds: F64) {
  if @phase is :paused | :finished { return }
  @lag -= seconds
  while @lag < 0.0 {
    @lag += tick_seconds
    match @phase {
      :title => tick_demonstration()
      :playing => tick_round()
      :paused | :finished => {}
    }
  }
}

fn tick_demonstration() {
  autoplay.play(edit @round)
  @round.tick()
  if @round.is_over() { @round = demonstration() }
}

fn tick_round() {
  were_across = @round.street.awards().size
  @round.tick()
  for arrival in were_across..@round.street.awards().size { sound.chime(arrival) }
  for honk in @round.street.honks { sound.honk(honk.rider) }
  @exposure.record(@round.street, @round.ticks)
  if @round.is_night() { @chosen = none }
  if (@held?.walker else @chosen) is some(id) and @round.street.walkers[id].has_given_up {
    call_off()
  }

  if @round.is_over() { finish() }
}

fn finish() {
  @phase = :finished
  call_off()
  if outcome_of(@round) is some(outcome) {
    // This adds to the newest saved stars, which another tab may have changed.
    @new_stars = @saved_stars.change(saved => saved.earn(outcome))
    @outcomes.push(outcome)
  } else {
    score = @round.street.score()
    if score > @best_score { @record.set(score) }
  }
}

// A browser's storage has no lock, so a tab that saved at the same moment may have written over
// this one's stars.
fn restore_stars() {
  if @saved_stars.found is none { return }
  for outcome in copy @outcomes { _ = @saved_stars.change(saved => saved.earn(outcome)) }
}

pub fn grab(at: Vector) {
  call_off()
  if @phase == :playing { @held = Drag.begin(@round, at) }
}

pub fn drag_to(point: Vector) {
  if edit @held is some(drag) { drag.move_to(point) }
}

pub fn call_off() {
  @held = none
  @chosen = none
}

pub fn release() {
  released = @held.take() else return
  match released.intent(@round) {
    :nothing => {}
    :send | :correct => @round.send(released.walker, released.stroke())
    :join(host) | :refused(host, _) => join(released.walker, host)
  }
}

pub fn choose(step: Int) {
  if @held is none and not @round.is_night() {
    @chosen = next_waiting(@round.street.walkers, @chosen, step)
  }
}

pub fn pair_chosen() {
  guest = @chosen else return
  host = nearest_host(@round.street.walkers, guest) else return
  join(guest, host)
  @chosen = leader_of(@round.street.walkers, guest)
}

pub fn send_chosen() {
  id = @chosen.take() else return
  @round.send(id, autoplay.obvious_stroke(@round.street.walkers, id))
}

fn join(guest: Int, host: Int) {
  @refusal = none
  @round.join(guest, host) catch why { show_refusal(why) }
}

action show_refusal(why: Refusal) {
  restart if running

  @refusal = why
  await sleep(3s)
  @refusal = none
}
