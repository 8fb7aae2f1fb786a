// What the page remembers about the round that's being played, and all the ways that it changes.
import router
import storage
import ./advice
import ./autoplay
import ./drag { Drag }
import ./exposure { Exposure }
import ./party { Refusal }
import ./road { tick_seconds }
import ./round { Round }
import ./sound
import ./vector { Vector }

pub type Phase = title | playing | paused | finished

pub var phase = Phase.title

// An evening's number decides who turns up in it. A link can name one, as in `?evening=7`.
pub var evening = router.query("evening")?.to_int() else any_evening()
pub var round = demonstration()
pub var exposure = Exposure()

live record = storage.slot("best-score", 0)
pub live best_score = @record.value

// How far the latest tick is ahead of the screen's clock, in seconds.
pub var lag = 0.0

pub var held: Drag? = none
var refusal: Refusal? = none

pub live hint: Text = if @held is some(drag) {
  advice.about_drag(drag.intent(@round))
} else if @refusal is some(why) {
  advice.explain(why)
} else {
  advice.about_round(@round)
}

pub fn any_evening() -> Int { 1 + Random.below(9999) }

// A round that's already under way, to play by itself behind the title.
fn demonstration() -> Round {
  var shown = Round(any_evening())
  for _ in 0..300 {
    autoplay.play(edit shown)
    shown.tick()
  }

  shown
}

pub fn start(number: Int) {
  sound.wake()
  @evening = number
  @round = Round(number)
  @exposure = Exposure()
  @lag = 0.0
  @refusal = none
  @phase = :playing
}

pub fn pause() {
  if @phase == :playing { @phase = :paused }
  cancel_drag()
}

pub fn resume() {
  if @phase == :paused { @phase = :playing }
}

pub fn pass_time(seconds: F64) {
  if @phase is :paused | :finished { return }
  @lag -= seconds
  while @lag < 0.0 {
    @lag += tick_seconds
    match @phase {
      :title => tick_demonstration()
      :playing => tick_round()
      :paused | :finished => {}
    }
  }
}

fn tick_demonstration() {
  autoplay.play(edit @round)
  @round.tick()
  if @round.is_over() { @round = demonstration() }
}

fn tick_round() {
  were_across = @round.street.awards().size
  @round.tick()
  for arrival in were_across..@round.street.awards().size { sound.chime(arrival) }
  for honk in @round.street.traffic.honks { sound.honk(honk.rider) }
  @exposure.record(@round.street, @round.ticks)
  if @round.is_over() { finish() }
}

fn finish() {
  @phase = :finished
  cancel_drag()
  score = @round.street.score()
  if score > @best_score { @record.set(score) }
}

pub fn grab(at: Vector) {
  if @phase == :playing { @held = Drag.begin(@round, at) }
}

pub fn drag_to(point: Vector) {
  if edit @held is some(drag) { drag.move_to(point) }
}

pub fn cancel_drag() { @held = none }

pub fn release() {
  released = @held.take() else return
  match released.intent(@round) {
    :nothing => {}
    :send | :correct => @round.send(released.walker, released.stroke())
    :join(host) | :refused(host, _) => join(released.walker, host)
  }
}

fn join(guest: Int, host: Int) {
  @refusal = none
  @round.join(guest, host) catch why { show_refusal(why) }
}

action show_refusal(why: Refusal) {
  restart if running

  @refusal = why
  await sleep(3s)
  @refusal = none
}
