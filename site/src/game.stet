// What the page remembers about the round that's being played.
import ./autoplay
import ./road { tick_seconds }
import ./round { Round }

pub var round = Round(Random.below(1_000_000))

// How far the latest tick is ahead of the screen's clock, in seconds.
pub var lag = 0.0

pub fn pass_time(seconds: F64) {
  @lag -= seconds
  while @lag < 0.0 {
    @lag += tick_seconds
    autoplay.play(edit @round)
    @round.tick()
  }
}
