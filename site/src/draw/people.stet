// Walkers, from above. Calm ones wear cool colors and a straw hat, and nervous ones tremble.
import ../mind { Temper }
import ../vector { Vector }
import ../walker { Walker }
import ./brush { Brush }

pub table color_of(temper: Temper) -> Str {
  :calm    => "#3fe0c0"
  :elder   => "#9db8ff"
  :freezer => "#ffc53d"
  :bolter  => "#ff7aa8"
}

const skin = "#eebc94"

pub fn shown_at(walker: Walker, lag: F64) -> Vector { walker.position() - walker.velocity() * lag }

pub fn paint_people(brush: Brush, walkers: [Walker], seconds: F64, lag: F64) {
  for walker in walkers {
    if walker.is_indoors() { continue }
    at = shown_at(walker, lag)
    opacity = opacity_of(walker)
    brush.faded(0.22 * opacity, () => brush.disc(at.x, at.y, 0.62, color_of(walker.mind.temper)))
    if walker.mind.plan is :follow(leader, _) {
      hand = shown_at(walkers[leader], lag)
      if at.distance_to(hand) < 1.8 {
        brush.faded(opacity, () => brush.line([at, hand], 0.11, skin))
      }
    }
  }

  for id, walker in walkers {
    if walker.is_indoors() { continue }
    angle = facing(walker) + fidget(walker, seconds + F64(id) * 1.7)
    brush.faded(opacity_of(walker), () => {
      brush.placed(shown_at(walker, lag), angle, () => paint_person(brush, walker))
    })
  }
}

// Those who have given up are faded, so that they aren't taken for people who are still waiting.
fn opacity_of(walker: Walker) -> F64 {
  if walker.has_given_up { 0.3 } else { 1.0 }
}

// People look mostly where they're going, and partly at the far curb.
fn facing(walker: Walker) -> F64 {
  (walker.velocity() + Vector { y: walker.home.forward * 0.4 }).angle()
}

fn fidget(walker: Walker, seconds: F64) -> F64 {
  if walker.mind.temper.is_calm or walker.mind.plan is :follow(_, _) { return 0.0 }
  fear = if walker.mind.mood.is_panic { 1.0 } else { walker.mind.fear }
  0.4 * (seconds * 2.6).sin() * (1.0 - fear) + (0.04 + 0.16 * fear) * (seconds * 34.0).sin()
}

fn paint_person(brush: Brush, walker: Walker) {
  phase = (walker.depth() + walker.position().x * 0.4) * 6.0
  stride = 0.22 * phase.sin() * min(walker.velocity().length(), 1.0)
  for side in [-1.0, 1.0] {
    brush.oval(0.06 + stride * side, 0.14 * side, 0.16, 0.09, "#17141f")
    brush.disc(0.04 - stride * side * 0.7, 0.41 * side, 0.08, skin)
  }

  brush.oval(0.0, 0.0, 0.26, 0.43, color_of(walker.mind.temper))
  if walker.mind.temper.is_calm {
    brush.disc(0.03, 0.0, 0.29, "#f6e3ad")
    brush.ring(Vector { x: 0.03 }, 0.17, 0.025, "#cdb070")
    brush.disc(0.03, 0.0, 0.05, "#b08f4d")
  } else {
    brush.disc(0.08, 0.0, 0.17, skin)
    brush.disc(0.0, 0.0, 0.18, "#241a1e")
  }
}

// A walker as a flash would catch them.
pub fn paint_still(brush: Brush, walker: Walker, at: Vector) {
  brush.shining(() => brush.glow(at, 1.1, "120 230 255", 0.25))
  brush.placed(at, facing(walker), () => paint_person(brush, walker))
}
