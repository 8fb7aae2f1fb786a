// The measurements of the street, and the ground that things take up on it.
import ./vector { Vector }

pub const street_length = 32.0
pub const street_width = 18.0
pub const road_width = 12.0
pub const center_line = 9.0

// The street moves in ticks of a fixed length, so that it behaves the same on every screen.
pub const ticks_a_second = 30
pub const tick_seconds = 1.0 / 30.0

// `forward` is the sign of y for someone who crosses from this side.
pub table Side | curb: F64 | forward: F64 {
  north        | 3.0       | 1.0
  south        | 15.0      | -1.0
}

pub fn Side.opposite(self) -> Side {
  if self == :north { :south } else { :north }
}

// How far a point is into the road from this curb. It's negative on this side's pavement.
pub fn Side.depth_of(self, point: Vector) -> F64 { (point.y - @curb) * @forward }

pub fn Side.point(self, x: F64, depth: F64) -> Vector { Vector { x, y: @curb + depth * @forward } }

// Whether someone who set out from this side has reached the far curb.
pub fn Side.is_across(self, point: Vector) -> Bool {
  match self {
    :north => point.y >= Side.south.curb
    :south => point.y <= Side.north.curb
  }
}

// The rectangle of ground that a person or a vehicle takes up.
pub data Body { left: F64, right: F64, top: F64, bottom: F64 }

pub fn Body.around(center: Vector, reach: Vector) -> Body {
  Body {
    left: center.x - reach.x,
    right: center.x + reach.x,
    top: center.y - reach.y,
    bottom: center.y + reach.y,
  }
}

pub fn Body.is_in_view(self) -> Bool { 0.0 <= @left and @right <= street_length }

pub const person_radius = 0.32

pub fn person_at(center: Vector) -> Body {
  Body.around(center, Vector { x: person_radius, y: person_radius })
}

spec fn covers(body: Body, point: Vector) -> Bool {
  body.left <= point.x <= body.right and body.top <= point.y <= body.bottom
}

pub fn are_apart(a: Body, b: Body) -> Bool {
  a.right < b.left or b.right < a.left or a.bottom < b.top or b.bottom < a.top
}

// Every claim that nobody is hurt rests on `are_apart`, so this says what it means.
pub proof fn bodies_apart_share_no_ground(a: Body, b: Body, point: Vector) {
  claim if are_apart(a, b) { not (covers(a, point) and covers(b, point)) }
}
