// How the street is laid on the screen. On a tall one it's turned to run from top to bottom.
import ./road { street_length, street_width }
import ./vector { Vector }

pub type Camera = wide | tall

// The size of the view, in meters.
pub fn Camera.size(self) -> Vector {
  match self {
    :wide => Vector { x: street_length, y: street_width }
    :tall => Vector { x: street_width, y: street_length }
  }
}

// Finds the point of the street that's this share of the way across the view, and down it.
pub fn Camera.street_point(self, across: F64, down: F64) -> Vector {
  match self {
    :wide => Vector { x: across * street_length, y: down * street_width }
    :tall => Vector { x: down * street_length, y: (1.0 - across) * street_width }
  }
}

expect Camera.wide.street_point(0.25, 0.5) == Vector { x: 8.0, y: 9.0 }
expect Camera.tall.street_point(1.0, 0.25) == Vector { x: 8.0, y: 0.0 }
