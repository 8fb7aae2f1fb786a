// The road, the pavements and the shop fronts, from late sun to night.
import ../award { Stall, stall_reach }
import ../road { Side, center_line, road_width, street_length, street_width }
import ../vector { Vector }
import ./brush { Brush }

pub table symbol_of(stall: Stall) -> Str {
  :noodles => "🍜"
  :flowers => "🌸"
  :coffee  => "☕"
  :fruit   => "🍉"
  :bread   => "🥖"
  :tea     => "🍵"
}

table awning_color(stall: Stall) -> Str {
  :noodles => "#c8452f"
  :flowers => "#c9628f"
  :coffee  => "#7a4e34"
  :fruit   => "#3f8f5b"
  :bread   => "#d19526"
  :tea     => "#2f7f94"
}

const trees: List<F64> = [0.3, 10.75, 21.25, 31.7]

pub fn paint_scenery(brush: Brush, dusk: F64) {
  paint_pavements(brush)
  paint_road(brush)
  brush.rectangle(0.0, 0.0, street_length, street_width, shade(dusk))
  brush.shining(() => {
    for stall in Stall.all {
      brush.glow(stall.side.point(stall.x, -1.9), 5.0, "255 160 70", 0.1 + 0.3 * dusk)
    }
  })
}

fn shade(dusk: F64) -> Text { "rgb(10 10 38 / {(0.1 + 0.52 * dusk).to_fixed(3)})" }

fn paint_pavements(brush: Brush) {
  brush.rectangle(0.0, 0.0, street_length, street_width, "#7d5a50")
  for i in 1..43 {
    brush.rectangle(F64(i) * 0.75, 0.0, 0.03, street_width, "#714f48")
  }

  for i in 1..24 {
    brush.rectangle(0.0, F64(i) * 0.75, street_length, 0.03, "#714f48")
  }
}

fn paint_road(brush: Brush) {
  top = Side.north.curb
  brush.rectangle(0.0, top - 0.2, street_length, road_width + 0.4, "#b9a696")
  brush.rectangle(0.0, top, street_length, road_width, "#454155")
  brush.rectangle(0.0, top, street_length, 0.14, "#373345")

  // These are patches and manholes.
  for (x, y, width) in [(4.0, 5.2, 3.4), (13.0, 12.9, 4.6), (23.5, 7.4, 2.6), (29.0, 11.0, 3.0)] {
    brush.slab(x, y, width, 1.3, 0.2, "#423e51")
    brush.disc(street_length - x, y + 0.8, 0.4, "#3c384b")
  }

  for i in 0..11 {
    brush.slab(1.0 + F64(i) * 3.0, center_line, 1.5, 0.1, 0.05, "#8d8069")
  }
}

// These overhang the pavement, so they're painted after the people.
pub fn paint_canopy(brush: Brush, dusk: F64) {
  for side in Side.all {
    brush.slab(street_length / 2.0, side.point(0.0, -3.0).y, street_length, 0.9, 0.0, "#2c1f2b")
    for x in trees { paint_tree(brush, side.point(x, -3.0), dusk) }
  }

  for stall in Stall.all { paint_stall(brush, stall, dusk) }
}

fn paint_tree(brush: Brush, at: Vector, dusk: F64) {
  for i in 0..14 {
    turn = F64(i) * 2.4 + at.x
    spread = 1.0 - F64(i) / 16.0
    lightness = (19.0 + F64(i)) * (1.0 - 0.45 * dusk)
    color = "hsl({150 - i * 3} 34% {lightness.to_fixed(1)}%)"
    brush.disc(at.x + 1.7 * spread * turn.cos(), at.y + 0.6 * spread * turn.sin(), 0.7, color)
  }
}

fn paint_stall(brush: Brush, stall: Stall, dusk: F64) {
  y = stall.side.point(0.0, -3.0).y
  stripe = stall_reach * 2.0 / 9.0
  for i in 0..9 {
    x = stall.x + F64(i - 4) * stripe
    color = if i % 2 == 0 { awning_color(stall) } else { "#ecd9bd" }
    brush.slab(x, y, stripe, 2.3, stripe / 2.0, color)
    brush.slab(x, y, stripe, 2.3, stripe / 2.0, shade(dusk * 0.6))
  }

  sign = stall.side.point(stall.x, -2.45)
  brush.disc(sign.x, sign.y, 0.5, "#fff4df")
  brush.write(symbol_of(stall), sign, 0.62, "#000")
  for end in [-1.0, 1.0] {
    lantern = stall.side.point(stall.x + end * (stall_reach + 0.3), -2.2)
    brush.disc(lantern.x, lantern.y, 0.18, "#f0503a")
    brush.shining(() => brush.glow(lantern, 0.9, "255 150 70", 0.3 + 0.5 * dusk))
  }
}
