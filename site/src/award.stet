// What a crossing is worth.
import ./road { Side }

pub table Stall | side: Side | x: F64 {
  noodles       | :north     | 5.5
  flowers       | :north     | 16.0
  coffee        | :north     | 26.5
  fruit         | :south     | 5.5
  bread         | :south     | 16.0
  tea           | :south     | 26.5
}

pub const stall_reach = 2.2

pub fn Stall.is_at(self, x: F64) -> Bool { (x - @x).abs() <= stall_reach }

pub const crossing_points = 10
pub const quiet_points = 10
pub const errand_points = 5

// A crossing is quiet if nobody honked at the walker or their party.
pub data Award { is_quiet: Bool, ran_errand: Bool }

pub fn Award.points(self) -> Int {
  claim result == 10 + (if @is_quiet { 10 } else { 0 }) + (if @ran_errand { 5 } else { 0 })

  var points = crossing_points
  if @is_quiet { points += quiet_points }
  if @ran_errand { points += errand_points }
  points
}

expect Award { is_quiet: false, ran_errand: false }.points() == 10
expect Award { is_quiet: false, ran_errand: true }.points() == 15
expect Award { is_quiet: true, ran_errand: false }.points() == 20
