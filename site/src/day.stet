// The five days of the week, and how each differs from a free evening.
import json { Json }

// Times are in seconds. `scooters` is a percentage of a free evening's rate. Without a `patience`,
// people wait for ever.
pub data Conditions { daylight: Int, scooters: Int, bus_period: Int?, patience: Int? = none }

// `evening` is the number of the evening whose dice the day uses.
pub table Day | label: Str  | evening: Int | summary: Str {
  monday      | "Monday"    | 11           | "One minute, light traffic and no bus."
  tuesday     | "Tuesday"   | 12           | "Longer and busier, and the bus runs."
  wednesday   | "Wednesday" | 13           | "Full traffic. People wait 25 seconds."
  thursday    | "Thursday"  | 14           | "More buses. People wait 20 seconds."
  friday      | "Friday"    | 15           | "Rush hour. People wait 15 seconds."
}

Day is Json

pub fn Day.before(self) -> Day? { Day.all.get(Int(self) - 1) }
pub fn Day.after(self) -> Day? { Day.all.get(Int(self) + 1) }

// A round that has no day is a free evening.
pub table conditions_of(day: Day?) -> Conditions {
  some(:monday)    => Conditions { daylight: 60, scooters: 50, bus_period: none }
  some(:tuesday)   => Conditions { daylight: 90, scooters: 75, bus_period: 26 }
  some(:wednesday) => Conditions { daylight: 120, scooters: 100, bus_period: 26, patience: 25 }
  some(:thursday)  => Conditions { daylight: 120, scooters: 100, bus_period: 16, patience: 20 }
  some(:friday)    => Conditions { daylight: 120, scooters: 125, bus_period: 20, patience: 15 }
  none             => Conditions { daylight: 120, scooters: 100, bus_period: 26 }
}
