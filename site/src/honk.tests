import ./mind { Temper }
import ./street { Street }
import ./traffic { Demand }
import ./vector { Vector }

test "a honk counts against a whole party, but not before one of them is past the curb" {
  var street = Street(1)
  for i, temper in [Temper.calm, Temper.freezer, Temper.calm] {
    street.welcome(Walker(temper, :north, 10.0 + 3.0 * F64(i)))
  }

  for _ in 0..8 * 30 { street.tick(Demand { scooters: 2.6 }) }
  street.join(1, 0)
  var walkers = copy street.walkers
  rattle(edit walkers, 1)
  walkers[0].mind.cross([])
  walkers[0].step_to(Vector { x: 10.0, y: 3.0 })
  rattle(edit walkers, 1)
  expect not walkers.any(walker => walker.was_honked_at)
  walkers[0].step_to(Vector { x: 10.0, y: 3.01 })
  rattle(edit walkers, 1)
  expect walkers.map(walker => walker.was_honked_at) == [true, true, false]
}
