import ./helpers { street_with }
import ./vector { Vector }

test "a honk counts against a whole party, but not before one of them is past the curb" {
  var street = street_with([:calm, :freezer, :calm])
  street.join(1, 0)
  var walkers = copy street.walkers
  rattle(edit walkers, 1)
  walkers[0].mind.cross([])
  walkers[0].step_to(Vector { x: 10.0, y: 3.0 })
  rattle(edit walkers, 1)
  expect not walkers.any(walker => walker.was_honked_at)
  walkers[0].step_to(Vector { x: 10.0, y: 3.01 })
  rattle(edit walkers, 1)
  expect walkers.map(walker => walker.was_honked_at) == [true, true, false]
}
