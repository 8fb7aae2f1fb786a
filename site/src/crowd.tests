test "a spot stays taken until whoever was sent from it has stepped off the curb" {
  var rng = random.new(1)
  var walkers = spots.map(x => Walker(:calm, :north, x))
  walkers[2].mind.cross([])
  expect newcomer(edit rng, :north, walkers) is none
  walkers[2].step_to(Side.north.point(10.3, 0.5))
  expect newcomer(edit rng, :north, walkers) is some(walker) and walker.position().x == 10.3
}
