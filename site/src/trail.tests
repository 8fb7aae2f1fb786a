fn walk(edit trail: Trail, speed: F64, ticks: Int) {
  for _ in 0..ticks { trail.extend(trail.here + Vector { y: speed / 30.0 }) }
}

test "someone who has just appeared is expected to stay put" {
  here = Vector { x: 3.0, y: 2.0 }
  expect Trail(here).sighting() == Sighting { position: here, velocity: Vector {}, doubt: 0.0 }
}

test "a steady walker is expected to keep going" {
  var trail = Trail(Vector {})
  walk(edit trail, 1.0, 60)
  expect trail.sighting().expected_in(3.0).y.is_near(5.0, 0.001)
  expect trail.sighting().doubt < 0.001
}

test "stopping or running raises doubt, which two steady seconds clear" {
  speed = each(0.0, 3.0)
  var trail = Trail(Vector {})
  walk(edit trail, 1.0, 60)
  walk(edit trail, speed, 10)
  expect trail.sighting().doubt > 0.99
  walk(edit trail, speed, 60)
  expect trail.sighting().doubt < 0.001
}
