fn walk(edit trail: Trail, speed: F64, ticks: Int) {
  for _ in 0..ticks { trail.extend(trail.here + Vector { y: speed / 30.0 }) }
}

test "someone who has just appeared is expected to stay put" {
  here = Vector { x: 3.0, y: 2.0 }
  expect Trail(here).sighting() == Sighting { position: here, velocity: Vector {}, doubt: 0.0 }
}

test "a steady walker is expected to keep going" {
  var trail = Trail(Vector {})
  walk(edit trail, 1.0, 60)
  expect trail.sighting().expected_in(3.0).y.is_near(5.0, 0.001)
  expect trail.sighting().doubt < 0.001
}

test "stopping or running raises doubt, which two steady seconds clear" {
  speed = each(0.0, 3.0)
  var trail = Trail(Vector {})
  walk(edit trail, 1.0, 60)
  walk(edit trail, speed, 10)
  expect trail.sighting().doubt > 0.99
  walk(edit trail, speed, 60)
  expect trail.sighting().doubt < 0.001
}

test "an elder's pace is 0.7 to 0.9 meters a second, kept up for 12 ticks" {
  (speed, ticks) = (each(0.0, 0.69, 0.71, 0.8, 0.89, 0.91, 1.05), each(11, 12, 60))
  var trail = Trail(Vector {})
  walk(edit trail, speed, ticks)
  expect trail.sighting().has_elders_pace == (0.7 < speed < 0.9 and ticks >= 12)
}

test "an elder's pace is forgotten after over 1.2 seconds of standing still or hurrying" {
  speed = each(0.0, 1.6)
  var trail = Trail(Vector {})
  walk(edit trail, 0.8, 60)
  walk(edit trail, speed, 36)
  expect trail.sighting().has_elders_pace
  walk(edit trail, speed, 1)
  expect not trail.sighting().has_elders_pace
}
