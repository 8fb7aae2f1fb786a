import ./helpers { scooter_at }

test "a conflict stops a scooter within a second, and the horn then dies away" {
  var rider = scooter_at(0.0, 12.0)
  for _ in 0..30 { rider.set_pace(:conflict(0)) }
  expect rider.speed == 0.0 and rider.is_braking and rider.horn > 0
  for _ in 0..60 { rider.set_pace(:ride(5.0)) }
  expect rider.speed == 5.0 and not rider.is_braking and rider.horn == 0
}

test "a scooter leans toward its aim, and a bus can't" {
  vehicle = each(Vehicle.scooter, Vehicle.bus)
  var rider = Rider { ..scooter_at(0.0, 12.0), vehicle, aim: 10.0 }
  rider.lean()
  expect (rider.drift < 0.0) == (vehicle == :scooter)
}
