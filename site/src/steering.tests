import ./helpers { scooter_at, seen_at }

const scooter = scooter_at(0.0, 11.9)

fn swerve_for(walker: Sighting) -> F64 { (choose_line(scooter, [walker], []) - 11.9).abs() }

test "on an empty road a rider keeps their lane and their speed" {
  expect choose_line(scooter, [], [scooter]).is_near(11.9, 0.01)
  expect choose_pace(scooter, [], [scooter]) == :ride(5.0)
}

test "a rider aims straight at a walker who will have moved on, and round one who won't" {
  expect swerve_for(seen_at(10.0, 11.9, speed: 1.0)) < 0.01
  expect swerve_for(seen_at(10.0, 11.9)) > 0.9
}

test "a rider leaves a line that's clear now, if a walker is heading for it" {
  expect swerve_for(seen_at(10.0, 9.9)) < 0.01
  expect swerve_for(seen_at(10.0, 9.9, speed: 1.0)) > 0.9
}

test "an unreadable walker gets more room and less speed" {
  expect swerve_for(seen_at(10.0, 11.9, doubt: 1.0)) > swerve_for(seen_at(10.0, 11.9))
  expect choose_pace(scooter, [seen_at(5.0, 10.5, doubt: 1.0)], []) == :ride(3.5)
}

test "only a walker who's close ahead is a conflict" {
  others = [seen_at(-2.0, 11.9), seen_at(2.5, 10.5), seen_at(9.0, 11.9)]
  expect choose_pace(scooter, others, []) == :ride(5.0)
  expect choose_pace(scooter, others + [seen_at(2.5, 11.9)], []) == :conflict(3)
}

test "a rider slows behind a stopped scooter, and pulls out to pass it" {
  stopped = Rider { ..scooter_at(3.0, 11.9, id: 1), speed: 0.0 }
  expect choose_pace(scooter, [], [stopped]) is :ride(speed) and speed < 1.0
  expect (choose_line(scooter, [], [stopped]) - 11.9).abs() > 0.6
}

test "a rider who's boxed in eases off for a steady walker, but not once they're alongside" {
  expect choose_pace(scooter, [seen_at(5.0, 11.9)], []) is :ride(speed) and speed < 3.0
  expect choose_pace(scooter, [seen_at(0.8, 11.25, speed: 1.0)], []) == :ride(5.0)
}
