import ./helpers { scooter_at, seen_at }

const nobody_new = Demand { scooters: 0.0 }

// Returns how many horns began.
fn run(edit traffic: Traffic, ticks: Int, walkers: [Sighting], demand: Demand = nobody_new) -> Int {
  var honks = 0
  for _ in 0..ticks {
    traffic = traffic.advanced(walkers, demand)
    honks += traffic.honks().size
  }

  honks
}

fn with_only(rider: Rider) -> Traffic {
  var traffic = Traffic(1)
  traffic.admit(rider, [])
  traffic
}

test "a scooter that sees someone in time flows round them without a sound" {
  var traffic = with_only(scooter_at(0.0, 12.0))
  expect run(edit traffic, 120, [seen_at(12.0, 12.0)]) == 0
  expect traffic.riders[0].position.x.is_near(20.0, 0.01)
}

test "a scooter that's surprised brakes, honks once, and goes on when the way is clear" {
  var traffic = with_only(scooter_at(0.0, 12.0))
  x = each(1.2, 1.5, 2.5)
  expect run(edit traffic, 20, [seen_at(x, 12.0)]) == 1
  expect traffic.riders[0].speed == 0.0 and traffic.riders[0].position.x < x - 1.17
  expect run(edit traffic, 90, []) == 0
  expect traffic.riders[0].speed == 5.0
}

test "a bus stops and honks where a scooter would go round" {
  var traffic = with_only(Rider { ..scooter_at(0.0, 12.0), vehicle: :bus })
  expect run(edit traffic, 200, [seen_at(15.0, 12.0)]) == 1
  expect traffic.riders[0].position.y == 12.0 and traffic.riders[0].position.x < 10.88
}

test "a bus that's due comes just once, and everyone leaves in the end" {
  var traffic = Traffic(1)
  _ = run(edit traffic, 150, [], demand: Demand { scooters: 3.0 })
  _ = run(edit traffic, 60, [], demand: Demand { scooters: 3.0, bus: :west })
  expect traffic.riders.count(rider => rider.vehicle == :bus) == 1 and traffic.riders.size > 20
  _ = run(edit traffic, 600, [])
  expect traffic.riders.is_empty()
}
