import ./helpers { bus_at, nobody_new, scooter_at, seen_at }

fn horns_begun(traffic: Traffic) -> List<Conflict> {
  traffic.conflicts.filter(conflict => conflict.rider.horn == 0)
}

// Returns how many horns began.
fn run(edit traffic: Traffic, ticks: Int, walkers: [Sighting], demand: Demand = nobody_new) -> Int {
  var honks = 0
  for _ in 0..ticks {
    traffic = traffic.advanced(walkers, demand)
    honks += horns_begun(traffic).size
  }

  honks
}

fn with_only(rider: Rider) -> Traffic {
  var traffic = Traffic(1)
  traffic.admit(rider, [])
  traffic
}

test "a scooter that sees someone in time flows round them without a sound" {
  var traffic = with_only(scooter_at(0.0, 12.0))
  expect run(edit traffic, 120, [seen_at(12.0, 12.0)]) == 0
  expect traffic.riders[0].position.x.is_near(20.0, 0.01)
}

test "a scooter that's surprised brakes, honks once, and goes on when the way is clear" {
  var traffic = with_only(scooter_at(0.0, 12.0))
  x = each(1.2, 1.5, 2.5)
  expect run(edit traffic, 20, [seen_at(x, 12.0)]) == 1
  expect traffic.riders[0].speed == 0.0 and traffic.riders[0].position.x < x - 1.17
  expect run(edit traffic, 90, []) == 0
  expect traffic.riders[0].speed == 5.0
}

test "a bus stops and honks where a scooter would go round" {
  var traffic = with_only(bus_at(0.0, 12.0))
  expect run(edit traffic, 200, [seen_at(15.0, 12.0)]) == 1
  expect traffic.riders[0].position.y == 12.0 and traffic.riders[0].position.x < 10.88
}

test "a bus that's due comes just once, and everyone leaves in the end" {
  var traffic = Traffic(1)
  _ = run(edit traffic, 150, [], demand: Demand { scooters: 3.0 })
  _ = run(edit traffic, 60, [], demand: Demand { scooters: 3.0, bus: :west })
  expect traffic.riders.count(rider => rider.vehicle == :bus) == 1 and traffic.riders.size > 20
  _ = run(edit traffic, 600, [])
  expect traffic.riders.is_empty()
}

test "someone who's just ahead is honked at, by any vehicle at any speed, and nobody else is" {
  (vehicle, nose) = each((Vehicle.scooter, 0.85), (Vehicle.bus, 3.8))
  (flow, sign) = each((Flow.east, 1.0), (Flow.west, -1.0))
  y = flow.line(3.0)
  rider = Rider { ..scooter_at(16.0, y), vehicle, flow, speed: as_speed(each(0.0, 1.0, 5.8)) }

  // A walker reaches 0.32 from their middle, so these two leave 0.3 meters clear.
  behind = seen_at(16.0 - sign * (nose + 0.62), y)
  ahead = seen_at(16.0 + sign * (nose + 0.62), y + each(-0.5, 0.0, 0.5), speed: each(0.0, 3.0))
  traffic = with_only(rider).advanced([behind, ahead, seen_at(16.0, y + 1.5)], nobody_new)
  expect horns_begun(traffic).map(honk => honk.walker) == [1]
  expect traffic.riders[0].horn > 0 and traffic.riders[0].is_braking
}
