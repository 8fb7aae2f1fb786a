fn from_north(stroke: [(F64, F64)]) -> List<(F64, F64)> {
  route = route_along(:north, Vector { x: 10.0, y: 2.0 }, stroke.map(((x, y)) => Vector { x, y }))
  route.map(point => (point.x.round_to(3), point.y.round_to(3)))
}

test "a stroke that stops short goes straight on" {
  expect from_north([]) == [(10.0, 15.3)]
  expect from_north([(12.0, 6.0)]) == [(12.0, 6.0), (12.0, 15.3)]
}

test "jitters, doubling back and whatever comes after the far curb are dropped" {
  stroke = [(12.0, 6.0), (13.0, 6.2), (5.0, 4.0), (14.0, 17.0), (20.0, 18.0)]
  expect from_north(stroke) == [(12.0, 6.0), (14.0, 15.3)]
}

test "nobody is sent along the road, or off the end of it" {
  expect from_north([(30.0, 4.0)]) == [(14.0, 4.0), (14.0, 15.3)]
  expect from_north([(-9.0, 16.0)]) == [(2.0, 15.3)]
}

test "any scribble leads onward to the far curb" (side: Side, scribble: List<(i8, i8)>) {
  var last = side.point(10.0, -1.0)
  stroke = scribble.map(((x, y)) => Vector { x: F64(x) / 2.0, y: F64(y) / 5.0 })
  for point in route_along(side, last, stroke) {
    expect side.depth_of(point) > side.depth_of(last) and 2.0 <= point.x <= 30.0
    last = point
  }

  expect side.is_across(last)
}
