expect Side.north.point(4.0, 2.0) == Vector { x: 4.0, y: 5.0 }
expect Side.south.point(4.0, -1.0) == Vector { x: 4.0, y: 16.0 }
expect Side.south.depth_of(Vector { y: 13.0 }) == 2.0

test "only the far curb counts as across" {
  expect Side.north.is_across(Vector { y: 15.0 }) and Side.south.is_across(Vector { y: 3.0 })
  expect not Side.north.is_across(Vector { y: each(2.0, 9.0, 14.99) })
  expect not Side.south.is_across(Vector { y: each(16.0, 9.0, 3.01) })
}

test "two people are apart once there's a gap between them in either direction" {
  here = person_at(Vector {})
  sign = each(1.0, -1.0)
  expect are_apart(here, person_at(Vector { x: 0.65 * sign }))
  expect are_apart(here, person_at(Vector { y: 0.65 * sign }))
  expect not are_apart(here, person_at(Vector { x: 0.63, y: 0.63 } * sign))
}
