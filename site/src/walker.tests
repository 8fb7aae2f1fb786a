test "a walker scores at the far curb, and neither stepping back nor a later honk changes it" {
  var walker = Walker(:calm, :north, 10.0)
  walker.step_to(Vector { x: 10.0, y: 14.99 })
  expect walker.points() == 0
  walker.step_to(Vector { x: 10.0, y: 15.0 })
  expect walker.points() == 20
  walker.was_honked_at = true
  walker.step_to(Vector { x: 10.0, y: 14.0 })
  walker.step_to(Vector { x: 10.0, y: 15.5 })
  expect walker.points() == 20
}

test "an errand counts only in front of its own stall" {
  (x, points) = each((13.7, 20), (13.9, 25), (18.1, 25), (18.3, 20), (26.5, 20))
  var walker = Walker(:calm, :south, 10.0, errand: :flowers)
  walker.step_to(Vector { x, y: 3.0 })
  expect walker.points() == points
}

test "a walker goes through each point of their route" {
  var walker = Walker(:calm, :north, 10.0)
  corner = Vector { x: 16.0, y: 9.0 }
  walker.mind.cross([corner, Vector { x: 12.0, y: 15.3 }])
  var nearest = 99.0
  while walker.award is none {
    walker.step_to(walker.next_step(walker))
    nearest = min(nearest, walker.position().distance_to(corner))
  }

  expect nearest < 0.3 and walker.position().x.is_near(12.2, 0.1)
}
