fn crossing(temper: Temper) -> Mind {
  var mind = Mind(temper, Vector {})
  mind.cross([])
  mind
}

test "each temper takes a fright in its own way" {
  (temper, mood) = each(
    (Temper.calm, Mood.steady),
    (Temper.elder, Mood.steady),
    (Temper.freezer, Mood.frozen),
    (Temper.bolter, Mood.bolting),
  )
  var mind = crossing(temper)
  mind.feel(0.6)
  expect mind.mood == :steady
  mind.feel(0.6)
  expect mind.mood == mood
}

test "a correction stops a walker for a moment" {
  var mind = crossing(:calm)
  mind.cross([])
  expect mind.mood == :listening
  for _ in 0..24 { mind.feel(0.0) }
  expect mind.mood == :steady
}

test "a correction doesn't cure a panic, and is listened to once it's over" {
  var mind = crossing(:freezer)
  mind.feel(1.0)
  mind.cross([])
  expect mind.mood == :frozen
  for _ in 0..60 { mind.feel(0.0) }
  expect mind.mood == :listening
  for _ in 0..24 { mind.feel(0.0) }
  expect mind.mood == :steady
}
