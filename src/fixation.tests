test "a hundred steady offsets give their mean, and a glance away starts over" {
  var fixation = Fixation(none)
  for _ in 0..99 { expect fixation.add(Point(-8.0, 0.0)) is none }
  for i in 0..99 {
    expect fixation.add(Point(5.0, if i % 2 == 0 { 0.0 } else { 0.5 })) is none
  }

  expect fixation.add(Point(5.0, 0.5)) is some(mean) and mean.distance_to(Point(5.0, 0.25)) < 1e-9
}

test "staring at the dot before doesn't count" {
  var fixation = Fixation(Point(5.0, 0.0))
  for _ in 0..300 { expect fixation.add(Point(5.5, 0.0)) is none }
}
