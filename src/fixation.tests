test "a hundred steady offsets give their mean, and a glance away starts over" {
  var fixation = Fixation(none)
  for _ in 0..99 { expect fixation.add(Point(-8.0, 0.0)) is none }
  for i in 0..99 {
    expect fixation.add(Point(5.0, if i % 2 == 0 { 0.0 } else { 0.5 })) is none
  }

  expect fixation.add(Point(5.0, 0.5)) is some(mean) and mean.distance_to(Point(5.0, 0.25)) < 1e-9
}

test "staring at the dot before doesn't count" {
  var fixation = Fixation(Point(5.0, 0.0))
  for _ in 0..300 { expect fixation.add(Point(5.5, 0.0)) is none }
}

// How many offsets it takes to get a mean, if the first fifty are at the origin and the rest at
// `x`.
fn samples_taken(previous: Point?, x: F64) -> Int? {
  var fixation = Fixation(previous)
  for count in 1..=300 {
    if fixation.add(if count <= 50 { origin } else { Point(x, 0.0) }) is not none { return count }
  }

  none
}

test "a steady eye may wander by a pixel, and no further" {
  expect samples_taken(none, 1.0) == 100
  expect samples_taken(none, 1.1) == 150
}

test "the eye has left the dot before once it's two pixels away" {
  expect samples_taken(origin, 1.9) is none
  expect samples_taken(origin, 2.0) == 150
}

test "a glance back at the dot before starts over" {
  var fixation = Fixation(origin)
  for _ in 0..99 { _ = fixation.add(Point(5.0, 0.0)) }
  expect fixation.add(origin) is none
  for _ in 0..99 { expect fixation.add(Point(5.0, 0.0)) is none }
  expect fixation.add(Point(5.0, 0.0)) == Point(5.0, 0.0)
}
