// Locates a pair's reflections, on a clock that's too coarse to matter.
fn Cornea.see(edit self, on_axis: Point?, off_axis: Point?) -> Point? {
  @locate(on_axis, off_axis, FrameTimes { first: 0s, second: 0s }, second_frame_share: 0.5)
}

test "either reflection gives the same point, once both have been seen twice" {
  var cornea = Cornea()
  for _ in 0..2 {
    expect cornea.see(Point(10.0, 5.0), Point(19.0, 6.0)) == Point(10.0, 5.0)
  }

  expect cornea.see(none, Point(29.0, 6.0)) == Point(20.0, 5.0)
  expect cornea.see(Point(20.0, 5.0), none) == Point(20.0, 5.0)
  expect cornea.see(none, none) is none
}

test "a lamp that glared from the start isn't trusted alone until the spacing is known" {
  var cornea = Cornea()
  cornea.pin()
  expect cornea.see(none, none) is none
  expect cornea.see(none, Point(19.0, 6.0)) == Point(19.0, 6.0)
  for _ in 0..2 {
    expect cornea.see(Point(10.0, 5.0), none) is none
    expect cornea.see(Point(10.0, 5.0), Point(19.0, 6.0)) == Point(19.0, 6.0)
  }

  expect cornea.see(Point(10.0, 5.0), none) == Point(19.0, 6.0)
}

test "until it's pinned, either lamp will do alone" {
  var cornea = Cornea()
  expect cornea.see(none, Point(19.0, 6.0)) == Point(19.0, 6.0)
  expect cornea.see(Point(10.0, 5.0), none) == Point(10.0, 5.0)
}

test "a bad first measure of the spacing wears off" {
  var cornea = Cornea()
  _ = cornea.see(Point(10.0, 5.0), Point(20.0, 5.0))
  for _ in 0..100 { _ = cornea.see(Point(10.0, 5.0), Point(19.0, 5.0)) }
  expect cornea.see(none, Point(19.0, 5.0)) is some(place)
    and place.distance_to(Point(10.0, 5.0)) < 0.01
}

test "a calibration under one lamp doesn't go by a spacing that only a jerking head gave" {
  var cornea = Cornea()
  _ = cornea.see(Point(10.0, 5.0), Point(20.5, 5.0))
  _ = cornea.see(Point(10.0, 5.0), Point(17.5, 5.0))
  cornea.pin()
  calibrated = cornea.see(none, Point(19.0, 5.0))

  for _ in 0..100 { _ = cornea.see(Point(10.0, 5.0), Point(19.0, 5.0)) }
  expect cornea.see(none, Point(19.0, 5.0)) == calibrated
}
