test "either reflection gives the same point, once both have been seen" {
  var cornea = Cornea()
  expect cornea.locate(Point(10.0, 5.0), Point(19.0, 6.0)) == Point(10.0, 5.0)
  expect cornea.locate(none, Point(29.0, 6.0)) == Point(20.0, 5.0)
  expect cornea.locate(Point(20.0, 5.0), none) == Point(20.0, 5.0)
  expect cornea.locate(none, none) is none
}

test "a lamp that glared from the start isn't trusted alone until the spacing is known" {
  var cornea = Cornea()
  cornea.pin()
  expect cornea.locate(none, none) is none
  expect cornea.locate(none, Point(19.0, 6.0)) == Point(19.0, 6.0)
  expect cornea.locate(Point(10.0, 5.0), none) is none
  expect cornea.locate(Point(10.0, 5.0), Point(19.0, 6.0)) == Point(19.0, 6.0)
  expect cornea.locate(Point(10.0, 5.0), none) == Point(19.0, 6.0)
}

test "until it's pinned, either lamp will do alone" {
  var cornea = Cornea()
  expect cornea.locate(none, Point(19.0, 6.0)) == Point(19.0, 6.0)
  expect cornea.locate(Point(10.0, 5.0), none) == Point(10.0, 5.0)
}

test "a bad first measure of the spacing wears off" {
  var cornea = Cornea()
  _ = cornea.locate(Point(10.0, 5.0), Point(20.0, 5.0))
  for _ in 0..100 { _ = cornea.locate(Point(10.0, 5.0), Point(19.0, 5.0)) }
  expect cornea.locate(none, Point(19.0, 5.0)) is some(place)
    and place.distance_to(Point(10.0, 5.0)) < 0.01
}
