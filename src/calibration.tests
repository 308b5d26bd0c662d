import ../tests/helpers/fixtures { offsets_at_dots }

// An eye as a mirrored and slightly tilted camera sees it.
fn offset_for(place: Point) -> Point {
  Point(15.0 - 30.0 * place.x + 2.0 * place.y, -19.0 + 17.0 * place.y + 3.0 * place.x)
}

test "places between the dots are mapped too" {
  calibration = Calibration.fit(offsets_at_dots(offset_for)) else panic("no fit")
  place = Point(each(0.0, 0.3, 1.0), each(0.0, 0.7, 1.0))
  expect calibration.place_for(offset_for(place)).distance_to(place) < 1e-6
}

test "a look that misses any one dot by a fifth of the screen is refused" {
  var offsets = offsets_at_dots(offset_for)
  dot = each(0..dot_count)
  miss = each(Point(0.2, 0.0), Point(-0.2, 0.0), Point(0.0, 0.2), Point(0.0, -0.2))
  offsets[dot] = offset_for(dots[dot].plus(miss))
  expect Calibration.fit(offsets) is none
}

test "an eye that doesn't move, or only moves along a line, is refused" {
  expect Calibration.fit([Point(2.0, 3.0); dot_count]) is none
  expect Calibration.fit(offsets_at_dots(dot => Point(30.0 * dot.x, 4.0))) is none
}

test "a fit may miss a dot by 2% of the screen, and no more" {
  // A quadratic bends toward a stray look at the middle dot, and is left with about 4/9 of its
  // error.
  var offsets = offsets_at_dots(offset_for)
  offsets[0] = offset_for(Point(0.54, 0.5))
  calibration = Calibration.fit(offsets) else panic("no fit")
  expect 0.017 < calibration.place_for(offsets[0]).distance_to(dots[0]) <= 0.02

  offsets[0] = offset_for(Point(0.55, 0.5))
  expect Calibration.fit(offsets) is none
}

test "an offset that's no number is refused" {
  var offsets = offsets_at_dots(offset_for)
  offsets[each(0, 8)].x = each(F64.nan(), F64.infinity())
  expect Calibration.fit(offsets) is none
}
