test "half of a tilted outline gives the whole ellipse" {
  tilt = each(0.0, 0.5, 2.0)
  (long_axis, short_axis) = (Point(tilt.cos(), tilt.sin()), Point(-tilt.sin(), tilt.cos()))
  center = Point(3.0, -2.0)
  points = List.filled_by(8, i => {
    angle = 0.45 * F64(i)
    center.plus(long_axis.times(10.0 * angle.cos())).plus(short_axis.times(8.0 * angle.sin()))
  })

  ellipse = Ellipse.fit(points) else panic("no ellipse")
  expect ellipse.center.distance_to(center) < 1e-6
  expect (ellipse.roundness() - 0.8).abs() < 1e-6
  expect points.all(point => ellipse.distance_to(point) < 1e-6)
  expect 8.0 < ellipse.distance_to(center) < 10.0
}

test "a line, a hyperbola and too few points are no ellipse" {
  expect Ellipse.fit(List.filled_by(8, i => Point.of_pixel(i, 2 * i))) is none
  expect Ellipse.fit(List.filled_by(8, i => Point(F64(i + 1), F64(i) + 4.0 / F64(i + 1)))) is none
  expect Ellipse.fit([Point(1.0, 0.0), Point(0.0, 1.0), Point(-1.0, 0.0)]) is none
}
