test "an exact parabola is recovered" (a: i8, b: i8, c: i8) {
  var fit = LeastSquares<3>()
  for x in [-2.0, 0.0, 1.0, 5.0] {
    fit.observe([1.0, x, x * x], F64(a) + F64(b) * x + F64(c) * x * x)
  }

  weights = fit.solve() else panic("no solution")
  for i, wanted in [a, b, c] { expect (weights[i] - F64(wanted)).abs() < 1e-9 }
}

test "observations that disagree are averaged" {
  var fit = LeastSquares<1>()
  for value in [1.0, 2.0, 6.0] { fit.observe([1.0], value) }
  expect fit.solve() == [3.0]
}

test "one point doesn't settle a line" {
  var fit = LeastSquares<2>()
  for _ in 0..each(0, 1, 3) { fit.observe([1.0, 0.1], 4.0) }
  expect fit.solve() is none
}
