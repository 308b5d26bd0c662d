// Fits an ellipse to points on its outline.

import ./least_squares { LeastSquares }
import ./point { Point }

// About its center, the outline is x² + y² = radius² + stretch (x² - y²) + shear 2xy.
pub data Ellipse { center: Point, radius: F64, stretch: F64, shear: F64 }

// Returns none if the best curve through the points isn't an ellipse.
pub fn Ellipse.fit(points: [Point]) -> Ellipse? {
  var fit = LeastSquares<5>()
  for point in points {
    (x, y) = (point.x, point.y)
    fit.observe([1.0, 2.0 * x, 2.0 * y, x * x - y * y, 2.0 * x * y], x * x + y * y)
  }

  [constant, along_x, along_y, stretch, shear] = try fit.solve()
  determinant = 1.0 - stretch * stretch - shear * shear
  if determinant <= 0.0 { return none }

  center = Point(
    ((1.0 + stretch) * along_x + shear * along_y) / determinant,
    (shear * along_x + (1.0 - stretch) * along_y) / determinant,
  )
  radius_squared = constant + along_x * center.x + along_y * center.y
  if radius_squared <= 0.0 { return none }
  Ellipse { center, radius: radius_squared.sqrt(), stretch, shear }
}

// The short axis as a share of the long one, which is 1 for a circle.
pub fn Ellipse.roundness(self) -> F64 {
  distortion = Point(@stretch, @shear).length()
  ((1.0 - distortion) / (1.0 + distortion)).sqrt()
}

// How far a point is from the outline. It's exact for a circle, and near enough for a pupil.
pub fn Ellipse.distance_to(self, point: Point) -> F64 {
  (x, y) = (point.x - @center.x, point.y - @center.y)
  squared = x * x + y * y - @stretch * (x * x - y * y) - @shear * 2.0 * x * y
  (squared.sqrt() - @radius).abs()
}
