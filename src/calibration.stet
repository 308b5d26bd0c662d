// Maps an eye's offsets to places on the screen, by a quadratic that's fitted to nine dots.

import ./least_squares { LeastSquares, weighted_sum }
import ./point { Point }

pub const dot_count = 9

// The screen runs from (0, 0) to (1, 1). The dots start in the middle, and go clockwise around it.
pub const dots: [Point; dot_count] = [
  Point(0.5, 0.5),
  Point(0.1, 0.1),
  Point(0.5, 0.1),
  Point(0.9, 0.1),
  Point(0.9, 0.5),
  Point(0.9, 0.9),
  Point(0.5, 0.9),
  Point(0.1, 0.9),
  Point(0.1, 0.5),
]

// If the fit misses a dot by this share of the screen, the eye wasn't on them all.
const max_miss = 0.025

pub type Calibration { across: [F64; 6], down: [F64; 6] }

// Takes the eye's offset at each dot. Returns none if no smooth map leads from them to the dots.
pub fn Calibration.fit(offsets: [Point; dot_count]) -> Calibration? {
  var across = LeastSquares<6>(), down = LeastSquares<6>()
  for i, offset in offsets {
    across.observe(terms(offset), dots[i].x)
    down.observe(terms(offset), dots[i].y)
  }

  calibration = Calibration { across: try across.solve(), down: try down.solve() }
  for i, offset in offsets {
    if calibration.place_for(offset).distance_to(dots[i]) > max_miss { return none }
  }

  calibration
}

pub fn Calibration.place_for(self, offset: Point) -> Point {
  Point(weighted_sum(@across, terms(offset)), weighted_sum(@down, terms(offset)))
}

fn terms(offset: Point) -> [F64; 6] {
  (x, y) = (offset.x, offset.y)
  [1.0, x, y, x * y, x * x, y * y]
}
