// Maps an eye's offsets to places on the screen, by a quadratic that's fitted to nine dots.

import ./least_squares { LeastSquares, weighted_sum }
import ./point { Point }

pub const dot_count = 9

// The screen runs from (0, 0) to (1, 1). The dots start in the middle, and go clockwise around it.
pub const dots: [Point; dot_count] = [
  Point(0.5, 0.5),
  Point(0.1, 0.1),
  Point(0.5, 0.1),
  Point(0.9, 0.1),
  Point(0.9, 0.5),
  Point(0.9, 0.9),
  Point(0.5, 0.9),
  Point(0.1, 0.9),
  Point(0.1, 0.5),
]

// If the fit misses a dot by this share of the screen, the eye wasn't on them all.
const max_miss = 0.02

// The pupil moves on a sphere, so equal steps across the screen give smaller and smaller offsets. A
// quadratic can't follow that, so the fit tries undoing spheres of each radius, in the sensor's
// pixels.
const sphere_radii = [F64.infinity(), 90.0, 64.0, 52.0, 45.0, 40.0, 37.0, 34.0, 32.0, 30.0, 28.0]

pub type Calibration { sphere_radius: F64, across: [F64; 6], down: [F64; 6] }

// Takes the eye's offset at each dot. Returns none if no smooth map leads from them to the dots.
pub fn Calibration.fit(offsets: [Point; dot_count]) -> Calibration? {
  claim if result is some(fitted) { fitted.hits_within(offsets, 0.02) }
  claim never allocates

  var best: Calibration? = none, least_miss = F64.infinity()
  for radius in sphere_radii {
    invariant if best is some(fitted) { fitted.hits_within(offsets, least_miss) }

    fit = fit_on_sphere(offsets, radius) else continue
    miss = fit.worst_miss(offsets)
    if miss < least_miss { (best, least_miss) = (fit, miss) }
  }

  if least_miss <= max_miss { best } else { none }
}

pub fn Calibration.place_for(self, offset: Point) -> Point {
  terms = terms_of(offset, @sphere_radius)
  Point(weighted_sum(@across, terms), weighted_sum(@down, terms))
}

fn fit_on_sphere(offsets: [Point; dot_count], sphere_radius: F64) -> Calibration? {
  var across = LeastSquares<6>(), down = LeastSquares<6>()
  for i, offset in offsets {
    terms = terms_of(offset, sphere_radius)
    across.observe(terms, dots[i].x)
    down.observe(terms, dots[i].y)
  }

  Calibration { sphere_radius, across: try across.solve(), down: try down.solve() }
}

fn Calibration.worst_miss(self, offsets: [Point; dot_count]) -> F64 {
  claim result.is_nan() or @hits_within(offsets, result)

  var worst = 0.0
  for i, offset in offsets {
    invariant worst.is_nan()
      or every k in 0..i { @place_for(offsets[k]).distance_to(dots[k]) <= worst }

    worst = max(worst, @place_for(offset).distance_to(dots[i]))
  }

  worst
}

// Whether each offset leads to within a share of the screen from its dot.
spec fn Calibration.hits_within(self, offsets: [Point; dot_count], share: F64) -> Bool {
  every i in 0..9 { @place_for(offsets[i]).distance_to(dots[i]) <= share }
}

fn terms_of(offset: Point, sphere_radius: F64) -> [F64; 6] {
  // This turns the sine of the eye's angle into its tangent, by a series that never divides by 0.
  sine_squared = (offset.length() / sphere_radius).powi(2)
  Point { x, y } = offset.times(1.0 + sine_squared / 2.0 + 3.0 / 8.0 * sine_squared.powi(2))
  [1.0, x, y, x * y, x * x, y * y]
}
