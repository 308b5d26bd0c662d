// Finds the pupil's outline, by casting rays from a point inside it until the difference falls.
// That reads a few hundred of a window's samples, and not all of them.

import sorted
import ./ellipse { Ellipse }
import ./frames { Pair }
import ./point { Point, origin, unit_circle }
import ./shine { mended_difference }
import ./windows

// Sizes are in the sensor's pixels.
pub const min_radius = 6.0
const max_radius = 24

// From a pupil's center, this far reaches the iris.
pub const iris_reach = max_radius + 4

// A pupil looks this round when it's turned 45 degrees from the camera.
const min_roundness = 0.7

// The least fall in the difference that's an edge, and not noise.
pub const min_contrast = 20

const ray_count = 32
const min_edges = 16

// From a pupil's center, reflections leave fewer edges than this only if the eye faces the lamps,
// so it has to be rounder. Otherwise a halo of glare could stretch it toward the hidden side.
const ample_edges = 24
const min_facing_roundness = 0.9

// An eyelash or noise may put a few edges further than this from the outline. A lid puts more.
const edge_tolerance = 0.5
const max_strays = 2

// Rays are cast again unless they started this close to the center that they found.
const max_seed_miss = 0.25

// How far a reflection's blur reaches past the samples that shine.
const shine_margin = 2

const directions = unit_circle(ray_count)

// Returns the center of the pupil around `seed`, or none unless there's a whole one. Both are in
// the sensor's pixels, while the functions below work in the window's.
pub fn locate(pair: Pair, seed: Point) -> Point? {
  start = windows.in_window(pair.window, seed)
  var outline = try outline_from(pair, start)

  // Where rays start decides which of them a reflection hides, and that shifts the outline. Those
  // from one side of the pupil are also too sparse on the other to notice a lid there.
  if outline.ellipse.center.length() > max_seed_miss {
    outline = try outline_from(pair, outline.center())
  }

  if outline.edge_count < ample_edges and outline.ellipse.roundness() < min_facing_roundness {
    return none
  }

  center = outline.center()
  if is_evenly_lit(pair, center) { windows.on_sensor(pair.window, center) } else { none }
}

// An ellipse that's measured from `seed`, and how many edges lie on it.
data Outline { seed: Point, ellipse: Ellipse, edge_count: Int }

fn Outline.center(self) -> Point { @seed.plus(@ellipse.center) }

fn outline_from(pair: Pair, seed: Point) -> Outline? {
  level = try level_around(pair, seed)
  threshold = F64(level - max(level / 4, min_contrast))

  var edges = [origin; ray_count], count = 0, escaped = 0
  for direction in directions {
    match cast_ray(pair, seed, direction, threshold) {
      :edge(distance) => {
        edges[count] = direction.times(distance)
        count += 1
      }
      :hidden_by_reflection => {}
      :escaped => escaped += 1
    }
  }

  (ellipse, edge_count) = try ellipse_through(edit edges[..count], max_strays - escaped)
  is_pupil =
    min_radius <= ellipse.radius <= F64(max_radius) and ellipse.roundness() >= min_roundness
  if is_pupil { Outline { seed, ellipse, edge_count } } else { none }
}

// The median difference near a point. Neither a reflection nor a hot pixel can sway a median, so
// the samples needn't be mended.
fn level_around(pair: Pair, place: Point) -> Int? {
  var levels = try levels_near(pair, place, (x, y) => pair.raw_difference(x, y))
  sorted.sort_unstable(edit levels, (a, b) => a < b)
  levels[12]
}

// The halos of two small spots of glare, one from each lamp, can differ by a disc that's as flat
// and round as a pupil. But in its own frame, a halo fades toward its rim.
fn is_evenly_lit(pair: Pair, center: Point) -> Bool {
  levels =
    levels_near(pair, center, (x, y) => pair.raw_brightness(:on_axis, x, y)) else return false

  // This compares the median with the fourth lowest, in less time than a sort would take.
  levels.any(low => {
    levels.count(level => level < low) <= 3
      and levels.count(level => level < low + min_contrast) > 12
  })
}

// The levels of 25 samples around a point.
fn levels_near(pair: Pair, place: Point, level_at: pure fn(Int, Int) -> Int) -> [Int; 25]? {
  (x, y) = try pair.nearest_sample(place)
  var levels = [0; 25]
  for i in 0..25 {
    (column, row) = (x + 2 * (i % 5 - 2), y + 2 * (i / 5 - 2))
    if not pair.has(column, row) { return none }
    levels[i] = level_at(column, row)
  }

  levels
}

// A ray escapes if it finds no edge at all, as across a lid that's as bright as the pupil.
type RayEnd = edge(F64) | hidden_by_reflection | escaped

// Follows a ray until it leaves the pupil, through any reflection that's inside it.
fn cast_ray(pair: Pair, seed: Point, direction: Point, threshold: F64) -> RayEnd {
  var previous = difference_at(pair, seed) else return :escaped
  for distance in 1..=2 * max_radius {
    place = seed.plus(direction.times(F64(distance)))
    level = difference_at(pair, place) else break
    if level < threshold and not is_near_reflection(pair, place) {
      if previous < threshold { return :hidden_by_reflection }
      return :edge(F64(distance) - (threshold - level) / (previous - level))
    }

    previous = level
  }

  // At the sensor's edge, a ray that has left the pupil may end before it's clear of a reflection.
  if previous < threshold { :hidden_by_reflection } else { :escaped }
}

// Interpolates between the four samples around a place, or gives none outside the window.
fn difference_at(pair: Pair, place: Point) -> F64? {
  x = try place.x.floor().to_int(0, pair.window.columns - 1)
  y = try place.y.floor().to_int(0, pair.window.rows - 1)
  if not pair.has(x + 1, y + 1) { return none }

  across = place.x - F64(x)
  upper = mix(F64(mended_difference(pair, x, y)), F64(mended_difference(pair, x + 1, y)), across)
  lower =
    mix(F64(mended_difference(pair, x, y + 1)), F64(mended_difference(pair, x + 1, y + 1)), across)
  mix(upper, lower, place.y - F64(y))
}

fn mix(start: F64, end: F64, share: F64) -> F64 { start + (end - start) * share }

fn is_near_reflection(pair: Pair, place: Point) -> Bool {
  (x, y) = pair.nearest_sample(place) else return false
  shine.is_near_reflection(pair, x, y, shine_margin)
}

// Fits an ellipse to the edges, leaving out up to `strays` of them so that the rest agree with it.
// Returns it with the number of the rest.
fn ellipse_through(edit edges: [Point], strays: Int) -> (Ellipse, Int)? {
  for count in reverse max(edges.size - strays, min_edges)..edges.size + 1 {
    ellipse = try Ellipse.fit(edges[..count])
    worst = try edges[..count].find_max_by(edge => ellipse.distance_to(edge))
    if ellipse.distance_to(edges[worst]) <= edge_tolerance { return (ellipse, count) }
    edges.swap(worst, count - 1)
  }

  none
}
