// Finds a lamp's reflection in the cornea, and tells it from glare.

import ../camera { Lamp, window_side }
import ./frames { Pair }
import ./point { Point }
import ./windows

// The cornea is so curved that a lamp's image in it is at most this many pixels across.
const max_span = 8

// Anything but one small spot is glare. That includes a second spot, since taking the wrong one for
// the cornea's would throw the pointer across the screen.
pub type Reflection = spot(Point) | glare | absent

pub fn Reflection.place(self) -> Point? {
  if self is :spot(place) { place } else { none }
}

// A spot's place is in the sensor's pixels.
pub fn locate(pair: Pair, lamp: Lamp) -> Reflection {
  if not pair.lighting.lights(lamp) { return :absent }

  var blob = Blob {}
  for y in 0..pair.window.rows {
    // Nearly every row has none, and counting is much faster than the loop below.
    if pair.shiny_count(lamp, y) == 0 { continue }
    for x in 0..pair.window.columns {
      shine = pair.shine(lamp, x, y)
      if shine > 0 and not is_hot_pixel(pair, lamp, x, y) { blob.add(x, y, shine) }
    }

    if blob.span() > max_span { return :glare }
  }

  if blob.weight == 0 { :absent } else { :spot(windows.on_sensor(pair.window, blob.center())) }
}

// A faulty pixel shines alone, while the lens spreads any real light over several.
fn is_hot_pixel(pair: Pair, lamp: Lamp, x: Int, y: Int) -> Bool {
  neighbors = [(x - 1, y), (x + 1, y), (x, y - 1), (x, y + 1)]
  not neighbors.any(((column, row)) => pair.has(column, row) and pair.shine(lamp, column, row) > 0)
}

// The weighted sums and the bounds of the samples so far.
type Blob {
  weight: Int = 0,
  weighted_x: Int = 0,
  weighted_y: Int = 0,
  left: Int = window_side,
  right: Int = 0,
  top: Int = window_side,
  bottom: Int = 0,
}

fn Blob.add(edit self, x: Int, y: Int, weight: Int) {
  @weight += weight
  @weighted_x += weight * x
  @weighted_y += weight * y
  (@left, @right) = (min(@left, x), max(@right, x))
  (@top, @bottom) = (min(@top, y), max(@bottom, y))
}

fn Blob.span(self) -> Int { max(@right - @left, @bottom - @top) + 1 }

fn Blob.center(self) -> Point {
  Point.of_pixel(@weighted_x, @weighted_y).times(1.0 / F64(@weight))
}
