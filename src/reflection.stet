// Finds a lamp's reflection in the cornea, and tells it from glare.

import ../camera { Lamp, window_side }
import ./frames { Pair }
import ./point { Point, origin }
import ./shine
import ./windows

// The cornea is so curved that a lamp's image in it is at most a disc of this radius, in pixels. A
// wider spot has glare mixed into it, which would drag its center.
const max_radius = 2.65

// Shining samples that span more than this are glare, without a closer look.
const max_span = 8

// Anything but one small spot is glare. That includes a second spot, since taking the wrong one for
// the cornea's would throw the pointer across the screen.
pub type Reflection = spot(Point) | glare | absent

pub fn Reflection.place(self) -> Point? {
  if self is :spot(place) { place } else { none }
}

// A spot's place is in the sensor's pixels.
pub fn locate(pair: Pair, lamp: Lamp) -> Reflection {
  if not pair.lighting.lights(lamp) { return :absent }

  var bounds = Bounds {}
  for y in 0..pair.window.rows {
    // Few rows shine, and testing a whole row is much faster than the loop below.
    if not shine.row_shines(pair, lamp, y) { continue }
    for x in 0..pair.window.columns {
      if shine.mirrors_lamp(pair, lamp, x, y) { bounds.include(x, y) }
    }

    if bounds.span() > max_span { return :glare }
  }

  if bounds.span() <= 0 { return :absent }

  // The middle of a spot that the window cuts short isn't where the reflection is.
  if not pair.has(bounds.left - 1, bounds.top - 1)
      or not pair.has(bounds.right + 1, bounds.bottom + 1) {
    return :absent
  }

  spot = measure(pair, lamp, bounds)
  if spot.radius > max_radius { :glare } else { :spot(windows.on_sensor(pair.window, spot.center)) }
}

// `radius` is that of an even disc whose light is as widely spread.
data Spot { center: Point, radius: F64 }

// A spot's middle is saturated, so it's the dimmer samples of its rim that place it within a pixel.
fn measure(pair: Pair, lamp: Lamp, bounds: Bounds) -> Spot {
  var background = 0
  bounds.visit(pair, margin: 2, (x, y) => {
    if bounds.distance_to(x, y) == 2 and not shine.shines(pair, lamp, x, y) {
      background = max(background, pair.raw_brightness(lamp, x, y))
    }
  })

  var sum = origin, squares = 0.0, total = 0.0
  bounds.visit(pair, margin: 1, (x, y) => {
    weight = F64(max(shine.mended_brightness(pair, lamp, x, y) - background, 0))
    sum = sum.plus(Point.of_pixel(x, y).times(weight))
    squares += F64(x * x + y * y) * weight
    total += weight
  })

  center = sum.times(1.0 / total)
  variance = squares / total - center.length().powi(2)
  Spot { center, radius: (2.0 * variance).sqrt() }
}

// The smallest rectangle around some samples. It includes its edges, and starts out empty.
type Bounds { left: Int = window_side, right: Int = 0, top: Int = window_side, bottom: Int = 0 }

fn Bounds.include(edit self, x: Int, y: Int) {
  (@left, @right) = (min(@left, x), max(@right, x))
  (@top, @bottom) = (min(@top, y), max(@bottom, y))
}

fn Bounds.span(self) -> Int { max(@right - @left, @bottom - @top) + 1 }

fn Bounds.distance_to(self, x: Int, y: Int) -> Int {
  max(max(@left - x, x - @right), max(@top - y, y - @bottom))
}

// Visits each of the pair's samples that's inside the rectangle, or within a margin of it.
fn Bounds.visit(self, pair: Pair, margin: Int, on_sample: fn(Int, Int)) {
  for y in @top - margin..=@bottom + margin {
    for x in @left - margin..=@right + margin {
      if pair.has(x, y) { on_sample(x, y) }
    }
  }
}
