// Judges the samples that nearly saturate. Each is either a lamp's mirror image, or a hot pixel,
// which is a faulty one that can be mended from its neighbors.

import ../camera { Lamp }
import ./frames { Pair }

// Of all that's in view, only a lamp's mirror image, in the cornea or in eyeglasses, is brighter.
const shine_level = 225

// Whether a sample nearly saturates, for either reason. One outside the window doesn't.
pub fn shines(pair: Pair, lamp: Lamp, x: Int, y: Int) -> Bool {
  pair.has(x, y) and pair.raw_brightness(lamp, x, y) > shine_level
}

pub fn row_shines(pair: Pair, lamp: Lamp, y: Int) -> Bool {
  pair.count_above(lamp, y, shine_level) > 0
}

// Whether a sample shines with a lamp's real light.
pub fn mirrors_lamp(pair: Pair, lamp: Lamp, x: Int, y: Int) -> Bool {
  shines(pair, lamp, x, y) and not is_hot(pair, lamp, x, y)
}

// Whether either frame mirrors a lamp at a sample, or within a margin of it.
pub fn is_near_reflection(pair: Pair, x: Int, y: Int, margin: Int) -> Bool {
  for row in y - margin..=y + margin {
    for column in x - margin..=x + margin {
      if not pair.has(column, row) or is_dim(pair, column, row) { continue }
      if Lamp.all.any(lamp => mirrors_lamp(pair, lamp, column, row)) { return true }
    }
  }

  false
}

// A sample's brightness, or the mean of its neighbors' if it's hot.
pub fn mended_brightness(pair: Pair, lamp: Lamp, x: Int, y: Int) -> Int {
  if not is_hot(pair, lamp, x, y) { return pair.raw_brightness(lamp, x, y) }

  var sum = 0, count = 0
  for (column, row) in neighbors(x, y) {
    if not pair.has(column, row) { continue }
    sum += pair.raw_brightness(lamp, column, row)
    count += 1
  }

  sum / count
}

pub fn mended_difference(pair: Pair, x: Int, y: Int) -> Int {
  if is_dim(pair, x, y) { return pair.raw_difference(x, y) }
  mended_brightness(pair, :on_axis, x, y) - mended_brightness(pair, :off_axis, x, y)
}

// Whether a sample shines in neither frame, so that there's nothing to judge. Asking this first
// changes no answer. It's for speed, since nearly all of the samples that a poll reads are dim.
fn is_dim(pair: Pair, x: Int, y: Int) -> Bool {
  max(pair.raw_brightness(:on_axis, x, y), pair.raw_brightness(:off_axis, x, y)) <= shine_level
}

// Whether a sample shines because its pixel is faulty. It's then alone, while the lens spreads any
// real light over several, or it juts out from a reflection and shines in the other frame too. A
// survey skips a pixel's neighbors, so there's no telling there.
fn is_hot(pair: Pair, lamp: Lamp, x: Int, y: Int) -> Bool {
  if not shines(pair, lamp, x, y) or pair.window.step > 1 { return false }

  touching = neighbors(x, y).count(((column, row)) => shines(pair, lamp, column, row))
  touching == 0
    or (touching <= 2 and shines(pair, :on_axis, x, y) and shines(pair, :off_axis, x, y))
}

fn neighbors(x: Int, y: Int) -> [(Int, Int); 4] { [(x - 1, y), (x + 1, y), (x, y - 1), (x, y + 1)] }
