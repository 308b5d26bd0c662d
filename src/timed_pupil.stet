// Works out when a pupil was where it was located. A pair's frames are read one after the other, so
// a moving pupil is in a different place in each, and its outline in their difference is between
// the two. cornea.stet then places the reflection at that same moment.

import sorted
import ../camera { Lamp }
import ./frames { Pair }
import ./point { Point, unit_circle }
import ./pupil { iris_reach, min_radius }
import ./windows

const ring_size = 8
const ring = unit_circle(ring_size)

// `center` is in the sensor's pixels. It's `second_frame_share` of the way from the pupil's place
// in the first frame to its place in the second.
pub data TimedPupil { center: Point, second_frame_share: F64 }

// Each frame's share goes by how much the pupil stands out from the iris in it.
pub fn TimedPupil.new(pair: Pair, center: Point) -> TimedPupil {
  place = windows.in_window(pair.window, center)
  bright = max(contrast_under(pair, :on_axis, place), 1)
  dark = max(-contrast_under(pair, :off_axis, place), 1)
  TimedPupil { center, second_frame_share: F64(dark) / F64(bright + dark) }
}

// How much brighter than the iris the pupil is, in one lamp's frame. `place` is in the window.
fn contrast_under(pair: Pair, lamp: Lamp, place: Point) -> Int {
  inside = median_on_ring(pair, lamp, place, min_radius) else return 0
  outside = median_on_ring(pair, lamp, place, F64(iris_reach)) else return 0
  inside - outside
}

// The median brightness of a ring around a place, leaving out any of it that's outside the window.
fn median_on_ring(pair: Pair, lamp: Lamp, place: Point, radius: F64) -> Int? {
  var levels = [0; ring_size], count = 0
  for direction in ring {
    (x, y) = pair.nearest_sample(place.plus(direction.times(radius))) else continue
    levels[count] = pair.raw_brightness(lamp, x, y)
    count += 1
  }

  sorted.sort_unstable(edit levels[..count], (a, b) => a < b)
  levels[..count].get(count / 2)
}
