// Waits for the eye to come to rest on a calibration dot.

import ./point { Point, origin }

// At 250 samples a second, this is 400 ms.
const samples_needed = 100

// These are in the sensor's pixels, each of which is about a degree and a half of the eye's turn.
const max_wander = 1.0
const min_travel = 2.0

// `previous` is the offset at the dot before, if there was one.
pub type Fixation { previous: Point?, mean: Point = origin, count: Size = 0 }

pub fn Fixation.new(previous: Point?) -> Fixation { Fixation { previous } }

// Takes the next offset, and returns their mean once the eye has rested for long enough.
pub fn Fixation.add(edit self, offset: Point) -> Point? {
  // Someone who's slow to react is still looking at the dot before.
  if @previous is some(previous) and offset.distance_to(previous) < min_travel {
    @count = 0
    return none
  }

  @count = if offset.distance_to(@mean) > max_wander { 1 } else { @count + 1 }
  @mean = @mean.toward(offset, 1.0 / F64(@count))
  if @count >= samples_needed { @mean } else { none }
}
