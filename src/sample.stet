import ./point { Point }

// Why there's no position.
pub type Gap = blink | lost | glare

// An eye's offset is from its reflection to its pupil, in the sensor's pixels. It changes as the
// eye turns, but hardly as the head shifts.
pub type Sight = offset(Point) | gap(Gap)

pub data Sample { time: Duration, sight: Sight }
