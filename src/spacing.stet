// Learns the step from the on-axis lamp's reflection to the off-axis one's. They're seen in
// different frames, so a single pair can't tell that step from a movement of the head.

import ./frames { FrameTimes }
import ./point { Point }

// The mean is of about this many measures of a still head, to average out noise.
const memory = 20.0

// A measure counts for half if the head moved this many of the sensor's pixels between its two
// sightings, and for far less beyond that, since only a steady movement can be allowed for.
const half_weight_travel = 0.1

// Both reflections in one pair. The on-axis one is in its first frame.
pub data Sighting { on_axis: Point, off_axis: Point, times: FrameTimes }

// `mean` is unknown until the second sighting. It's then rough until it has settled, and never
// becomes rough again. `weight` is that of the measures in it.
pub type Spacing { pub readonly mean: Point? = none, weight: F64 = 0.0, latest: Sighting? = none }

pub fn Spacing.new() -> Spacing { Spacing {} }

// Whether the mean is worth as much as one measure of a still head.
pub fn Spacing.is_settled(self) -> Bool { @mean is not none and @weight >= 1.0 }

pub fn Spacing.learn(edit self, later: Sighting) {
  earlier = replace(edit @latest, later) else return

  // This is where the on-axis reflection would have been in the earlier off-axis frame.
  unseen = earlier.on_axis.toward(later.on_axis, share_between(earlier.times, later.times))
  measured = earlier.off_axis.minus(unseen)

  travel =
    max(earlier.on_axis.distance_to(later.on_axis), earlier.off_axis.distance_to(later.off_axis))
  weight = 1.0 / (1.0 + (travel / half_weight_travel).powi(2))
  @weight = min(@weight + weight, memory)
  @mean = (@mean else measured).toward(measured, weight / @weight)
}

// How much of the time between two on-axis frames had passed at the earlier off-axis one.
fn share_between(earlier: FrameTimes, later: FrameTimes) -> F64 {
  part = earlier.second - earlier.first
  whole = later.first - earlier.first

  // A coarse clock may not have ticked, and then the frames came one after another.
  if whole <= 0s { 0.5 } else { part.float_seconds() / whole.float_seconds() }
}
