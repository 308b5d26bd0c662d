// Gives one steady point on the cornea, from whichever lamp's reflection can be seen, so that a
// calibration outlasts a switch of lamps.

import ../camera { Lamp }
import ./frames { FrameTimes }
import ./point { Point }
import ./spacing { Sighting, Spacing }

// The point is the reflection of `anchor`.
pub type Cornea {
  pub readonly anchor: Lamp? = none,
  spacing: Spacing = Spacing(),
  is_pinned: Bool = false,
}

pub fn Cornea.new() -> Cornea { Cornea {} }

// Keeps the next point that's located from changing, because a new calibration will depend on it.
// Until then, any lamp that's seen alone may take over as the anchor.
pub fn Cornea.pin(edit self) {
  // Whatever has gone before, a calibration can begin under either lamp.
  claim @takes_either_lamp()

  // A calibration that went by a rough spacing would shift as that got better.
  if not @spacing.is_settled() { @anchor = none }
  @is_pinned = true
}

spec fn Cornea.takes_either_lamp(self) -> Bool {
  @anchor is none or @spacing.mean is not none or not @is_pinned
}

// Takes one pair's reflections, and gives the point as it was when the pupil was seen. That's
// `second_frame_share` of the way from the first frame to the second.
pub fn Cornea.locate(
  edit self,
  on_axis: Point?,
  off_axis: Point?,
  times: FrameTimes,
  second_frame_share: F64,
) -> Point? {
  claim if (old self).takes_either_lamp() {
    (result is none) == (on_axis is none and off_axis is none)
  }

  if on_axis is none and off_axis is none { return none }
  if @anchor is none or (@spacing.mean is none and not @is_pinned) {
    @anchor = if on_axis is none { :off_axis } else { :on_axis }
  }

  if on_axis is some(first) and off_axis is some(second) {
    @spacing.learn(Sighting { on_axis: first, off_axis: second, times })
  }

  by_on_axis = @anchor_from(:on_axis, on_axis)
  by_off_axis = @anchor_from(:off_axis, off_axis)
  earlier = by_on_axis else return by_off_axis
  later = by_off_axis else return earlier
  earlier.toward(later, second_frame_share)
}

// Where the anchor's reflection was during one lamp's frame.
fn Cornea.anchor_from(self, lamp: Lamp, reflection: Point?) -> Point? {
  if lamp == @anchor { return reflection }

  place = try reflection
  spacing = try @spacing.mean
  if lamp is :on_axis { place.plus(spacing) } else { place.minus(spacing) }
}
