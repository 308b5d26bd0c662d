// Gives one steady point on the cornea, from whichever lamp's reflection can be seen, so that a
// calibration outlasts a switch of lamps.

import ../camera { Lamp }
import ./frames { FrameTimes }
import ./point { Point }
import ./spacing { Sighting, Spacing }

// Which lamp's reflection is the point. The other lamp's leads to it only by the spacing, which is
// known once both have been seen together twice.
type Reference =
  // No reflection has been seen, and no calibration has begun.
  | unseen

  // The spacing isn't known, and no calibration depends on the point, so each pair picks its own
  // lamp. This is the latest pair's.
  | provisional(Lamp)

  // A calibration has begun, and the next lamp that's seen will be kept.
  | awaited

  // The spacing is known, or a calibration depends on the point. Only a new one can change it.
  | kept(Lamp)

pub type Cornea { reference: Reference = :unseen, spacing: Spacing = Spacing() }

pub fn Cornea.new() -> Cornea { Cornea {} }

// The lamp whose reflection is the point, if there is one yet.
pub fn Cornea.reference_lamp(self) -> Lamp? {
  match @reference {
    :provisional(lamp) | :kept(lamp) => lamp
    :unseen | :awaited => none
  }
}

// Keeps the next point that's located from changing, because a new calibration will depend on it.
pub fn Cornea.pin(edit self) {
  // Whatever has gone before, a calibration can begin under either lamp.
  claim @takes_either_lamp()

  // A calibration that went by a rough spacing would shift as that got better, so it goes by a lamp
  // that it can see. With a settled spacing, a lamp is kept already, and either leads to it.
  if not @spacing.is_settled() { @reference = :awaited }
}

spec fn Cornea.takes_either_lamp(self) -> Bool {
  @reference is not :kept(_) or @spacing.mean is not none
}

// Takes one pair's reflections, and gives the point as it was when the pupil was seen. That's
// `second_frame_share` of the way from the first frame to the second.
pub fn Cornea.locate(
  edit self,
  on_axis: Point?,
  off_axis: Point?,
  times: FrameTimes,
  second_frame_share: F64,
) -> Point? {
  claim if (old self).takes_either_lamp() {
    (result is none) == (on_axis is none and off_axis is none)
  }

  if on_axis is none and off_axis is none { return none }
  if on_axis is some(first) and off_axis is some(second) {
    @spacing.learn(Sighting { on_axis: first, off_axis: second, times })
  }

  @reference = @reference_after(seen: if on_axis is none { :off_axis } else { :on_axis })

  by_on_axis = @point_from(:on_axis, on_axis)
  by_off_axis = @point_from(:off_axis, off_axis)
  earlier = by_on_axis else return by_off_axis
  later = by_off_axis else return earlier
  earlier.toward(later, second_frame_share)
}

fn Cornea.reference_after(self, seen: Lamp) -> Reference {
  match @reference {
    :unseen | :provisional(_) => if @spacing.mean is none {
      :provisional(seen)
    } else {
      :kept(seen)
    }
    :awaited => :kept(seen)
    :kept(lamp) => :kept(lamp)
  }
}

// Where the point was during one lamp's frame.
fn Cornea.point_from(self, lamp: Lamp, reflection: Point?) -> Point? {
  if lamp == @reference_lamp() { return reflection }

  place = try reflection
  spacing = try @spacing.mean
  if lamp is :on_axis { place.plus(spacing) } else { place.minus(spacing) }
}
