// Gives one steady point on the cornea, from whichever lamp's reflection can be seen, so that a
// calibration outlasts a switch of lamps.

import ../camera { Lamp }
import ./point { Point }

// How far each new measurement moves the remembered spacing. It's small, to average out noise.
const learning_rate = 0.05

// The point is the reflection of `anchor`. `spacing` leads from there to the other lamp's, and is
// known once both have been seen together.
pub type Cornea {
  pub readonly anchor: Lamp? = none,
  spacing: Point? = none,
  is_pinned: Bool = false,
}

pub fn Cornea.new() -> Cornea { Cornea {} }

// Keeps the next point that's located from changing, because a new calibration will depend on it.
// Until then, any lamp that's seen alone may take over as the anchor.
pub fn Cornea.pin(edit self) {
  // Whatever has gone before, a calibration can begin under either lamp.
  claim @takes_either_lamp()

  if @spacing is none { @anchor = none }
  @is_pinned = true
}

spec fn Cornea.takes_either_lamp(self) -> Bool {
  @anchor is none or @spacing is not none or not @is_pinned
}

pub fn Cornea.locate(edit self, on_axis: Point?, off_axis: Point?) -> Point? {
  claim if (old self).takes_either_lamp() {
    (result is none) == (on_axis is none and off_axis is none)
  }

  if on_axis is none and off_axis is none { return none }
  if @anchor is none or (@spacing is none and not @is_pinned) {
    @anchor = if on_axis is none { :off_axis } else { :on_axis }
  }

  (direct, other) = if @anchor == :on_axis { (on_axis, off_axis) } else { (off_axis, on_axis) }
  other_place = other else return direct
  place = direct else return other_place.minus(try @spacing)

  measured = other_place.minus(place)
  spacing = (@spacing else measured).toward(measured, learning_rate)
  @spacing = spacing
  place.toward(other_place.minus(spacing), 0.5)
}
