// Chooses the lamps. One that glares is rested, and tried again now and then.

import ./frames { Lighting }

const rest_time = 250ms

pub type Lamps { pub readonly lighting: Lighting = :alternating, retry_at: Duration = 0s }

pub fn Lamps.new() -> Lamps { Lamps {} }

// Chooses the next pair's lighting, from which lamps glared in the last.
pub fn Lamps.update(edit self, on_axis_glared: Bool, off_axis_glared: Bool, now: Duration) {
  claim if on_axis_glared != off_axis_glared {
    @lighting.lights(:on_axis) != on_axis_glared and @lighting.lights(:off_axis) != off_axis_glared
  }

  if on_axis_glared != off_axis_glared {
    @lighting = if on_axis_glared { :off_axis_only } else { :on_axis_only }
    @retry_at = now + rest_time
  } else if now >= @retry_at {
    @lighting = :alternating
  }
}
