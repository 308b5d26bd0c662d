// Chooses the lamps. One that glares is rested, and tried again now and then.

import ./frames { Lighting }

const rest_time = 250ms

// While a rested lamp is on trial, `fallback` is the lighting to go back to.
pub type Lamps {
  pub readonly lighting: Lighting,
  retry_at: Duration? = none,
  fallback: Lighting? = none,
}

// If the lighting leaves a lamp out, that lamp is tried after the first pair.
pub fn Lamps.new(lighting: Lighting = :alternating) -> Lamps { Lamps { lighting } }

// How a pair of frames turned out.
pub data Outcome { on_axis_glared: Bool, off_axis_glared: Bool, saw_pupil: Bool, time: Duration }

// Chooses the next pair's lighting. Returns whether a lamp spoiled the last pair, and is now
// rested.
pub fn Lamps.update(edit self, outcome: Outcome) -> Bool {
  claim if outcome.on_axis_glared != outcome.off_axis_glared {
    @lighting.lights(:on_axis) != outcome.on_axis_glared
      and @lighting.lights(:off_axis) != outcome.off_axis_glared
  }

  fallback = @fallback.take()
  if outcome.on_axis_glared != outcome.off_axis_glared {
    @switch_to(if outcome.on_axis_glared { :off_axis_only } else { :on_axis_only }, outcome.time)
    return true
  }

  // Glare that's too faint to saturate shows only by hiding the pupil.
  if fallback is some(lighting) and not outcome.saw_pupil {
    @switch_to(lighting, outcome.time)
    return true
  }

  if @lighting is not :alternating and outcome.time >= (@retry_at else outcome.time) {
    @fallback = @lighting
    @lighting = :alternating
  }

  false
}

fn Lamps.switch_to(edit self, lighting: Lighting, now: Duration) {
  @lighting = lighting
  @retry_at = now + rest_time
}
