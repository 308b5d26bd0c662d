// Chooses the lamps. One that glares is rested, and tried again now and then.

import ./frames { Lighting }

const rest_time = 250ms

// A lighting is trusted once it has shown the pupil for this long without a break.
const steady_time = 1s

// A lid that only droops may hide the pupil once or twice, but more often than that it's glare.
const max_dropouts = 2

pub type Lamps {
  pub readonly lighting: Lighting = :alternating,
  retry_at: Duration? = none,
  trial: Trial? = none,
  dropouts: Dropouts = Dropouts {},
}

// If the pupil is missed before the trial ends, `fallback` is the lighting to use instead.
data Trial { fallback: Lighting, ends_at: Duration }

pub fn Lamps.new() -> Lamps { Lamps {} }

// If the lighting leaves a lamp out, that lamp is tried after the next pair.
pub fn Lamps.restart(edit self, lighting: Lighting) {
  self = Lamps { lighting, dropouts: @dropouts }
}

// How a pair of frames turned out.
pub data Outcome {
  on_axis_glared: Bool,
  off_axis_glared: Bool,
  saw_pupil: Bool,
  saw_reflection: Bool,
  time: Duration,
}

// Chooses the next pair's lighting. Returns whether a lamp spoiled the last pair, and is now
// rested.
pub fn Lamps.update(edit self, outcome: Outcome) -> Bool {
  claim if outcome.on_axis_glared != outcome.off_axis_glared {
    @lighting.lights(:on_axis) != outcome.on_axis_glared
      and @lighting.lights(:off_axis) != outcome.off_axis_glared
  }

  if outcome.on_axis_glared != outcome.off_axis_glared {
    @switch_to(if outcome.on_axis_glared { :off_axis_only } else { :on_axis_only }, outcome.time)
    return true
  }

  // Glare that's too faint to saturate shows only by hiding the pupil.
  if not outcome.saw_pupil and @trial is some(trial) and outcome.time <= trial.ends_at {
    @switch_to(trial.fallback, outcome.time)
    return true
  }

  // There's no telling which lamp makes the pupil come and go, so each is tried alone.
  if @dropouts.add(outcome) {
    lone = other_lone_lamp(@lighting)
    @switch_to(lone, outcome.time)
    @trial = Trial { fallback: other_lone_lamp(lone), ends_at: outcome.time + steady_time }
    return true
  }

  if @lighting is not :alternating and outcome.time >= (@retry_at else outcome.time) {
    @trial = Trial { fallback: @lighting, ends_at: outcome.time + steady_time }
    @lighting = :alternating
  }

  false
}

fn Lamps.switch_to(edit self, lighting: Lighting, now: Duration) {
  @lighting = lighting
  @retry_at = now + rest_time
  @trial = none
}

fn other_lone_lamp(lighting: Lighting) -> Lighting {
  if lighting is :on_axis_only { :off_axis_only } else { :on_axis_only }
}

// Counts the times that an open eye's pupil has vanished, since it was last seen steadily.
type Dropouts { count: Size = 0, seen_since: Duration? = none }

// Returns whether there are now too many, and if so starts over.
fn Dropouts.add(edit self, outcome: Outcome) -> Bool {
  if outcome.saw_pupil {
    since = @seen_since else outcome.time
    @seen_since = since
    if outcome.time - since >= steady_time { @count = 0 }
    return false
  }

  if @seen_since.take() is not none { @count += 1 }

  // A blink hides the reflections too, and is no lamp's fault.
  if not outcome.saw_reflection { @count = 0 }

  are_too_many = @count > max_dropouts
  if are_too_many { @count = 0 }
  are_too_many
}
