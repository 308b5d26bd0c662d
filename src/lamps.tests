fn clear_at(time: Duration) -> Outcome {
  Outcome { on_axis_glared: false, off_axis_glared: false, saw_pupil: true, time }
}

fn no_pupil_at(time: Duration) -> Outcome { Outcome { ..clear_at(time), saw_pupil: false } }

// Lamps of which the on-axis one glared at time 0.
fn after_glare() -> Lamps {
  var lamps = Lamps()
  expect lamps.update(Outcome { ..clear_at(0s), on_axis_glared: true })
  lamps
}

test "a lamp rests for 250 ms" {
  var lamps = after_glare()
  expect not lamps.update(clear_at(249ms)) and lamps.lighting is :off_axis_only
  expect not lamps.update(clear_at(250ms)) and lamps.lighting is :alternating
}

test "a lamp that hides the pupil on its trial rests for another 250 ms" {
  var lamps = after_glare()
  _ = lamps.update(clear_at(250ms))
  expect lamps.update(no_pupil_at(254ms))
  expect not lamps.update(clear_at(503ms)) and lamps.lighting is :off_axis_only
  expect not lamps.update(clear_at(504ms)) and lamps.lighting is :alternating
}

test "a lamp that has passed its trial isn't blamed for a blink" {
  var lamps = after_glare()
  _ = lamps.update(clear_at(250ms))
  _ = lamps.update(clear_at(254ms))
  expect not lamps.update(no_pupil_at(258ms)) and lamps.lighting is :alternating
}
