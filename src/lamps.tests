fn clear_at(time: Duration) -> Outcome {
  Outcome {
    on_axis_glared: false,
    off_axis_glared: false,
    saw_pupil: true,
    saw_reflection: true,
    time,
  }
}

fn no_pupil_at(time: Duration) -> Outcome { Outcome { ..clear_at(time), saw_pupil: false } }

// Lamps of which the on-axis one glared at time 0.
fn after_glare() -> Lamps {
  var lamps = Lamps()
  expect lamps.update(Outcome { ..clear_at(0s), on_axis_glared: true })
  lamps
}

test "a lamp rests for 250 ms" {
  var lamps = after_glare()
  expect not lamps.update(clear_at(249ms)) and lamps.lighting is :off_axis_only
  expect not lamps.update(clear_at(250ms)) and lamps.lighting is :alternating
}

test "a lamp that hides the pupil on its trial rests for another 250 ms" {
  var lamps = after_glare()
  _ = lamps.update(clear_at(250ms))
  expect lamps.update(no_pupil_at(254ms))
  expect not lamps.update(clear_at(503ms)) and lamps.lighting is :off_axis_only
  expect not lamps.update(clear_at(504ms)) and lamps.lighting is :alternating
}

test "a lamp that has passed its trial isn't blamed for a blink" {
  var lamps = after_glare()
  _ = lamps.update(clear_at(250ms))
  _ = lamps.update(clear_at(1250ms))
  expect not lamps.update(no_pupil_at(1254ms)) and lamps.lighting is :alternating
}

test "a trial lasts for a second" {
  var lamps = after_glare()
  _ = lamps.update(clear_at(250ms))
  _ = lamps.update(clear_at(1246ms))
  expect lamps.update(no_pupil_at(1250ms)) and lamps.lighting is :off_axis_only
}

// Shows the pupil from one time until just before another. Returns whether its loss rests a lamp.
fn Lamps.drop_out(edit self, from: Duration, at: Duration) -> Bool {
  _ = @update(clear_at(from))
  _ = @update(clear_at(at - 4ms))
  @update(no_pupil_at(at))
}

test "the third time that the pupil vanishes, each lamp is tried alone" {
  var lamps = Lamps()
  expect not lamps.drop_out(0s, 100ms) and not lamps.drop_out(104ms, 200ms)
  expect lamps.drop_out(204ms, 300ms) and lamps.lighting is :on_axis_only
  expect lamps.update(no_pupil_at(304ms)) and lamps.lighting is :off_axis_only
}

test "a steady second forgives the dropouts before it" {
  var lamps = Lamps()
  for i in 0..5 { expect not lamps.drop_out(1008ms * i, 1008ms * i + 1004ms) }
}

test "no lamp is blamed for quick blinks" {
  var lamps = Lamps()
  for i in 0..5 {
    expect not lamps.drop_out(200ms * i, 200ms * i + 100ms)
    expect not lamps.update(Outcome { ..no_pupil_at(200ms * i + 104ms), saw_reflection: false })
  }
}
