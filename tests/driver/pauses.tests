// A wait of over 100 ms between two calls' frames starts the count of twelve samples again.

import ../../camera { Camera }
import ../../gaze { CalibrationFailure, Driver, Gap, preset_driver }
import ../../simulator { Glare, Scene, Simulator, Sitter }
import ../helpers/display { DisplayClosed, lower_right, middle, screen, upper_left }
import ../helpers/drivers {
  distance, expect_gaps, expect_positions, preset_driver_looking_at, settle, tolerance,
}
import ../helpers/fixtures { PollCount }
import ../helpers/pacer { Pace, Pacer, frame_time }
import ../helpers/sitter { look_at, shut_lid }

with Camera, Sitter = Simulator()

test "a look from before a pause isn't reported after it" with Camera, Pace = Pacer() {
  var driver = preset_driver_looking_at(upper_left)
  Pace.wait(2s)
  look_at(lower_right)
  expect_gaps(edit driver, :lost, 11)
  expect distance(driver.poll(), lower_right) <= 20.0
}

test "exactly 100 ms between two polls' frames is no pause" with Camera, Pace = Pacer() {
  var driver = preset_driver_looking_at(middle)
  Pace.wait(100ms - frame_time)
  expect_positions(edit driver, 21)
}

test "anything over 100 ms between two polls' frames is a pause" with Camera, Pace = Pacer() {
  var driver = preset_driver_looking_at(middle)
  Pace.wait(each(100_001us, 101ms) - frame_time)
  expect_gaps(edit driver, :lost, 11)
  expect_positions(edit driver, 1)
}

test "short waits don't add up to a pause" with Camera, Pace = Pacer() {
  var driver = preset_driver_looking_at(middle)
  for _ in 0..60 {
    Pace.wait(50ms)
    expect_positions(edit driver, 1)
  }
}

test "a slow camera's frames don't add up to a pause" with Camera, Pace = Pacer() {
  var driver = preset_driver_looking_at(middle)
  Pace.slow_by(60ms - frame_time)
  expect_positions(edit driver, 60)
}

test "a second pause starts the count again" with Camera, Pace = Pacer() {
  var driver = preset_driver_looking_at(middle)
  Pace.wait(500ms)
  expect_gaps(edit driver, :lost, 6)
  Pace.wait(500ms)
  expect_gaps(edit driver, :lost, 11)
  expect_positions(edit driver, 1)
}

test "a shut eye or glare keeps its reason after a pause" with Camera, Pace = Pacer() {
  (scene, pause, reason) = each(
    (Scene { lid: 1.0 }, 150ms, Gap.blink),
    (Scene { lid: 1.0 }, 2s, Gap.lost),
    (Scene { on_axis_glare: Glare {}, off_axis_glare: Glare {} }, 2s, Gap.glare),
  )

  var driver = preset_driver_looking_at(middle)
  pointer = driver.pointer
  Pace.wait(pause)
  Sitter.set_scene(scene)
  expect driver.poll() == :gap(reason) and driver.pointer == pointer

  // Whatever hid the eye before a pause, it's `lost` if it's open after one.
  Pace.wait(150ms)
  Sitter.set_scene(Scene {})
  expect_gaps(edit driver, :lost, 11)
  expect_positions(edit driver, 1)
}

test "the driver notes a poll's time, and a pause that a blink hides" with Camera, Pace = Pacer() {
  var driver = preset_driver()
  shut_lid()
  for wait in [0ms, 150ms, 50ms] {
    Pace.wait(wait)
    expect driver.poll() == :gap(:blink) and driver.was_paused == (wait == 150ms)
    expect driver.time() == Pace.times().last()
  }
}

test "a pause is a gap before a calibration too, and right after one" with Camera, Pace = Pacer() {
  set_time_limit(120s)
  var driver = Driver(screen)
  expect settle(edit driver) is :uncalibrated
  Pace.wait(2s)
  expect_gaps(edit driver, :lost, 11)
  expect driver.poll() is :uncalibrated

  driver.calibrate(dot => {
    Pace.wait(2s)
    look_at(dot)
  })

  Pace.wait(2s)
  expect_gaps(edit driver, :lost, 11)
  expect driver.pointer is none
  expect_positions(edit driver, 1)
}

test "a calibration that gives up at once doesn't hide a pause" with Camera, Pace = Pacer() {
  look_at(upper_left)
  var driver = preset_driver()
  expect driver.calibrate(_ => {
    Pace.wait(2s)
    look_at(lower_right)
  }, patience: 0s) fails CalibrationFailure.no_steady_look(middle)

  // The calibration took two of the twelve samples.
  expect_gaps(edit driver, :lost, 9)
  expect distance(driver.poll(), lower_right) <= tolerance
}

type Milliseconds = Int where 0 <= it <= 150
type Lag = Int where 0 <= it <= 3

// A calibration may give up after two samples, or fail to draw its dot and take none.
type Interruption = nothing | brief_calibration | slow_dot | no_dot

// A wait, perhaps a calibration that fails, and then some polls. Glare makes some polls look twice.
data Turn {
  wait: Milliseconds,
  delay: Milliseconds,
  interruption: Interruption,
  has_glare: Bool,
  polls: PollCount,
}

type Turns = List<Turn> where it.size <= 5

// Counts the samples since the latest pause, going only by the frames that the camera delivered.
type PauseModel { frames_seen: Size, fresh_samples: Size = 12 }

fn PauseModel.note_call(edit self, samples: Size) {
  times = Pace.times()
  if times[@frames_seen] - times[@frames_seen - 1] > 100ms { @fresh_samples = 0 }
  @fresh_samples += samples
  @frames_seen = times.size
}

test "whatever the timing, a poll has a position just if twelve samples follow the latest pause" (
  lag: Lag,
  turns: Turns,
) with Camera, Sitter = Simulator(window_lag: lag), Camera, Pace = Pacer() {
  set_time_limit(120s)
  var driver = preset_driver(), target = middle
  var model = PauseModel { frames_seen: Pace.times().size }
  for turn in turns {
    // The eye only moves during a pause, so no position may be anywhere but on its target.
    if turn.wait >= 100 {
      target = if target == upper_left { lower_right } else { upper_left }
    }

    Sitter.set_scene(Scene { on_axis_glare: if turn.has_glare { Glare {} } else { none } })
    look_at(target)
    Pace.slow_by(1ms * turn.delay)
    wait = 1ms * turn.wait
    match turn.interruption {
      :nothing => Pace.wait(wait)
      :slow_dot => {
        expect driver.calibrate(
          _ => Pace.wait(wait),
          patience: 0s,
        ) fails CalibrationFailure.no_steady_look(_)
        model.note_call(samples: 2)
      }
      :brief_calibration => {
        Pace.wait(wait)
        expect driver.calibrate(_ => {}, patience: 0s) fails CalibrationFailure.no_steady_look(_)
        model.note_call(samples: 2)
      }
      :no_dot => {
        Pace.wait(wait)
        expect driver.calibrate(_ => fail DisplayClosed {}) fails DisplayClosed {}
      }
    }

    for _ in 0..turn.polls {
      pointer = driver.pointer
      reading = driver.poll()
      model.note_call(samples: 1)
      if model.fresh_samples < 12 {
        expect reading == :gap(:lost) and driver.pointer == pointer
      } else {
        expect distance(reading, target) <= tolerance
      }
    }
  }
}
