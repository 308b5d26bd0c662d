// The tests that need the driver's private parts, or measure it. tests/driver has the rest.

import bytes
import ./camera { Lamp, Pixels }
import ./simulator { Scene, Simulator, Sitter }
import ./tests/helpers/display { screen }
import ./tests/helpers/drivers { settle }
import ./tests/helpers/fixtures { offsets_at_dots }
import ./tests/helpers/pacer { camera_time }

with Camera, Sitter = Simulator()

// A driver whose calibration is preset from the simulator's true offsets, which is far quicker than
// showing the dots. It has just given its first position.
pub fn preset_driver(size: Screen = screen) -> Driver {
  var driver = Driver(size)
  offsets = offsets_at_dots(gaze => Scene { gaze, head: origin }.pupil())
  driver.calibration = Calibration.fit(offsets)
  expect settle(edit driver) is :position(_)
  driver
}

// Changes the scene at set times, in the middle of one of the driver's calls.
type Director { cues: List<(Duration, Scene)> }

Director is Camera {
  forward sensor

  fn capture(self, window: Window, lamp: Lamp?, edit pixels: Pixels) -> Camera.capture {
    answer = Camera.capture(window, lamp, edit pixels)
    :captured(exposure) = answer else return answer
    if @cues.last_where(cue => cue.0 <= exposure.time) is some(cue) { Sitter.set_scene(cue.1) }
    answer
  }
}

// How long the middle dot takes, with cues that are timed from when it appears.
fn time_at_middle_dot(cues: [(Duration, Scene)]) -> Duration {
  var driver = Driver(screen)
  _ = settle(edit driver)
  start = camera_time()
  with Camera = Director { cues: cues.map(((time, scene)) => (start + time, scene)) } {
    offset = driver.wait_for_fixation(none, 10s) else panic("no steady look")
    expect offset.distance_to(Scene { head: origin }.pupil()) < 0.1
  }

  camera_time() - start
}

test "a steady look elsewhere is ignored while the eye has yet to react to a dot" {
  Sitter.set_scene(Scene { gaze: Point(0.2, 0.8) })
  expect time_at_middle_dot([(460ms, Scene {})]).ms() == 900
}

test "a blink only pauses a dot's count" {
  // The eye is shut for 100 ms, and then the filter holds back eleven samples.
  expect time_at_middle_dot([(800ms, Scene { lid: 1.0 }), (900ms, Scene {})]).ms() == 900 + 100 + 44
}

test "a driver has room for two windows of pixels, and for little else" {
  size = bytes.memory_size(preset_driver()) else panic("a driver can't be measured")
  window_size = 96 * 96

  // The rest, such as the filter and the calibration, takes less than a third of a window.
  expect 2 * window_size <= size < 2 * window_size + window_size / 3
}
