import bytes
import ./camera { Lamp, Pixels }
import ./simulator { Glare, Scene, Simulator, Sitter }
import ./tests/helpers/display {
  DisplayClosed, coarse_screen, fine_screen, lower_right, middle, screen, upper_left,
}
import ./tests/helpers/drivers {
  distance, expect_positions, nine_dot_driver_looking_at, preset_driver_looking_at, settle,
  tolerance,
}
import ./tests/helpers/fixtures { Pose, offsets_at_dots }
import ./tests/helpers/pacer { Pace, Pacer, camera_time, frame_time }
import ./tests/helpers/sitter { look_at, set_glare }

with Camera, Sitter = Simulator()

// A driver whose calibration is preset from the simulator's true offsets, which is far quicker than
// showing the dots. It has just given its first position.
pub fn preset_driver(size: Screen = screen) -> Driver {
  var driver = Driver(size)
  offsets = offsets_at_dots(gaze => Scene { gaze, head: origin }.pupil())
  driver.calibration = Calibration.fit(offsets)
  expect settle(edit driver) is :position(_)
  driver
}

// Changes the scene at set times, in the middle of one of the driver's calls.
type Director { cues: List<(Duration, Scene)> }

Director is Camera {
  forward sensor

  fn capture(self, window: Window, lamp: Lamp?, edit pixels: Pixels) -> Camera.capture {
    answer = Camera.capture(window, lamp, edit pixels)
    :captured(exposure) = answer else return answer
    if @cues.last_where(cue => cue.0 <= exposure.time) is some(cue) { Sitter.set_scene(cue.1) }
    answer
  }
}

// How long the middle dot takes, with cues that are timed from when it appears.
fn time_at_middle_dot(cues: [(Duration, Scene)]) -> Duration {
  var driver = Driver(screen)
  _ = settle(edit driver)
  start = camera_time()
  with Camera = Director { cues: cues.map(((time, scene)) => (start + time, scene)) } {
    offset = driver.wait_for_fixation(none, 10s) else panic("no steady look")
    expect offset.distance_to(Scene { head: origin }.pupil()) < 0.1
  }

  camera_time() - start
}

test "a steady look elsewhere is ignored while the eye has yet to react to a dot" {
  Sitter.set_scene(Scene { gaze: Point(0.2, 0.8) })
  expect time_at_middle_dot([(460ms, Scene {})]).ms() == 900
}

test "a blink only pauses a dot's count" {
  // The eye is shut for 100 ms, and then the filter holds back eleven samples.
  expect time_at_middle_dot([(800ms, Scene { lid: 1.0 }), (900ms, Scene {})]).ms() == 900 + 100 + 44
}

test "a gaze beyond the screen stops at its edge" {
  var driver = preset_driver()
  look_at(Position { x: 2100, y: -100 })
  expect settle(edit driver) == :position(Position { x: 1919, y: 0 })

  reached = screens.unbounded_position_at(screen, driver.place else panic("no position"))
  expect distance(:position(reached), Position { x: 2100, y: -100 }) <= tolerance
}

test "a camera's fault leaves the pointer, and the driver carries on afterward" {
  var driver = preset_driver()
  pointer = driver.pointer
  Camera.capture.answer_next(each(:failed, :timed_out))
  expect driver.poll() fails :no_frame
  expect driver.poll() == :gap(:lost) and driver.pointer == pointer
  expect distance(settle(edit driver), middle) <= tolerance
}

test "a camera's fault in the middle of a blink doesn't make the eye lost" {
  var driver = preset_driver()
  pointer = driver.pointer
  Sitter.set_scene(Scene { lid: 1.0 })
  Camera.capture.answer_next(:failed)
  expect driver.poll() fails :no_frame
  expect driver.poll() == :gap(:blink) and driver.pointer == pointer
}

fn Driver.expect_lost(edit self, polls: Size) {
  pointer = @pointer
  for _ in 0..polls { expect @poll() == :gap(:lost) and @pointer == pointer }
}

test "a look from before a pause isn't reported after it" with Camera, Pace = Pacer() {
  var driver = preset_driver_looking_at(upper_left)
  Pace.wait(2s)
  look_at(lower_right)
  driver.expect_lost(11)
  expect distance(driver.poll(), lower_right) <= 20.0
}

test "exactly 100 ms between two polls' frames is no pause" with Camera, Pace = Pacer() {
  var driver = preset_driver_looking_at(middle)
  Pace.wait(100ms - frame_time)
  expect_positions(edit driver, 21)
}

test "anything over 100 ms between two polls' frames is a pause" with Camera, Pace = Pacer() {
  var driver = preset_driver_looking_at(middle)
  Pace.wait(each(100_001us, 101ms) - frame_time)
  driver.expect_lost(11)
  expect_positions(edit driver, 1)
}

test "short waits don't add up to a pause" with Camera, Pace = Pacer() {
  var driver = preset_driver_looking_at(middle)
  for _ in 0..60 {
    Pace.wait(50ms)
    expect_positions(edit driver, 1)
  }
}

test "a slow camera's frames don't add up to a pause" with Camera, Pace = Pacer() {
  var driver = preset_driver_looking_at(middle)
  Pace.slow_by(60ms - frame_time)
  expect_positions(edit driver, 60)
}

test "a second pause starts the count again" with Camera, Pace = Pacer() {
  var driver = preset_driver_looking_at(middle)
  Pace.wait(500ms)
  driver.expect_lost(6)
  Pace.wait(500ms)
  driver.expect_lost(11)
  expect_positions(edit driver, 1)
}

test "a shut eye or glare keeps its reason after a pause" with Camera, Pace = Pacer() {
  (scene, pause, reason) = each(
    (Scene { lid: 1.0 }, 150ms, Gap.blink),
    (Scene { lid: 1.0 }, 2s, Gap.lost),
    (Scene { on_axis_glare: Glare {}, off_axis_glare: Glare {} }, 2s, Gap.glare),
  )

  var driver = preset_driver_looking_at(middle)
  pointer = driver.pointer
  Pace.wait(pause)
  Sitter.set_scene(scene)
  expect driver.poll() == :gap(reason) and driver.pointer == pointer

  // Whatever hid the eye before a pause, it's `lost` if it's open after one.
  Pace.wait(150ms)
  Sitter.set_scene(Scene {})
  driver.expect_lost(11)
  expect_positions(edit driver, 1)
}

test "the driver notes a poll's time, and a pause that a blink hides" with Camera, Pace = Pacer() {
  var driver = preset_driver()
  Sitter.set_scene(Scene { lid: 1.0 })
  for wait in [0ms, 150ms, 50ms] {
    Pace.wait(wait)
    expect driver.poll() == :gap(:blink) and driver.was_paused == (wait == 150ms)
    expect driver.time() == Pace.times().last()
  }
}

test "a pause is a gap before a calibration too, and right after one" with Camera, Pace = Pacer() {
  set_time_limit(120s)
  var driver = Driver(screen)
  expect settle(edit driver) is :uncalibrated
  Pace.wait(2s)
  driver.expect_lost(11)
  expect driver.poll() is :uncalibrated

  driver.calibrate(dot => {
    Pace.wait(2s)
    look_at(dot)
  })

  Pace.wait(2s)
  driver.expect_lost(11)
  expect driver.pointer is none
  expect_positions(edit driver, 1)
}

test "a calibration that gives up at once doesn't hide a pause" with Camera, Pace = Pacer() {
  look_at(upper_left)
  var driver = preset_driver()
  expect driver.calibrate(_ => {
    Pace.wait(2s)
    look_at(lower_right)
  }, patience: 0s) fails CalibrationFailure.no_steady_look(middle)

  // The calibration took two of the twelve samples.
  driver.expect_lost(9)
  expect distance(driver.poll(), lower_right) <= tolerance
}

type Milliseconds = Int where 0 <= it <= 150
type Lag = Int where 0 <= it <= 3
type PollCount = Int where 0 <= it <= 14

// A calibration may give up after two samples, or fail to draw its dot and take none.
type Interruption = nothing | brief_calibration | slow_dot | no_dot

// A wait, perhaps a calibration that fails, and then some polls. Glare makes some polls look twice.
data Turn {
  wait: Milliseconds,
  delay: Milliseconds,
  interruption: Interruption,
  has_glare: Bool,
  polls: PollCount,
}

type Turns = List<Turn> where it.size <= 5

// Counts the samples since the latest pause, going only by the frames that the camera delivered.
type PauseModel { frames_seen: Size, fresh_samples: Size = 12 }

fn PauseModel.note_call(edit self, samples: Size) {
  times = Pace.times()
  if times[@frames_seen] - times[@frames_seen - 1] > 100ms { @fresh_samples = 0 }
  @fresh_samples += samples
  @frames_seen = times.size
}

test "whatever the timing, a poll has a position just if twelve samples follow the latest pause" (
  lag: Lag,
  turns: Turns,
) with Camera, Sitter = Simulator(window_lag: lag), Camera, Pace = Pacer() {
  set_time_limit(120s)
  var driver = preset_driver(), target = middle
  var model = PauseModel { frames_seen: Pace.times().size }
  for turn in turns {
    // The eye only moves during a pause, so no position may be anywhere but on its target.
    if turn.wait >= 100 {
      target = if target == upper_left { lower_right } else { upper_left }
    }

    Sitter.set_scene(Scene { on_axis_glare: if turn.has_glare { Glare {} } else { none } })
    look_at(target)
    Pace.slow_by(1ms * turn.delay)
    wait = 1ms * turn.wait
    match turn.interruption {
      :nothing => Pace.wait(wait)
      :slow_dot => {
        expect driver.calibrate(
          _ => Pace.wait(wait),
          patience: 0s,
        ) fails CalibrationFailure.no_steady_look(_)
        model.note_call(samples: 2)
      }
      :brief_calibration => {
        Pace.wait(wait)
        expect driver.calibrate(_ => {}, patience: 0s) fails CalibrationFailure.no_steady_look(_)
        model.note_call(samples: 2)
      }
      :no_dot => {
        Pace.wait(wait)
        expect driver.calibrate(_ => fail DisplayClosed {}) fails DisplayClosed {}
      }
    }

    for _ in 0..turn.polls {
      pointer = driver.pointer
      reading = driver.poll()
      model.note_call(samples: 1)
      if model.fresh_samples < 12 {
        expect reading == :gap(:lost) and driver.pointer == pointer
      } else {
        expect distance(reading, target) <= tolerance
      }
    }
  }
}

test "a new size takes effect at the very next poll, with no frame read and no gap" {
  set_time_limit(120s)
  var driver = nine_dot_driver_looking_at(upper_left)
  frames_read = Camera.capture.calls.size
  driver.set_screen(coarse_screen)
  expect driver.screen == coarse_screen and Camera.capture.calls.size == frames_read
  expect distance(driver.poll(), Position { x: 320, y: 180 }) <= 10.0

  look_at(lower_right)
  expect_positions(edit driver, 99)
  expect distance(driver.poll(), Position { x: 960, y: 540 }) <= 15.0
}

test "a size of another shape fills the same glass" {
  set_time_limit(120s)
  var driver = nine_dot_driver_looking_at(upper_left)
  driver.set_screen(Screen { width: 1024, height: 768 })
  Sitter.set_scene(Scene { gaze: Point(0.25, 0.75) })
  expect_positions(edit driver, 99)
  expect distance(driver.poll(), Position { x: 256, y: 576 }) <= 15.0
}

// The readings of a steady look, a blink, and then a look elsewhere.
fn Driver.follow_blink_and_glance(edit self) -> List<Reading> {
  steady = List.filled_by(200, _ => @poll())
  Sitter.blink(200ms)
  blinking = List.filled_by(200, _ => @poll())
  look_at(lower_right)
  steady + blinking + List.filled_by(200, _ => @poll())
}

test "after a change, the readings are those of a driver that was calibrated at the new size" {
  set_time_limit(120s)
  var driver = nine_dot_driver_looking_at(upper_left)
  driver.set_screen(fine_screen)
  readings = driver.follow_blink_and_glance()
  expect readings.has(:gap(:blink))

  with Camera, Sitter = Simulator() {
    var other = nine_dot_driver_looking_at(upper_left, fine_screen)
    expect other.follow_blink_and_glance() == readings
  }
}

test "a driver with no calibration still has none, and shows its dots at the new size" {
  set_time_limit(120s)
  var driver = Driver(screen), shown = List<(Int, Int)>()
  driver.set_screen(coarse_screen)
  expect settle(edit driver) is :uncalibrated and driver.pointer is none

  driver.calibrate(dot => {
    shown.push((dot.x, dot.y))
    look_at(dot, coarse_screen)
  })

  expect shown == [
    (640, 360),
    (128, 72),
    (640, 72),
    (1152, 72),
    (1152, 360),
    (1152, 648),
    (640, 648),
    (128, 648),
    (128, 360),
  ]
}

test "the pointer keeps its place on the glass through any sizes, even in a blink" {
  look_at(lower_right)
  var driver = preset_driver()
  before = driver.pointer
  Sitter.set_scene(Scene { lid: 1.0 })
  expect driver.poll() == :gap(:blink)

  driver.set_screen(coarse_screen)
  pointer = driver.pointer else panic("no pointer")
  expect distance(:position(pointer), Position { x: 960, y: 540 }) <= 15.0
  expect driver.poll() == :gap(:blink) and driver.pointer == pointer

  driver.set_screen(Screen { width: 1, height: 1 })
  expect driver.pointer == Position { x: 0, y: 0 }
  driver.set_screen(Screen { width: Int.max_value(), height: Int.max_value() })
  driver.set_screen(screen)
  expect driver.pointer == before
}

test "a pointer at the screen's edge is at the edge of every size" {
  look_at(Position { x: 2100, y: -100 })
  var driver = preset_driver()
  size = each(coarse_screen, fine_screen, Screen { width: Int.max_value(), height: 1 })
  driver.set_screen(size)
  edge = Position { x: size.width - 1, y: 0 }
  expect driver.pointer == edge and driver.poll() == :position(edge)
}

type Mishap = nothing | blink | glare | pause | fault

// Some polls at one size.
data Spell { pose: Pose, mishap: Mishap, size: Screen, polls: PollCount }

type Spells = List<Spell> where it.size <= 3

// The size, reading and pointer of each poll, as a new driver goes through the spells.
fn outcomes_of(
  spells: [Spell],
  made_at: Screen,
  size_for: fn(Spell) -> Screen,
) -> List<(Screen, Reading, Position?)> {
  var outcomes = List<(Screen, Reading, Position?)>()
  with Camera, Sitter = Simulator(), Camera, Pace = Pacer() {
    var driver = preset_driver(made_at)
    for spell in spells {
      Sitter.set_scene(spell.pose.scene())
      match spell.mishap {
        :nothing => {}
        :blink => Sitter.blink(20ms)
        :glare => set_glare(:on_axis)
        :pause => Pace.wait(150ms)
        :fault => {
          Camera.capture.answer_next(:failed)
          expect driver.poll() fails :no_frame
        }
      }

      for _ in 0..spell.polls {
        if size_for(spell) != driver.screen { driver.set_screen(size_for(spell)) }
        reading = driver.poll()
        outcomes.push((driver.screen, reading, driver.pointer))
      }
    }
  }

  outcomes
}

test "whatever the sizes and gaps, a driver reports what one that was made at that size does" (
  spells: Spells,
) {
  set_time_limit(120s)
  resized = outcomes_of(spells, screen, spell => spell.size)
  last = spells.last() else return
  for i, expected in outcomes_of(spells, last.size, _ => last.size) {
    if resized[i].0 == last.size { expect resized[i] == expected }
  }
}

test "a driver has room for two windows of pixels, and for little else" {
  size = bytes.memory_size(preset_driver()) else panic("a driver can't be measured")
  window_size = 96 * 96

  // The rest, such as the filter and the calibration, takes less than a third of a window.
  expect 2 * window_size <= size < 2 * window_size + window_size / 3
}
