import ./gaze { DisplayClosed, Pace, Pacer, frame_time, steady_driver }
import ./simulator { Glare, Point, Scene, Simulator, Sitter }

const screen = Screen { width: 1920, height: 1080 }
const first_target = Target { number: 1, left: 380, top: 220, width: 200, height: 100 }
const second_target = Target { number: 2, left: 1340, top: 760, width: 200, height: 100 }

const at_first_target = Point(0.25, 0.25)
const at_middle = Point(0.5, 0.5)

with Camera, Sitter = Simulator()

fn look_at(gaze: Point) { Sitter.set_scene(Scene { gaze }) }

// A calibrated chooser that has just polled 150 times, with the sitter looking at the middle.
fn steady_chooser(take targets: List<Target> = [first_target, second_target]) -> Chooser {
  var chooser = Chooser { driver: steady_driver() }
  chooser.set_targets(targets)
  chooser
}

// Whether a poll gave a position on target 1, wherever the list has put it.
fn Chooser.is_on_first_target(self, report: Report) -> Bool {
  :position(at) = report.reading else return false
  target_at(@targets, screen, at)?.number == 1
}

// A chooser whose sitter has looked at target 1 for 100 positions.
fn dwelling_chooser() -> Chooser {
  var chooser = steady_chooser(), positions = 0
  look_at(at_first_target)
  while positions < 100 {
    report = chooser.poll()
    positions += Int(chooser.is_on_first_target(report))
    expect report.chosen is none
    expect chooser.dwell()?.gathered == if positions > 0 { 4002us * (positions - 1) } else { none }
  }

  expect chooser.dwell() == Dwell { target: first_target, gathered: 396_198us }
  chooser
}

// Polls until target 1 is chosen, and returns how many positions were on it.
fn Chooser.positions_to_choose(edit self) -> Int {
  @positions_to_choose_with(_ => {})
}

fn Chooser.positions_to_choose_with(edit self, before_each_poll: fn(edit Chooser)) -> Int {
  var positions = 0
  for _ in 0..3000 {
    before_each_poll(edit self)
    report = @poll()
    positions += Int(@is_on_first_target(report))
    if report.chosen is some(number) {
      expect number == 1 and @dwell() is none
      return positions
    }
  }

  panic("nothing was chosen")
}

fn Chooser.expect_no_dwell(edit self, polls: Size) {
  for _ in 0..polls { expect @poll().chosen is none and @dwell() is none }
}

test "a look chooses once, whatever gaps follow it" with Camera, Pace = Pacer() {
  set_time_limit(120s)
  var chooser = dwelling_chooser()
  expect chooser.positions_to_choose() == 151 - 100
  chooser.expect_no_dwell(1000 - 151)

  Sitter.blink(200ms)
  chooser.expect_no_dwell(300)

  Sitter.set_scene(Scene { ..Sitter.scene(), lid: 1.0 })
  opens_at = chooser.driver.time() + 1s
  while chooser.driver.time() < opens_at { chooser.expect_no_dwell(1) }
  look_at(at_first_target)
  chooser.expect_no_dwell(300)

  Pace.wait(2s)
  chooser.expect_no_dwell(300)

  look_at(at_middle)
  chooser.expect_no_dwell(50)
  look_at(at_first_target)
  expect chooser.positions_to_choose() == 151
}

test "a blink holds a dwell, and adds nothing to it" {
  var chooser = dwelling_chooser(), positions = 100, held = chooser.dwell()
  Sitter.blink(200ms)
  var report = chooser.poll()
  while report.reading is :position(_) {
    positions += 1
    held = chooser.dwell()
    report = chooser.poll()
  }

  expect report.reading == :gap(:blink) and held is not none
  while report.reading == :gap(:blink) {
    expect report.chosen is none and chooser.dwell() == held
    report = chooser.poll()
  }

  expect chooser.is_on_first_target(report) and chooser.dwell() == held
  expect positions + 1 + chooser.positions_to_choose() == 152
}

test "a lid that's shut for a second starts a dwell again" {
  var chooser = dwelling_chooser()
  Sitter.set_scene(Scene { ..Sitter.scene(), lid: 1.0 })
  opens_at = chooser.driver.time() + 1s
  while chooser.driver.time() < opens_at {
    report = chooser.poll()
    expect (chooser.dwell() is not none) == (report.reading == :gap(:blink))
  }

  look_at(at_first_target)
  expect chooser.positions_to_choose() == 151
}

test "glare from both lamps starts a dwell again" {
  var chooser = dwelling_chooser()
  Sitter.set_scene(Scene { ..Sitter.scene(), on_axis_glare: Glare {}, off_axis_glare: Glare {} })
  chooser.expect_no_dwell(20)
  look_at(at_first_target)
  expect chooser.positions_to_choose() == 151
}

test "a camera's fault starts a dwell again, even if a blink follows it" {
  var chooser = dwelling_chooser()
  Camera.capture.answer_next(:failed)
  expect chooser.poll() fails :no_frame
  expect chooser.dwell() is none

  Sitter.set_scene(Scene { ..Sitter.scene(), lid: each(0.0, 1.0) })
  chooser.expect_no_dwell(1)
  look_at(at_first_target)
  expect chooser.positions_to_choose() == 151
}

test "a calibration that fails at once starts a dwell again" {
  var chooser = dwelling_chooser()
  if each(false, true) {
    expect chooser.calibrate(_ => fail DisplayClosed {}) fails DisplayClosed {}
  } else {
    expect chooser.calibrate(_ => {}, patience: 0s) fails CalibrationFailure.no_steady_look(_)
  }

  expect chooser.dwell() is none
  expect chooser.positions_to_choose() == 151
}

test "a pause starts a dwell again, even if every gap is a blink" with Camera, Pace = Pacer() {
  var chooser = dwelling_chooser()
  Pace.wait(150ms)
  Sitter.set_scene(Scene { ..Sitter.scene(), lid: 1.0 })
  for poll in 0..10 + 11 {
    if poll == 10 { look_at(at_first_target) }
    expect chooser.poll().reading == :gap(:blink) and chooser.dwell() is none
  }

  expect chooser.positions_to_choose() == 151
}

test "with 50 ms before each poll, the 13th position chooses" with Camera, Pace = Pacer() {
  var chooser = steady_chooser()
  look_at(at_first_target)
  expect chooser.positions_to_choose_with(_ => Pace.wait(50ms)) == 13
}

test "at 60 ms a frame, the 7th position chooses" with Camera, Pace = Pacer() {
  var chooser = steady_chooser()
  Pace.slow_by(60ms - frame_time)
  look_at(at_first_target)
  expect chooser.positions_to_choose() == 7
}
