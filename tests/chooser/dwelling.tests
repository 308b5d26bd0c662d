// What begins a dwell, what holds it, and what starts it again.

import ../../camera { Camera }
import ../../choosing { Chooser, Target, is_on_first_target }
import ../../gaze { CalibrationFailure }
import ../../simulator { Glare, Scene, Simulator, Sitter }
import ../helpers/choosers {
  dwelling_chooser, expect_no_dwell, first_target, positions_to_choose, preset_chooser_looking_at,
  second_target, whole_screen,
}
import ../helpers/display { DisplayClosed, middle, screen, upper_left }
import ../helpers/pacer { Pace, Pacer }
import ../helpers/sitter { look_at, open_lid, set_glare, shut_lid }

with Camera, Sitter = Simulator()

test "a blink holds a dwell, and adds nothing to it" {
  var chooser = dwelling_chooser(), positions = 100, held = chooser.dwell()
  Sitter.blink(200ms)
  var report = chooser.poll()
  while report.reading is :position(_) {
    positions += 1
    held = chooser.dwell()
    report = chooser.poll()
  }

  expect report.reading == :gap(:blink) and held is not none
  while report.reading == :gap(:blink) {
    expect report.chosen is none and chooser.dwell() == held
    report = chooser.poll()
  }

  expect is_on_first_target(chooser, report) and chooser.dwell() == held
  expect positions + 1 + positions_to_choose(edit chooser) == 152
}

test "a lid that's shut for a second starts a dwell again" {
  var chooser = dwelling_chooser()
  shut_lid()
  opens_at = chooser.driver.time() + 1s
  while chooser.driver.time() < opens_at {
    report = chooser.poll()
    expect (chooser.dwell() is not none) == (report.reading == :gap(:blink))
  }

  open_lid()
  expect positions_to_choose(edit chooser) == 151
}

test "glare from both lamps starts a dwell again" {
  var chooser = dwelling_chooser()
  Sitter.set_scene(Scene { ..Sitter.scene(), on_axis_glare: Glare {}, off_axis_glare: Glare {} })
  expect_no_dwell(edit chooser, 20)
  set_glare(none)
  expect positions_to_choose(edit chooser) == 151
}

test "a camera's fault starts a dwell again, even if a blink follows it" {
  var chooser = dwelling_chooser()
  Camera.capture.answer_next(:failed)
  expect chooser.poll() fails :no_frame
  expect chooser.dwell() is none

  Sitter.set_scene(Scene { ..Sitter.scene(), lid: each(0.0, 1.0) })
  expect_no_dwell(edit chooser, 1)
  open_lid()
  expect positions_to_choose(edit chooser) == 151
}

test "a calibration that fails at once starts a dwell again" {
  var chooser = dwelling_chooser()
  if each(false, true) {
    expect chooser.calibrate(_ => fail DisplayClosed {}) fails DisplayClosed {}
  } else {
    expect chooser.calibrate(_ => {}, patience: 0s) fails CalibrationFailure.no_steady_look(_)
  }

  expect chooser.dwell() is none
  expect positions_to_choose(edit chooser) == 151
}

test "a pause starts a dwell again, even if every gap is a blink" with Camera, Pace = Pacer() {
  var chooser = dwelling_chooser()
  Pace.wait(150ms)
  shut_lid()
  for poll in 0..10 + 11 {
    if poll == 10 { open_lid() }
    expect chooser.poll().reading == :gap(:blink) and chooser.dwell() is none
  }

  expect positions_to_choose(edit chooser) == 151
}

test "the shortest and longest dwell times choose at the 26th and 2,500th positions" {
  set_time_limit(120s)
  (dwell_time, positions) = each((100ms, 26), (10s, 2500))
  var chooser =
    preset_chooser_looking_at(middle, [Target { ..first_target, dwell_time }, second_target])
  look_at(upper_left)
  expect positions_to_choose(edit chooser) == positions
}

test "no dwell begins before a calibration, or during one" {
  set_time_limit(120s)
  var chooser = Chooser(screen)
  chooser.set_targets([whole_screen])
  expect_no_dwell(edit chooser, 200)
  expect chooser.poll().reading is :uncalibrated

  chooser.calibrate(look_at)
  expect chooser.dwell() is none
  expect positions_to_choose(edit chooser) == 26
}
