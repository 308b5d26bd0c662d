// One look makes one choice, until the sitter has looked away.

import ../../camera { Camera }
import ../../choosing { Target }
import ../../gaze { CalibrationFailure }
import ../../simulator { Simulator, Sitter }
import ../helpers/choosers {
  choices, dwelling_chooser, expect_no_dwell, first_target, positions_to_choose,
}
import ../helpers/display { middle, upper_left }
import ../helpers/pacer { Pace, Pacer }
import ../helpers/sitter { look_at, open_lid, shut_lid }

with Camera, Sitter = Simulator()

test "a look chooses once, whatever gaps follow it" with Camera, Pace = Pacer() {
  set_time_limit(120s)
  var chooser = dwelling_chooser()
  expect positions_to_choose(edit chooser) == 151 - 100
  expect_no_dwell(edit chooser, 1000 - 151)

  Sitter.blink(200ms)
  expect_no_dwell(edit chooser, 300)

  shut_lid()
  opens_at = chooser.driver.time() + 1s
  while chooser.driver.time() < opens_at { expect_no_dwell(edit chooser, 1) }
  open_lid()
  expect_no_dwell(edit chooser, 300)

  Pace.wait(2s)
  expect_no_dwell(edit chooser, 300)

  look_at(middle)
  expect_no_dwell(edit chooser, 50)
  look_at(upper_left)
  expect positions_to_choose(edit chooser) == 151
}

test "a target that appears under the gaze isn't chosen until the sitter has looked away" {
  set_time_limit(120s)
  var chooser = dwelling_chooser()
  _ = positions_to_choose(edit chooser)
  chooser.set_targets([])
  expect_no_dwell(edit chooser, 100)
  chooser.set_targets([Target { ..first_target, number: 9 }])
  expect_no_dwell(edit chooser, 1000)

  look_at(middle)
  expect_no_dwell(edit chooser, 50)
  look_at(upper_left)
  expect choices(edit chooser, 400) == [9]
}

test "no fault or calibration ends the wait after a choice" {
  var chooser = dwelling_chooser()
  _ = positions_to_choose(edit chooser)
  Camera.capture.answer_next(:failed)
  expect chooser.poll() fails :no_frame
  expect_no_dwell(edit chooser, 20)
  expect chooser.calibrate(_ => {}, patience: 0s) fails CalibrationFailure.no_steady_look(_)
  expect_no_dwell(edit chooser, 20)
}
