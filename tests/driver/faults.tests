// What a poll does when the camera fails, and afterward.

import ../../camera { Camera }
import ../../gaze { CameraFault, preset_driver }
import ../../simulator { Simulator, Sitter }
import ../helpers/display { middle }
import ../helpers/drivers { distance, settle, tolerance }
import ../helpers/sitter { shut_lid }

with Camera, Sitter = Simulator()

test "a camera's fault leaves the pointer, and the driver carries on afterward" {
  var driver = preset_driver()
  pointer = driver.pointer
  Camera.capture.answer_next(each(:failed, :timed_out))
  expect driver.poll() fails :no_frame
  expect driver.poll() == :gap(:lost) and driver.pointer == pointer
  expect distance(settle(edit driver), middle) <= tolerance
}

test "a camera's fault in the middle of a blink doesn't make the eye lost" {
  var driver = preset_driver()
  pointer = driver.pointer
  shut_lid()
  Camera.capture.answer_next(:failed)
  expect driver.poll() fails :no_frame
  expect driver.poll() == :gap(:blink) and driver.pointer == pointer
}

test "a camera's fault says what went wrong" {
  expect "{CameraFault.no_frame}" == "the camera didn't deliver a frame"
  expect "{CameraFault.window_stuck}" == "the camera didn't move its window"
  expect "{CameraFault.clock_stuck}" == "the camera's clock has stopped"
}
