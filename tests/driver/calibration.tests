// Calibrating by nine dots, and the ways that it can fail. gaze.tests has the wait at one dot.

import ../../camera { Camera, Exposure, Lamp, Pixels, Sensor, Window }
import ../../gaze { CalibrationFailure, CameraFault, Driver, Position, preset_driver }
import ../../simulator { Glare, Scene, Simulator, Sitter }
import ../helpers/display { DisplayClosed, middle, screen }
import ../helpers/drivers { distance, nine_dot_driver, settle, skip_polls, tolerance }
import ../helpers/pacer { camera_time }
import ../helpers/sitter { look_at, shut_lid }

with Camera, Sitter = Simulator()

test "after nine dots, the pointer goes where the eye looks" {
  set_time_limit(120s)
  var driver = Driver(screen)
  expect settle(edit driver) is :uncalibrated and driver.pointer is none

  // The sitter blinks at each dot, and the on-axis lamp glares for the top row.
  driver.calibrate(dot => {
    Sitter.set_scene(Scene { on_axis_glare: if dot.y < 200 { Glare {} } else { none } })
    look_at(dot)
    Sitter.blink(650ms)
  })

  for x in [30, 500, 1300, 1890] {
    for y in [30, 400, 1050] {
      look_at(Position { x, y })
      expect distance(settle(edit driver), Position { x, y }) <= tolerance
    }
  }
}

test "a calibration that the eye doesn't follow fails, and keeps the one before" {
  set_time_limit(120s)
  var driver = preset_driver()
  expect driver.calibrate(_ => {}, patience: 1s) fails CalibrationFailure.no_steady_look(Position {
    x: 192,
    y: 108,
  })

  expect distance(driver.poll(), middle) <= tolerance
}

test "the dots go clockwise from the top left, after the middle, and each takes 900 ms" {
  set_time_limit(120s)
  var driver = Driver(screen), shown = List<(Int, Int)>(), times = List<Duration>()
  _ = settle(edit driver)
  driver.calibrate(dot => {
    shown.push((dot.x, dot.y))
    times.push(camera_time())
    look_at(dot)
  })

  expect shown == [
    (960, 540),
    (192, 108),
    (960, 108),
    (1728, 108),
    (1728, 540),
    (1728, 972),
    (960, 972),
    (192, 972),
    (192, 540),
  ]

  // That's 500 ms to react, and 100 samples of 4 ms.
  times.push(camera_time())
  for i in 0..9 { expect (times[i + 1] - times[i]).ms() == 900 }
}

test "a dot waits ten seconds for the eye, or as long as it's told to" {
  set_time_limit(120s)
  var driver = Driver(screen)
  _ = settle(edit driver)
  shut_lid()

  // A sample takes 66 ms during a search, and one may fall at each end of the wait.
  var start = camera_time()
  expect driver.calibrate(_ => {}) fails CalibrationFailure.no_steady_look(middle)
  expect 10s < camera_time() - start < 10s + 140ms

  start = camera_time()
  expect driver.calibrate(_ => {}, patience: 1s) fails CalibrationFailure.no_steady_look(middle)
  expect 1s < camera_time() - start < 1s + 140ms
}

// Sees no one, and has a clock that moves in ticks until it stops. It panics if it's read for long.
type EmptyRoom { tick: Duration = 1ms, stops_at: Duration, frames: Size = 0 }

EmptyRoom is Camera {
  fn sensor(self) -> Sensor { Sensor { width: 640, height: 480 } }

  fn capture(edit self, window: Window, _lamp: Lamp?, edit pixels: Pixels) -> Camera.capture {
    @frames += 1
    if @frames > 4000 { panic("the driver is still waiting") }
    pixels = [[0; 96]; 96]
    :captured(Exposure { window, time: @tick * (min(2ms * @frames, @stops_at) / @tick) })
  }
}

test "a calibration ends even if the camera's clock stands still" {
  with Camera = EmptyRoom { stops_at: 0s } {
    var driver = Driver(screen)
    expect driver.calibrate(_ => {}, patience: 1s) fails CameraFault.clock_stuck
  }
}

type TickMs = Int where 1 <= it <= 1000
type StopMs = Int where 0 <= it <= 3000

test "a calibration ends under any clock, and one that's only coarse is no fault" (
  tick: TickMs,
  stop: StopMs,
) {
  with Camera = EmptyRoom { tick: 1ms * tick, stops_at: 1ms * stop } {
    var driver = Driver(screen)
    if stop > 2100 {
      expect driver.calibrate(_ => {}, patience: 1s) fails CalibrationFailure.no_steady_look(middle)
    } else {
      expect driver.calibrate(_ => {}, patience: 1s) fails _
    }
  }
}

test "a steady look beside one dot fails the calibration, and there's still no pointer" {
  set_time_limit(120s)
  var driver = Driver(screen)
  beside = Position { x: 1200, y: 540 }
  expect driver.calibrate(
    dot => look_at(if dot == middle { beside } else { dot })
  ) fails CalibrationFailure.looks_disagree
  expect settle(edit driver) is :uncalibrated and driver.pointer is none
}

test "a calibration passes on a failure of the camera or of the display" {
  var driver = preset_driver()
  expect driver.calibrate(_ => fail DisplayClosed {}) fails DisplayClosed {}
  Camera.capture.answer_next(:failed)
  expect driver.calibrate(look_at) fails CameraFault.no_frame
  expect distance(settle(edit driver), middle) <= tolerance
}

test "once a calibration has begun with one lamp, the other can't shift the offsets" {
  set_time_limit(120s)
  var driver = Driver(screen)
  expect driver.calibrate(dot => {
    Sitter.set_scene(
      if dot == middle {
        Scene { on_axis_glare: Glare {} }
      } else {
        Scene { off_axis_glare: Glare {} }
      }
    )
    look_at(dot)
  }, patience: 1s) fails CalibrationFailure.no_steady_look(Position { x: 192, y: 108 })

  // The driver is ready to try again, with that other lamp.
  expect settle(edit driver) is :uncalibrated
}

test "a calibration that fails under the other lamp doesn't shift the one before" {
  set_time_limit(120s)
  Sitter.set_scene(Scene { on_axis_glare: Glare {} })
  var driver = nine_dot_driver()

  Sitter.set_scene(Scene { off_axis_glare: Glare {} })
  expect driver.poll() == :gap(:glare)
  expect driver.calibrate(_ => {}, patience: 400ms) fails CalibrationFailure.no_steady_look(_)

  // None of the failed calibration's offsets may reach the pointer.
  Sitter.set_scene(Scene { on_axis_glare: Glare {} })
  for _ in 0..11 { expect driver.poll() is :gap(_) }
  expect distance(driver.poll(), middle) <= tolerance
}

test "a sitter whose glare has moved to the other lamp can calibrate again" {
  set_time_limit(120s)
  Sitter.set_scene(Scene { on_axis_glare: Glare {} })
  var driver = nine_dot_driver()

  Sitter.set_scene(Scene { off_axis_glare: Glare {} })
  driver.calibrate(look_at, patience: 2s)
  look_at(middle)
  expect distance(settle(edit driver), middle) <= tolerance
}

test "a pupil that narrows after a calibration leaves a top corner within 55 pixels" {
  set_time_limit(120s)
  Sitter.set_scene(Scene { pupil_radius: 22.0 })
  var driver = nine_dot_driver()
  corner = Position { x: 1860, y: 43 }
  Sitter.set_scene(Scene { pupil_radius: 14.0 })
  look_at(corner)
  skip_polls(edit driver, 150)
  for _ in 0..500 { expect distance(driver.poll(), corner) <= 55.0 }
}

test "a look 100 pixels beside a corner dot passes, and leaves the pointer about 85 off there" {
  set_time_limit(120s)
  var driver = Driver(screen)
  corner = Position { x: 192, y: 108 }
  driver.calibrate(dot => look_at(if dot == corner { Position { x: 292, y: 108 } } else { dot }))
  look_at(corner)
  skip_polls(edit driver, 150)
  for _ in 0..200 { expect 80.0 <= distance(driver.poll(), corner) <= 90.0 }
}

test "a failed calibration says why" {
  expect "{CalibrationFailure.looks_disagree}" == "the eye wasn't on all nine dots"
  expect "{CalibrationFailure.no_steady_look(middle)}"
    == "the eye didn't come to rest on the dot at (960, 540)"
}
