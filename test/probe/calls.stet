// Exports each of the driver's calls, so that test/two_windows.sh can read how much memory they
// take. A new `pub` method of Driver or Chooser belongs here too. `set_targets` is left out, since
// it allocates for its list, and has nothing to do with frames.

import ../../camera { Camera, Exposure, Lamp, Pixels, Sensor, Window }
import ../../choosing { Chooser, Report }
import ../../gaze { CalibrationFailure, CameraFault, Driver, Position, Reading, Screen }

// The compiler can't know what a host answers, so it has to keep every path through the driver.
// Pixels go a row at a time, since it would set aside stack for handing a whole window to C.
pub port Host {
  sensor() readonly -> Sensor
  expose(window: Window, lamp: Lamp?) -> Exposure?
  read_row(edit row: [u8])
  show(dot: Position) -> Bool
}

pub type NotShown = not_shown

type HostCamera {}

HostCamera is Camera {
  fn sensor(self) -> Sensor { Host.sensor() }

  fn capture(self, window: Window, lamp: Lamp?, edit pixels: Pixels) -> Camera.capture {
    for edit row in pixels { Host.read_row(edit row) }
    :captured(Host.expose(window, lamp) else return :failed)
  }
}

export fn new_driver(screen: Screen) -> Driver {
  with Camera = HostCamera {} { Driver(screen) }
}

export fn set_screen(edit driver: Driver, screen: Screen) { driver.set_screen(screen) }

export fn poll(edit driver: Driver) waits -> Reading fails CameraFault {
  with Camera = HostCamera {} { driver.poll() }
}

export fn calibrate(edit driver: Driver, patience: Duration) waits
    fails CalibrationFailure | CameraFault | NotShown {
  with Camera = HostCamera {} {
    driver.calibrate(dot => if not Host.show(dot) { fail NotShown.not_shown }, patience)
  }
}

export fn new_chooser(screen: Screen) -> Chooser {
  with Camera = HostCamera {} { Chooser(screen) }
}

export fn set_chooser_screen(edit chooser: Chooser, screen: Screen) { chooser.set_screen(screen) }

export fn poll_chooser(edit chooser: Chooser) waits -> Report fails CameraFault {
  with Camera = HostCamera {} { chooser.poll() }
}

export fn calibrate_chooser(edit chooser: Chooser, patience: Duration) waits
    fails CalibrationFailure | CameraFault | NotShown {
  with Camera = HostCamera {} {
    chooser.calibrate(dot => if not Host.show(dot) { fail NotShown.not_shown }, patience)
  }
}
