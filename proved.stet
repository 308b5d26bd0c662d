// Claims about all of the driver's calls together. On the calls themselves, they'd also bind a
// user's camera, which may well wrap another camera.

import ./camera { Camera }
import ./choosing { Chooser }
import ./gaze { Driver, Screen }
import ./src/frames

// A new `pub` method of Driver or Chooser belongs here too.
pub fn make_every_call(
  screen: Screen,
  edit driver: Driver,
  edit chooser: Chooser,
  patience: Duration,
) {
  // Every frame is read into a Frame, so that the rules in src/frames.stet cover them all.
  claim never uses Camera.capture except [frames.Frame.capture]

  _ = Driver(screen)
  driver.set_screen(screen)
  _ = driver.poll()
  driver.calibrate(_ => {}, patience)

  _ = Chooser(screen)
  chooser.set_targets([])
  chooser.set_screen(screen)
  _ = chooser.poll()
  _ = chooser.dwell()
  chooser.calibrate(_ => {}, patience)
}

// Dropping a driver frees nothing, so it can own nothing on the heap, and never grows.
pub fn drop_driver(take _driver: Driver) {
  claim never frees
}
