// Makes calibrated drivers, and polls them. `preset_driver` is in gaze.tests, since it sets a
// private field.

import ../../gaze { Driver, Gap, Position, Reading, Screen, preset_driver }
import ../../simulator { Point }
import ./display { screen }
import ./sitter { look_at }

// A driver that has just shown the nine dots, with the sitter looking right at each.
pub fn nine_dot_driver(size: Screen = screen) -> Driver {
  var driver = Driver(size)
  driver.calibrate(dot => look_at(dot, size))
  driver
}

// A driver that skipped the dots, and has just given 150 positions of a steady look.
pub fn preset_driver_looking_at(pixel: Position) -> Driver {
  look_at(pixel)
  var driver = preset_driver()
  expect_positions(edit driver, 150)
  driver
}

// A driver that showed the dots, and has just given 150 positions of a steady look. The pixel is
// one of the usual screen, whatever the driver's size.
pub fn nine_dot_driver_looking_at(pixel: Position, size: Screen = screen) -> Driver {
  var driver = nine_dot_driver(size)
  look_at(pixel)
  expect_positions(edit driver, 150)
  driver
}

// About three quarters of a degree.
pub const tolerance = 30.0

pub fn distance(reading: Reading, target: Position) -> F64 {
  :position(at) = reading else panic("{reading} isn't a position")
  Point.of_pixel(at.x - target.x, at.y - target.y).length()
}

// The reading once the filter holds only new samples.
pub fn settle(edit driver: Driver) -> Reading {
  skip_polls(edit driver, 11)
  driver.poll()
}

pub fn expect_positions(edit driver: Driver, polls: Size) {
  for _ in 0..polls { expect driver.poll() is :position(_) }
}

pub fn expect_positions_near(edit driver: Driver, target: Position, polls: Size) {
  for _ in 0..polls { expect distance(driver.poll(), target) <= tolerance }
}

// Expects each poll to be that gap, and to leave the pointer where it was.
pub fn expect_gaps(edit driver: Driver, gap: Gap, polls: Size) {
  pointer = driver.pointer
  for _ in 0..polls {
    expect driver.poll() == :gap(gap) and driver.pointer == pointer
  }
}

pub fn skip_polls(edit driver: Driver, polls: Size) {
  for _ in 0..polls { _ = driver.poll() }
}
