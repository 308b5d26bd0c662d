// How a chooser compares with the driver inside it. tests/chooser has the rest of its tests.

import bytes
import ./simulator { Simulator, Sitter }
import ./tests/helpers/choosers { first_target, preset_chooser_looking_at, second_target }
import ./tests/helpers/display { lower_right, middle, upper_left }
import ./tests/helpers/drivers { preset_driver_looking_at }
import ./tests/helpers/pacer { Pace, Pacer }
import ./tests/helpers/sitter { look_at, set_glare }

with Camera, Sitter = Simulator()

pub fn chooser_around(take driver: Driver) -> Chooser { Chooser { driver } }

// Whether a poll gave a position on target 1, wherever the list has put it.
pub fn is_on_first_target(chooser: Chooser, report: Report) -> Bool {
  :position(at) = report.reading else return false
  target_at(chooser.targets, chooser.driver.screen, at)?.number == 1
}

// Takes a sitter through glances, a blink, glare and a pause, and has `poll` called all the while.
fn act_out(poll: fn()) {
  for pixel in [upper_left, Position { x: 2112, y: 540 }, lower_right] {
    set_glare(none)
    look_at(pixel)
    for _ in 0..40 { poll() }
    Sitter.blink(100ms)
    for _ in 0..40 { poll() }
    set_glare(:on_axis)
    Pace.wait(200ms)
    for _ in 0..20 { poll() }
  }
}

test "a chooser gives a plain driver's readings and pointer, at its last frames' times" {
  set_time_limit(120s)
  var plain = List<(Reading, Position?, Duration?)>(), reported = copy plain, chosen = List<Int>()
  with Camera, Sitter = Simulator(), Camera, Pace = Pacer() {
    var driver = preset_driver_looking_at(middle)
    act_out(() => {
      reading = driver.poll()
      plain.push((reading, driver.pointer, Pace.times().last()))
    })
  }

  with Camera, Sitter = Simulator(), Camera, Pace = Pacer() {
    targets = [first_target, second_target].map(target => Target { ..target, dwell_time: 100ms })
    var chooser = preset_chooser_looking_at(middle, targets)
    act_out(() => {
      report = chooser.poll()
      reported.push((report.reading, chooser.driver.pointer, report.time))
      if report.chosen is some(number) { chosen.push(number) }
    })
  }

  expect reported == plain and chosen == [1, 2]
}

test "a chooser with no targets has room for little but its driver" {
  chooser = preset_chooser_looking_at(middle, [])
  size = bytes.memory_size(chooser) else panic("a chooser can't be measured")
  expect size < 2 * 96 * 96 + 96 * 96 / 3
}
