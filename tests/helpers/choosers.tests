// Makes calibrated choosers, and polls them. The helpers that need a private field are in
// choosing.tests.

import ../../choosing { Chooser, Dwell, Target, chooser_around, is_on_first_target }
import ../../gaze { Position, Screen }
import ./display { middle, screen, upper_left }
import ./drivers { preset_driver_looking_at }
import ./sitter { look_at }

// These are centered on `upper_left` and `lower_right`.
pub const first_target = Target { number: 1, left: 380, top: 220, width: 200, height: 100 }
pub const second_target = Target { number: 2, left: 1340, top: 760, width: 200, height: 100 }

pub const whole_screen = Target {
  number: 1,
  left: 0,
  top: 0,
  width: 1920,
  height: 1080,
  dwell_time: 100ms,
}

// A chooser that has just shown the nine dots, with the sitter looking right at each.
pub fn nine_dot_chooser(size: Screen = screen) -> Chooser {
  var chooser = Chooser(size)
  chooser.calibrate(dot => look_at(dot, size))
  chooser
}

// A chooser that skipped the dots, polled a steady look 150 times, and only then got its targets.
pub fn preset_chooser_looking_at(
  pixel: Position,
  take targets: List<Target> = [first_target, second_target],
) -> Chooser {
  var chooser = chooser_around(preset_driver_looking_at(pixel))
  chooser.set_targets(targets)
  chooser
}

// A chooser that showed the dots, and has just polled a steady look 150 times. The pixel is one of
// the usual screen, whatever the chooser's size.
pub fn nine_dot_chooser_looking_at(pixel: Position, size: Screen = screen) -> Chooser {
  var chooser = nine_dot_chooser(size)
  look_at(pixel)
  _ = choices(edit chooser, 150)
  chooser
}

// A chooser whose sitter has looked at target 1 for 100 positions.
pub fn dwelling_chooser() -> Chooser {
  var chooser = preset_chooser_looking_at(middle), positions = 0
  look_at(upper_left)
  while positions < 100 {
    report = chooser.poll()
    positions += Int(is_on_first_target(chooser, report))
    expect report.chosen is none
    expect chooser.dwell()?.gathered == if positions > 0 { 4002us * (positions - 1) } else { none }
  }

  expect chooser.dwell() == Dwell { target: first_target, gathered: 396_198us }
  chooser
}

// Polls until target 1 is chosen, and returns how many positions were on it.
pub fn positions_to_choose(edit chooser: Chooser) -> Int {
  positions_to_choose_with(edit chooser, _ => {})
}

pub fn positions_to_choose_with(edit chooser: Chooser, before_each_poll: fn(edit Chooser)) -> Int {
  var positions = 0
  for _ in 0..3000 {
    before_each_poll(edit chooser)
    report = chooser.poll()
    positions += Int(is_on_first_target(chooser, report))
    if report.chosen is some(number) {
      expect number == 1 and chooser.dwell() is none
      return positions
    }
  }

  panic("nothing was chosen")
}

pub fn choices(edit chooser: Chooser, polls: Size) -> List<Int> {
  List.filled_by(polls, _ => chooser.poll()).filter_map(report => report.chosen)
}

pub fn expect_no_dwell(edit chooser: Chooser, polls: Size) {
  for _ in 0..polls {
    expect chooser.poll().chosen is none and chooser.dwell() is none
  }
}
