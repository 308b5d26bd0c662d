import bytes
import math { tau }
import ./simulator { Point, Scene, Simulator, Sitter }
import ./tests/helpers/choosers {
  choices, dwelling_chooser, expect_no_dwell, first_target, nine_dot_chooser_looking_at,
  positions_to_choose, positions_to_choose_with, preset_chooser_looking_at, second_target,
}
import ./tests/helpers/display {
  coarse_screen, fine_screen, lower_right, middle, screen, upper_left,
}
import ./tests/helpers/drivers { preset_driver_looking_at }
import ./tests/helpers/pacer { Pace, Pacer }
import ./tests/helpers/sitter {
  look_at, look_at_place, open_lid, set_glare, set_head_speed, shut_lid, stop_head,
}

with Camera, Sitter = Simulator()

pub fn chooser_around(take driver: Driver) -> Chooser { Chooser { driver } }

// Whether a poll gave a position on target 1, wherever the list has put it.
pub fn is_on_first_target(chooser: Chooser, report: Report) -> Bool {
  :position(at) = report.reading else return false
  target_at(chooser.targets, chooser.driver.screen, at)?.number == 1
}

// Takes a sitter through glances, a blink, glare and a pause, and has `poll` called all the while.
fn act_out(poll: fn()) {
  for pixel in [upper_left, Position { x: 2112, y: 540 }, lower_right] {
    set_glare(none)
    look_at(pixel)
    for _ in 0..40 { poll() }
    Sitter.blink(100ms)
    for _ in 0..40 { poll() }
    set_glare(:on_axis)
    Pace.wait(200ms)
    for _ in 0..20 { poll() }
  }
}

test "a chooser gives a plain driver's readings and pointer, at its last frames' times" {
  set_time_limit(120s)
  var plain = List<(Reading, Position?, Duration?)>(), reported = copy plain, chosen = List<Int>()
  with Camera, Sitter = Simulator(), Camera, Pace = Pacer() {
    var driver = preset_driver_looking_at(middle)
    act_out(() => {
      reading = driver.poll()
      plain.push((reading, driver.pointer, Pace.times().last()))
    })
  }

  with Camera, Sitter = Simulator(), Camera, Pace = Pacer() {
    targets = [first_target, second_target].map(target => Target { ..target, dwell_time: 100ms })
    var chooser = preset_chooser_looking_at(middle, targets)
    act_out(() => {
      report = chooser.poll()
      reported.push((report.reading, chooser.driver.pointer, report.time))
      if report.chosen is some(number) { chosen.push(number) }
    })
  }

  expect reported == plain and chosen == [1, 2]
}

test "a chooser with no targets has room for little but its driver" {
  chooser = preset_chooser_looking_at(middle, [])
  size = bytes.memory_size(chooser) else panic("a chooser can't be measured")
  expect size < 2 * 96 * 96 + 96 * 96 / 3
}

test "the same size before every poll keeps a dwell" {
  var chooser = preset_chooser_looking_at(upper_left)
  expect positions_to_choose_with(edit chooser, polled => polled.set_screen(screen)) == 151
}

const narrower_screen = Screen { width: 1900, height: 1080 }

test "a new size cancels a dwell at once, even if it's changed back before the next poll" {
  var chooser = preset_chooser_looking_at(upper_left)
  expect choices(edit chooser, 100).is_empty() and chooser.dwell()?.gathered == 396_198us
  chooser.set_screen(narrower_screen)
  expect chooser.driver.screen == narrower_screen and chooser.dwell() is none

  if each(false, true) { chooser.set_screen(screen) }
  expect choices(edit chooser, 150).is_empty() and chooser.poll().chosen == 1
}

test "a new size cancels a dwell that a blink is holding" {
  var chooser = dwelling_chooser()
  shut_lid()
  expect chooser.poll().reading == :gap(:blink) and chooser.dwell() is not none
  chooser.set_screen(narrower_screen)
  expect chooser.dwell() is none

  open_lid()
  expect positions_to_choose(edit chooser) == 151
}

test "targets aren't scaled with the size" {
  set_time_limit(120s)
  var chooser = preset_chooser_looking_at(upper_left)
  chooser.set_screen(coarse_screen)
  expect_no_dwell(edit chooser, 500)
  look_at_place(Point(0.375, 0.375))
  expect choices(edit chooser, 200) == [1]
}

test "a target that a smaller size leaves off the screen comes back with the old size" {
  set_time_limit(120s)
  var chooser = preset_chooser_looking_at(upper_left, [second_target])
  chooser.set_screen(coarse_screen)
  look_at(lower_right)
  expect_no_dwell(edit chooser, 500)
  chooser.set_screen(screen)
  expect choices(edit chooser, 150).is_empty() and chooser.poll().chosen == 2
}

test "a target's reach is 30 pixels of the current size" {
  // The look is near (160, 90), where 30 of the old pixels would be 10.
  (left, is_in_reach) = each((180, true), (200, false))
  var chooser = preset_chooser_looking_at(upper_left, [Target { ..first_target, left, top: 40 }])
  chooser.set_screen(Screen { width: 640, height: 360 })
  _ = chooser.poll()
  expect (chooser.dwell() is not none) == is_in_reach
}

// A target that's under the gaze at any size.
const everywhere = Target { number: 9, left: 0, top: 0, width: 10_000, height: 10_000 }

test "a look that chooses a new size doesn't go on to choose what that puts under it" {
  set_time_limit(120s)
  var chooser = preset_chooser_looking_at(upper_left)
  _ = positions_to_choose(edit chooser)
  chooser.set_screen(each(coarse_screen, fine_screen, Screen { width: 1024, height: 768 }))
  chooser.set_targets([everywhere])
  expect_no_dwell(edit chooser, 300)

  look_at(middle)
  expect choices(edit chooser, 200) == [9]
}

test "one look doesn't choose its target again after other sizes, however small" {
  set_time_limit(120s)
  var chooser = preset_chooser_looking_at(upper_left)
  _ = positions_to_choose(edit chooser)
  for size in [coarse_screen, screen, Screen { width: 1, height: 1 }, fine_screen, screen] {
    chooser.set_screen(size)
    expect_no_dwell(edit chooser, 50)
  }
}

test "a look at the pixel that a choice had at the old size is a look away" {
  var chooser = preset_chooser_looking_at(upper_left)
  _ = positions_to_choose(edit chooser)
  chooser.set_screen(coarse_screen)
  chooser.set_targets([Target { ..first_target, number: 9 }])
  look_at_place(Point(0.375, 0.375))
  expect choices(edit chooser, 200) == [9]
}

// The choices of some polls, each of which has to be a position within 30 pixels of (480, 270).
fn Chooser.accurate_choices(edit self, polls: Size) -> List<Int> {
  reports = List.filled_by(polls, _ => @poll())
  for report in reports {
    expect report.reading is :position(at)
      and Point.of_pixel(at.x - 480, at.y - 270).length() <= 30.0
  }

  reports.filter_map(report => report.chosen)
}

test "a head movement before glare doesn't choose the neighboring target" {
  set_time_limit(120s)
  speed = each(Point(350.0, 0.0), Point(700.0, 0.0), Point(-700.0, 0.0), Point(0.0, 700.0))
  var chooser = nine_dot_chooser_looking_at(upper_left)
  set_head_speed(speed)
  _ = choices(edit chooser, 60)
  stop_head()
  set_glare(:on_axis)
  _ = choices(edit chooser, 150)

  wanted = Target { number: 1, left: 460, top: 250, width: 40, height: 40 }
  chooser.set_targets([wanted, Target { ..wanted, number: 2, left: 360 }])
  expect chooser.accurate_choices(200) == [1]
}

test "while the head sways, one look at a Next button chooses once" {
  set_time_limit(120s)
  top_speed = each(Point(700.0, 0.0), Point(0.0, 700.0))
  var chooser = nine_dot_chooser_looking_at(upper_left), chosen = List<Int>()
  for i in 0..2500 {
    chooser.set_targets([Target { ..first_target, number: 1 + i / 250 }])
    set_head_speed(top_speed.times((tau * F64(i) / 250.0).cos()))
    chosen += chooser.accurate_choices(1)
  }

  expect chosen == [1]
}

test "a head movement isn't a look away at 3840 by 2160" {
  set_time_limit(120s)
  var chooser = nine_dot_chooser_looking_at(upper_left, fine_screen)
  button = Target { ..first_target, left: 860, top: 490 }
  chooser.set_targets([button])
  expect choices(edit chooser, 200) == [1]

  chooser.set_targets([Target { ..button, number: 2 }])
  set_head_speed(Point(700.0, 0.0))
  expect_no_dwell(edit chooser, 60)
  stop_head()
  expect_no_dwell(edit chooser, 400)
}

test "a swaying head isn't a look away with a dim pupil either" {
  set_time_limit(120s)
  Sitter.set_scene(Scene { bright_pupil: 70.0 })
  var chooser = preset_chooser_looking_at(upper_left, []), chosen = List<Int>()
  for i in 0..500 {
    chooser.set_targets([Target { ..first_target, number: 1 + i / 30, dwell_time: 100ms }])
    set_head_speed(Point(0.0, 700.0 * (tau * F64(i) / 50.0).cos()))
    chosen += choices(edit chooser, 1)
  }

  expect chosen == [1]
}
