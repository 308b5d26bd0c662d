// What a change of size does to targets, a dwell and the wait after a choice.

import ../../camera { Camera }
import ../../choosing { Target }
import ../../gaze { Screen }
import ../../simulator { Point, Simulator, Sitter }
import ../helpers/choosers {
  choices, dwelling_chooser, expect_no_dwell, first_target, positions_to_choose,
  positions_to_choose_with, preset_chooser_looking_at, second_target,
}
import ../helpers/display { coarse_screen, fine_screen, lower_right, middle, screen, upper_left }
import ../helpers/sitter { look_at, look_at_place, open_lid, shut_lid }

with Camera, Sitter = Simulator()

test "the same size before every poll keeps a dwell" {
  var chooser = preset_chooser_looking_at(upper_left)
  expect positions_to_choose_with(edit chooser, polled => polled.set_screen(screen)) == 151
}

const narrower_screen = Screen { width: 1900, height: 1080 }

test "a new size cancels a dwell at once, even if it's changed back before the next poll" {
  var chooser = preset_chooser_looking_at(upper_left)
  expect choices(edit chooser, 100).is_empty() and chooser.dwell()?.gathered == 396_198us
  chooser.set_screen(narrower_screen)
  expect chooser.driver.screen == narrower_screen and chooser.dwell() is none

  if each(false, true) { chooser.set_screen(screen) }
  expect choices(edit chooser, 150).is_empty() and chooser.poll().chosen == 1
}

test "a new size cancels a dwell that a blink is holding" {
  var chooser = dwelling_chooser()
  shut_lid()
  expect chooser.poll().reading == :gap(:blink) and chooser.dwell() is not none
  chooser.set_screen(narrower_screen)
  expect chooser.dwell() is none

  open_lid()
  expect positions_to_choose(edit chooser) == 151
}

test "targets aren't scaled with the size" {
  set_time_limit(120s)
  var chooser = preset_chooser_looking_at(upper_left)
  chooser.set_screen(coarse_screen)
  expect_no_dwell(edit chooser, 500)
  look_at_place(Point(0.375, 0.375))
  expect choices(edit chooser, 200) == [1]
}

test "a target that a smaller size leaves off the screen comes back with the old size" {
  set_time_limit(120s)
  var chooser = preset_chooser_looking_at(upper_left, [second_target])
  chooser.set_screen(coarse_screen)
  look_at(lower_right)
  expect_no_dwell(edit chooser, 500)
  chooser.set_screen(screen)
  expect choices(edit chooser, 150).is_empty() and chooser.poll().chosen == 2
}

test "a target's reach is 30 pixels of the current size" {
  // The look is near (160, 90), where 30 of the old pixels would be 10.
  (left, is_in_reach) = each((180, true), (200, false))
  var chooser = preset_chooser_looking_at(upper_left, [Target { ..first_target, left, top: 40 }])
  chooser.set_screen(Screen { width: 640, height: 360 })
  _ = chooser.poll()
  expect (chooser.dwell() is not none) == is_in_reach
}

// A target that's under the gaze at any size.
const everywhere = Target { number: 9, left: 0, top: 0, width: 10_000, height: 10_000 }

test "a look that chooses a new size doesn't go on to choose what that puts under it" {
  set_time_limit(120s)
  var chooser = preset_chooser_looking_at(upper_left)
  _ = positions_to_choose(edit chooser)
  chooser.set_screen(each(coarse_screen, fine_screen, Screen { width: 1024, height: 768 }))
  chooser.set_targets([everywhere])
  expect_no_dwell(edit chooser, 300)

  look_at(middle)
  expect choices(edit chooser, 200) == [9]
}

test "one look doesn't choose its target again after other sizes, however small" {
  set_time_limit(120s)
  var chooser = preset_chooser_looking_at(upper_left)
  _ = positions_to_choose(edit chooser)
  for size in [coarse_screen, screen, Screen { width: 1, height: 1 }, fine_screen, screen] {
    chooser.set_screen(size)
    expect_no_dwell(edit chooser, 50)
  }
}

test "a look at the pixel that a choice had at the old size is a look away" {
  var chooser = preset_chooser_looking_at(upper_left)
  _ = positions_to_choose(edit chooser)
  chooser.set_screen(coarse_screen)
  chooser.set_targets([Target { ..first_target, number: 9 }])
  look_at_place(Point(0.375, 0.375))
  expect choices(edit chooser, 200) == [9]
}
