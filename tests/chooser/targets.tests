// Replacing the list of targets, and which of them a look is on.

import ../../camera { Camera }
import ../../choosing { Chooser, Target }
import ../../gaze { Position }
import ../../simulator { Glare, Point, Scene, Simulator, Sitter }
import ../helpers/choosers {
  choices, dwelling_chooser, expect_no_dwell, first_target, nine_dot_chooser, positions_to_choose,
  positions_to_choose_with, preset_chooser_looking_at, second_target,
}
import ../helpers/display { middle, screen, upper_left }
import ../helpers/sitter { look_at, look_at_place }

with Camera, Sitter = Simulator()

test "the same list before every poll keeps a dwell" {
  var chooser = preset_chooser_looking_at(middle)
  look_at(upper_left)
  expect positions_to_choose_with(edit chooser, polled => polled.set_targets([
    first_target,
    second_target,
  ])) == 151
}

test "a refused list changes nothing" {
  var chooser = dwelling_chooser()
  seven = Target { ..second_target, number: 7 }
  expect chooser.set_targets([seven, seven]) fails :repeated_number(7)
  expect chooser.set_targets([Target { ..seven, width: 0 }]) fails :too_small(7)
  for dwell_time in [99ms, 10_001ms] {
    expect chooser.set_targets([Target { ..seven, dwell_time }]) fails :dwell_time_out_of_range(7)
  }

  expect positions_to_choose(edit chooser) == 151 - 100
}

test "a new list keeps a dwell only if its target is unchanged" {
  var chooser = dwelling_chooser()
  chooser.set_targets([Target { ..second_target, number: 3 }, first_target])
  expect chooser.dwell()?.gathered == 396_198us

  chooser.set_targets([
    each(
      Target { ..first_target, number: 4 },
      Target { ..first_target, height: 101 },
      Target { ..first_target, dwell_time: 601ms },
    ),
  ])
  expect chooser.dwell() is none

  // The dwell doesn't come back with its target, even before the next poll.
  chooser.set_targets([first_target])
  expect positions_to_choose(edit chooser) == 151
}

test "a target that moves by a pixel starts its dwell again" {
  var chooser = dwelling_chooser()
  chooser.set_targets([Target { ..first_target, left: 381 }, second_target])
  expect positions_to_choose(edit chooser) == 151
}

const edge_target = Target { number: 1, left: 1820, top: 490, width: 100, height: 100 }

test "a look well past the screen doesn't choose a target at its edge" {
  set_time_limit(120s)
  var chooser = preset_chooser_looking_at(middle, [edge_target])
  look_at_place(Point(1.1, 0.5))
  expect choices(edit chooser, 500).is_empty()
  expect chooser.driver.pointer is some(pointer) and pointer.x == 1919 and 490 <= pointer.y < 590

  look_at_place(Point(0.98, 0.5))
  expect choices(edit chooser, 200) == [1]

  // It's a look away too, though the pointer moves less than 50 pixels.
  look_at_place(Point(1.1, 0.5))
  expect choices(edit chooser, 50).is_empty()
  look_at_place(Point(0.98, 0.5))
  expect choices(edit chooser, 200) == [1]
}

test "no look chooses a target that's just off the screen" {
  var chooser = preset_chooser_looking_at(middle, [Target { ..edge_target, left: 1920 }])
  look_at_place(Point(each(0.98, 1.0, 1.03, 1.1), 0.5))
  expect_no_dwell(edit chooser, 200)
}

test "targets of 40 pixels, 100 apart, are chosen in turn, in a corner" {
  set_time_limit(120s)
  (pupil_radius, glare) = each((14.0, none), (22.0, some(Glare {})))
  Sitter.set_scene(Scene { pupil_radius })
  var chooser = nine_dot_chooser()
  Sitter.set_scene(Scene { ..Sitter.scene(), on_axis_glare: glare })

  var targets = List<Target>()
  for number, (left, top) in [(1760, 120), (1860, 120), (1860, 20), (1760, 20)] {
    targets.push(Target { number, left, top, width: 40, height: 40 })
  }

  chooser.set_targets(targets)
  for target in targets {
    look_at(Position { x: target.left + 20, y: target.top + 20 })
    expect choices(edit chooser, 200) == [target.number]
  }
}

test "a list of thousands of targets is accepted, and the right one is chosen" {
  var targets = List.filled_by(5000, i => Target { ..second_target, number: 2 + i, left: i % 1000 })
  targets.insert(2500, first_target)
  var chooser = preset_chooser_looking_at(middle, targets)
  look_at(upper_left)
  expect positions_to_choose(edit chooser) == 151
}

// Expects a look to choose target 4, which is in the middle of nine squares around that pixel.
fn Chooser.expect_middle_square(edit self, pixel: Position, side: Int, apart: Int) {
  look_at(pixel)
  _ = choices(edit self, 150)
  @set_targets(List.filled_by(9, number => {
    left = pixel.x + (number % 3 - 1) * apart - side / 2
    top = pixel.y + (number / 3 - 1) * apart - side / 2
    Target { number, left, top, width: side, height: side }
  }))

  expect choices(edit self, 200) == [4]
}

test "the targets that README.md advises allow for a wide pupil, in a top corner" {
  set_time_limit(120s)
  Sitter.set_scene(Scene { pupil_radius: 22.0 })
  var chooser = nine_dot_chooser()
  Sitter.set_scene(Scene { pupil_radius: 14.0 })
  chooser.expect_middle_square(Position { x: 1860, y: 43 }, side: 60, apart: 120)
}

test "the targets that README.md advises allow for a speck by the only usable reflection" {
  set_time_limit(120s)
  var chooser = nine_dot_chooser()
  speck = Glare { offset: Point(1.5, -1.5), radius: -2.5 }
  Sitter.set_scene(Scene { on_axis_glare: speck, off_axis_glare: Glare {} })
  chooser.expect_middle_square(Position { x: 430, y: 320 }, side: 60, apart: 120)
}

test "the targets that README.md advises allow for a look beside a corner dot" {
  set_time_limit(120s)
  var chooser = Chooser(screen)
  corner = Position { x: 192, y: 108 }
  chooser.calibrate(dot => look_at(if dot == corner { Position { x: 292, y: 108 } } else { dot }))
  chooser.expect_middle_square(corner, side: 120, apart: 180)
}
