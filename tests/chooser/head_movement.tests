// A moving head makes no wrong choice, and no second one.

import math { tau }
import ../../camera { Camera }
import ../../choosing { Chooser, Target }
import ../../simulator { Point, Scene, Simulator, Sitter }
import ../helpers/choosers {
  choices, expect_no_dwell, first_target, nine_dot_chooser_looking_at, preset_chooser_looking_at,
}
import ../helpers/display { fine_screen, upper_left }
import ../helpers/sitter { set_glare, set_head_speed, stop_head }

with Camera, Sitter = Simulator()

// The choices of some polls, each of which has to be a position within 30 pixels of (480, 270).
fn Chooser.accurate_choices(edit self, polls: Size) -> List<Int> {
  reports = List.filled_by(polls, _ => @poll())
  for report in reports {
    expect report.reading is :position(at)
      and Point.of_pixel(at.x - 480, at.y - 270).length() <= 30.0
  }

  reports.filter_map(report => report.chosen)
}

test "a head movement before glare doesn't choose the neighboring target" {
  set_time_limit(120s)
  speed = each(Point(350.0, 0.0), Point(700.0, 0.0), Point(-700.0, 0.0), Point(0.0, 700.0))
  var chooser = nine_dot_chooser_looking_at(upper_left)
  set_head_speed(speed)
  _ = choices(edit chooser, 60)
  stop_head()
  set_glare(:on_axis)
  _ = choices(edit chooser, 150)

  wanted = Target { number: 1, left: 460, top: 250, width: 40, height: 40 }
  chooser.set_targets([wanted, Target { ..wanted, number: 2, left: 360 }])
  expect chooser.accurate_choices(200) == [1]
}

test "while the head sways, one look at a Next button chooses once" {
  set_time_limit(120s)
  top_speed = each(Point(700.0, 0.0), Point(0.0, 700.0))
  var chooser = nine_dot_chooser_looking_at(upper_left), chosen = List<Int>()
  for i in 0..2500 {
    chooser.set_targets([Target { ..first_target, number: 1 + i / 250 }])
    set_head_speed(top_speed.times((tau * F64(i) / 250.0).cos()))
    chosen += chooser.accurate_choices(1)
  }

  expect chosen == [1]
}

test "a head movement isn't a look away at 3840 by 2160" {
  set_time_limit(120s)
  var chooser = nine_dot_chooser_looking_at(upper_left, fine_screen)
  button = Target { ..first_target, left: 860, top: 490 }
  chooser.set_targets([button])
  expect choices(edit chooser, 200) == [1]

  chooser.set_targets([Target { ..button, number: 2 }])
  set_head_speed(Point(700.0, 0.0))
  expect_no_dwell(edit chooser, 60)
  stop_head()
  expect_no_dwell(edit chooser, 400)
}

test "a swaying head isn't a look away with a dim pupil either" {
  set_time_limit(120s)
  Sitter.set_scene(Scene { bright_pupil: 70.0 })
  var chooser = preset_chooser_looking_at(upper_left, []), chosen = List<Int>()
  for i in 0..500 {
    chooser.set_targets([Target { ..first_target, number: 1 + i / 30, dwell_time: 100ms }])
    set_head_speed(Point(0.0, 700.0 * (tau * F64(i) / 50.0).cos()))
    chosen += choices(edit chooser, 1)
  }

  expect chosen == [1]
}
