// However slowly the positions come, a dwell takes eight of them.

import ../../camera { Camera }
import ../../choosing { Chooser, Target, chooser_around }
import ../../gaze { Position, preset_driver }
import ../../simulator { Point, Simulator, Sitter }
import ../helpers/choosers {
  choices, first_target, nine_dot_chooser, nine_dot_chooser_looking_at, positions_to_choose,
  positions_to_choose_with, preset_chooser_looking_at, whole_screen,
}
import ../helpers/display { lower_right, middle, upper_left }
import ../helpers/fixtures { Percent }
import ../helpers/pacer { Pace, Pacer, frame_time }
import ../helpers/sitter { look_at, look_at_place, open_lid, shut_lid }

with Camera, Sitter = Simulator()

test "with 50 ms before each poll, the 13th position chooses" with Camera, Pace = Pacer() {
  var chooser = preset_chooser_looking_at(middle)
  look_at(upper_left)
  expect positions_to_choose_with(edit chooser, _ => Pace.wait(50ms)) == 13
}

test "at 60 ms a frame, the 8th position chooses" with Camera, Pace = Pacer() {
  var chooser = preset_chooser_looking_at(middle)
  Pace.slow_by(60ms - frame_time)
  look_at(upper_left)
  expect positions_to_choose(edit chooser) == 8
}

// The choices of some polls, with a wait before each.
fn Chooser.slow_choices(edit self, polls: Size, wait: Duration) -> List<Int> {
  var chosen = List<Int>()
  for _ in 0..polls {
    Pace.wait(wait)
    chosen += choices(edit self, 1)
  }

  chosen
}

test "slow polls choose no target that the gaze jumped over, or had left"
    with Camera, Pace = Pacer() {
  set_time_limit(120s)
  var chooser = nine_dot_chooser()
  look_at(Position { x: 200, y: 540 })
  _ = chooser.slow_choices(20, 46ms)
  chooser.set_targets([
    Target { number: 1, left: 560, top: 440, width: 800, height: 200, dwell_time: 100ms },
  ])
  look_at(Position { x: 1720, y: 540 })
  expect chooser.slow_choices(40, 46ms).is_empty()

  look_at(upper_left)
  _ = chooser.slow_choices(20, 90ms)
  look_at(lower_right)
  chooser.set_targets([
    Target { number: 2, left: 380, top: 170, width: 200, height: 200, dwell_time: 250ms },
  ])
  expect chooser.slow_choices(40, 90ms).is_empty()
}

test "a dwell takes eight positions, and its time stops at the dwell time"
    with Camera, Pace = Pacer() {
  (wait, dwell_time, polls) = each((46ms, 100ms, 8), (0ms, 100ms, 26), (90ms, 600ms, 8))
  var chooser = preset_chooser_looking_at(upper_left, [])
  _ = chooser.slow_choices(20, wait)
  chooser.set_targets([Target { ..first_target, dwell_time }])
  for earlier in 0..polls - 1 {
    expect chooser.slow_choices(1, wait).is_empty()
    expect chooser.dwell()?.gathered == min((wait + frame_time * 2) * earlier, dwell_time)
  }

  expect chooser.slow_choices(1, wait) == [1]
}

type WaitMs = Int where 0 <= it <= 97
type DwellMs = Int where 100 <= it <= 700
type Delay = Int where 0 <= it <= 7

// The target reaches nearly to the new look, so the positions that trail the eye are on it.
test "at any pace, no target is chosen by a look that had ended, or by a jump over it" (
  wait: WaitMs,
  dwell: DwellMs,
  from: Percent,
  polls_before_target: Delay,
) with Camera, Pace = Pacer() {
  set_time_limit(120s)
  look_at_place(Point(0.008 * F64(from), 0.5))
  var chooser = chooser_around(preset_driver())
  look_at_place(Point(0.95, 0.5))
  _ = chooser.slow_choices(polls_before_target, 1ms * wait)

  chooser.set_targets([Target { ..whole_screen, left: 200, width: 1500, dwell_time: 1ms * dwell }])
  expect chooser.slow_choices(12, 1ms * wait).is_empty() and chooser.dwell() is none
}

test "a blink holds a slow dwell's count, so its eighth position still chooses"
    with Camera, Pace = Pacer() {
  set_time_limit(120s)
  var chooser = nine_dot_chooser_looking_at(upper_left)
  _ = chooser.slow_choices(20, 46ms)
  chooser.set_targets([Target { ..first_target, dwell_time: 100ms }])
  expect chooser.slow_choices(5, 46ms).is_empty()

  shut_lid()
  for poll in 0..2 + 11 + 3 {
    if poll == 2 { open_lid() }
    Pace.wait(46ms)
    report = chooser.poll()
    expect if poll < 2 + 11 {
      report.reading == :gap(:blink)
    } else {
      report.reading is :position(_)
    }

    expect report.chosen == if poll == 2 + 11 + 2 { 1 } else { none }
  }
}
