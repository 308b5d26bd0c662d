// The screen's edges, and changes of its size.

import ../../camera { Camera }
import ../../gaze { Driver, Position, Reading, Screen, preset_driver }
import ../../simulator { Point, Scene, Simulator, Sitter }
import ../../src/screen as screens { unbounded_position_at }
import ../helpers/display { coarse_screen, fine_screen, lower_right, screen, upper_left }
import ../helpers/drivers {
  distance, expect_positions, nine_dot_driver_looking_at, settle, tolerance,
}
import ../helpers/fixtures { PollCount, Pose }
import ../helpers/pacer { Pace, Pacer }
import ../helpers/sitter { look_at, set_glare }

with Camera, Sitter = Simulator()

test "a gaze beyond the screen stops at its edge" {
  var driver = preset_driver()
  look_at(Position { x: 2100, y: -100 })
  expect settle(edit driver) == :position(Position { x: 1919, y: 0 })

  reached = unbounded_position_at(screen, driver.place else panic("no position"))
  expect distance(:position(reached), Position { x: 2100, y: -100 }) <= tolerance
}

test "a new size takes effect at the very next poll, with no frame read and no gap" {
  set_time_limit(120s)
  var driver = nine_dot_driver_looking_at(upper_left)
  frames_read = Camera.capture.calls.size
  driver.set_screen(coarse_screen)
  expect driver.screen == coarse_screen and Camera.capture.calls.size == frames_read
  expect distance(driver.poll(), Position { x: 320, y: 180 }) <= 10.0

  look_at(lower_right)
  expect_positions(edit driver, 99)
  expect distance(driver.poll(), Position { x: 960, y: 540 }) <= 15.0
}

test "a size of another shape fills the same glass" {
  set_time_limit(120s)
  var driver = nine_dot_driver_looking_at(upper_left)
  driver.set_screen(Screen { width: 1024, height: 768 })
  Sitter.set_scene(Scene { gaze: Point(0.25, 0.75) })
  expect_positions(edit driver, 99)
  expect distance(driver.poll(), Position { x: 256, y: 576 }) <= 15.0
}

// The readings of a steady look, a blink, and then a look elsewhere.
fn Driver.follow_blink_and_glance(edit self) -> List<Reading> {
  steady = List.filled_by(200, _ => @poll())
  Sitter.blink(200ms)
  blinking = List.filled_by(200, _ => @poll())
  look_at(lower_right)
  steady + blinking + List.filled_by(200, _ => @poll())
}

test "after a change, the readings are those of a driver that was calibrated at the new size" {
  set_time_limit(120s)
  var driver = nine_dot_driver_looking_at(upper_left)
  driver.set_screen(fine_screen)
  readings = driver.follow_blink_and_glance()
  expect readings.has(:gap(:blink))

  with Camera, Sitter = Simulator() {
    var other = nine_dot_driver_looking_at(upper_left, fine_screen)
    expect other.follow_blink_and_glance() == readings
  }
}

test "a driver with no calibration still has none, and shows its dots at the new size" {
  set_time_limit(120s)
  var driver = Driver(screen), shown = List<(Int, Int)>()
  driver.set_screen(coarse_screen)
  expect settle(edit driver) is :uncalibrated and driver.pointer is none

  driver.calibrate(dot => {
    shown.push((dot.x, dot.y))
    look_at(dot, coarse_screen)
  })

  expect shown == [
    (640, 360),
    (128, 72),
    (640, 72),
    (1152, 72),
    (1152, 360),
    (1152, 648),
    (640, 648),
    (128, 648),
    (128, 360),
  ]
}

test "the pointer keeps its place on the glass through any sizes, even in a blink" {
  look_at(lower_right)
  var driver = preset_driver()
  before = driver.pointer
  Sitter.set_scene(Scene { lid: 1.0 })
  expect driver.poll() == :gap(:blink)

  driver.set_screen(coarse_screen)
  pointer = driver.pointer else panic("no pointer")
  expect distance(:position(pointer), Position { x: 960, y: 540 }) <= 15.0
  expect driver.poll() == :gap(:blink) and driver.pointer == pointer

  driver.set_screen(Screen { width: 1, height: 1 })
  expect driver.pointer == Position { x: 0, y: 0 }
  driver.set_screen(Screen { width: Int.max_value(), height: Int.max_value() })
  driver.set_screen(screen)
  expect driver.pointer == before
}

test "a pointer at the screen's edge is at the edge of every size" {
  look_at(Position { x: 2100, y: -100 })
  var driver = preset_driver()
  size = each(coarse_screen, fine_screen, Screen { width: Int.max_value(), height: 1 })
  driver.set_screen(size)
  edge = Position { x: size.width - 1, y: 0 }
  expect driver.pointer == edge and driver.poll() == :position(edge)
}

type Mishap = nothing | blink | glare | pause | fault

// Some polls at one size.
data Spell { pose: Pose, mishap: Mishap, size: Screen, polls: PollCount }

type Spells = List<Spell> where it.size <= 3

// The size, reading and pointer of each poll, as a new driver goes through the spells.
fn outcomes_of(
  spells: [Spell],
  made_at: Screen,
  size_for: fn(Spell) -> Screen,
) -> List<(Screen, Reading, Position?)> {
  var outcomes = List<(Screen, Reading, Position?)>()
  with Camera, Sitter = Simulator(), Camera, Pace = Pacer() {
    var driver = preset_driver(made_at)
    for spell in spells {
      Sitter.set_scene(spell.pose.scene())
      match spell.mishap {
        :nothing => {}
        :blink => Sitter.blink(20ms)
        :glare => set_glare(:on_axis)
        :pause => Pace.wait(150ms)
        :fault => {
          Camera.capture.answer_next(:failed)
          expect driver.poll() fails :no_frame
        }
      }

      for _ in 0..spell.polls {
        if size_for(spell) != driver.screen { driver.set_screen(size_for(spell)) }
        reading = driver.poll()
        outcomes.push((driver.screen, reading, driver.pointer))
      }
    }
  }

  outcomes
}

test "whatever the sizes and gaps, a driver reports what one that was made at that size does" (
  spells: Spells,
) {
  set_time_limit(120s)
  resized = outcomes_of(spells, screen, spell => spell.size)
  last = spells.last() else return
  for i, expected in outcomes_of(spells, last.size, _ => last.size) {
    if resized[i].0 == last.size { expect resized[i] == expected }
  }
}
