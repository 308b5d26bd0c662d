// The pointer stays on the look while the head moves, and after it stops.

import ../../camera { Camera, Lamp }
import ../../gaze { Driver, Position, preset_driver }
import ../../simulator { Glare, Point, Scene, Simulator, Sitter }
import ../helpers/display { middle, screen, upper_left }
import ../helpers/drivers {
  distance, expect_positions, expect_positions_near, settle, skip_polls, tolerance,
}
import ../helpers/fixtures { Moves, Pose }
import ../helpers/pacer { Pace, Pacer }
import ../helpers/sitter { look_at, set_glare, set_head_speed, stop_head }

with Camera, Sitter = Simulator()

test "the pointer stays put as the head shifts and the lamps switch" {
  var driver = preset_driver()
  for scene in [Scene {}, Scene { on_axis_glare: Glare {} }, Scene { off_axis_glare: Glare {} }] {
    Sitter.set_scene(Scene { ..scene, head: Sitter.scene().head, head_speed: Point(70.0, -40.0) })
    for _ in 0..40 { expect distance(driver.poll(), middle) <= tolerance }
  }
}

type ShortWait = Int where 0 <= it <= 4

test "no head movement passes for a look away, or leaves the pointer off under either glare" (
  pose: Pose,
  moves: Moves,
  wait: ShortWait,
  glaring_lamp: Lamp?,
) with Camera, Pace = Pacer() {
  set_time_limit(120s)
  Sitter.set_scene(pose.scene())
  var driver = preset_driver(), seen = List<Position>()
  for move in moves {
    for _ in 0..move.samples {
      // The simulated head only moves during frames, so it's moved through the wait here.
      Pace.wait(1ms * wait)
      head = Sitter.scene().head.plus(move.speed().times(F64(wait) / 1000.0))
      Sitter.set_scene(Scene { ..Sitter.scene(), head, head_speed: move.speed() })
      if driver.poll() is :position(at) { seen.push(at) }
    }
  }

  expect seen.all(first => seen.all(second => distance(:position(first), second) <= 50.0))

  stop_head()
  var still = preset_driver()
  set_glare(glaring_lamp)
  :position(usual) = settle(edit still) else panic("no position")
  expect distance(settle(edit driver), usual) <= tolerance
}

test "a head movement doesn't spoil a calibration that follows it under glare" {
  set_time_limit(120s)
  var driver = Driver(screen)
  skip_polls(edit driver, 150)
  set_head_speed(Point(500.0, 0.0))
  skip_polls(edit driver, 60)
  stop_head()
  set_glare(:on_axis)
  driver.calibrate(look_at)

  set_glare(none)
  look_at(upper_left)
  expect_positions(edit driver, 149)
  expect_positions_near(edit driver, upper_left, 2900 - 149)
}

test "a reflection that's half off the sensor doesn't throw the pointer" {
  var driver = preset_driver()
  target = Position { x: 960, y: 108 }
  look_at(target)

  // The head sinks until its reflections have left the sensor, while the pupil is still on it.
  Sitter.set_scene(Scene { ..Sitter.scene(), head: Point(320.0, 470.0), pupil_radius: 12.0 })
  skip_polls(edit driver, 110)
  expect distance(settle(edit driver), target) <= tolerance

  set_head_speed(Point(0.0, 40.0))
  for _ in 0..80 {
    reading = driver.poll()
    expect reading is :gap(_) or distance(reading, target) <= tolerance
  }
}
