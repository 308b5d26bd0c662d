// What glare and hot pixels do to the pointer.

import ../../camera { Camera, Lamp }
import ../../gaze { Position, preset_driver }
import ../../simulator { Glare, Point, Scene, Simulator, Sitter }
import ../helpers/display { middle, upper_left }
import ../helpers/drivers {
  distance, expect_gaps, expect_positions, expect_positions_near, nine_dot_driver,
  nine_dot_driver_looking_at, skip_polls, tolerance,
}
import ../helpers/fixtures { HotPixel }
import ../helpers/sitter { look_at, look_at_place, set_glare }

with Camera, Sitter = Simulator()

test "a speck of glare that touches a reflection doesn't throw the pointer" {
  var driver = preset_driver()
  target = Position { x: 400, y: 200 }
  Sitter.set_scene(Scene { on_axis_glare: Glare { offset: Point(2.0, 3.0), radius: 0.5 } })
  look_at(target)
  skip_polls(edit driver, 60)
  expect distance(driver.poll(), target) <= tolerance
}

test "under glare, a hot pixel by the other lamp's reflection doesn't stop the pointer" {
  set_time_limit(120s)
  var driver = nine_dot_driver_looking_at(middle)
  Sitter.set_scene(Scene { off_axis_glare: Glare {} })

  // The second of these touches the reflection.
  with Camera = each(HotPixel(317, 237), HotPixel(323, 241)) {
    expect_positions_near(edit driver, middle, 2500)
  }
}

test "faint glare that hides the pupil only at times doesn't keep an open eye in a blink" {
  set_time_limit(120s)
  var driver = preset_driver()
  target = Position { x: 1050, y: 255 }
  glare = Glare { offset: Point(-6.0, -14.2), radius: -3.6 }
  Sitter.set_scene(Scene { off_axis_glare: glare, pupil_radius: 10.4 })
  look_at(target)
  skip_polls(edit driver, 500)
  for _ in 0..130 { expect distance(driver.poll(), target) <= tolerance }
}

test "faint glare or a resting lid on a small pupil's rim does no more than README.md says" {
  set_time_limit(120s)
  glare = Glare { offset: Point(13.4, -6.9), radius: -1.1 }

  // The last lid covers nearly two pixels, which may be more than a sliver.
  (scene, limit, may_hide) = each(
    (Scene { pupil_radius: 8.8, gaze: Point(0.42, 0.72), off_axis_glare: glare }, 70.0, false),
    (Scene { pupil_radius: 8.8, gaze: Point(0.268, 0.156), lid: 0.256 }, 50.0, false),
    (Scene { pupil_radius: 8.8, gaze: Point(0.268, 0.156), lid: 0.263 }, 50.0, true),
  )

  Sitter.set_scene(Scene { pupil_radius: scene.pupil_radius })
  var driver = nine_dot_driver()
  look_at_place(scene.gaze)
  expect_positions(edit driver, 150)
  before = driver.pointer else panic("no pointer")

  Sitter.set_scene(scene)
  readings = List.filled_by(500, _ => driver.poll()).filter(reading => reading is :position(_))
  expect may_hide or not readings.is_empty()
  expect readings.all(reading => distance(reading, before) <= limit)
}

test "under glare, a speck by the other lamp's reflection leaves the pointer within 55 pixels" {
  set_time_limit(120s)
  target = Position { x: 430, y: 320 }
  var driver = nine_dot_driver_looking_at(target)
  set_glare(:off_axis)
  skip_polls(edit driver, 200)

  speck = Glare { offset: Point(1.5, -1.5), radius: -2.5 }
  Sitter.set_scene(Scene { ..Sitter.scene(), on_axis_glare: speck })
  readings = List.filled_by(500, _ => driver.poll())
  expect readings.all(reading => reading is :gap(_) or distance(reading, target) <= 55.0)
  expect readings.last() is some(:position(_))
}

test "glare that moves to the only lamp that a sitter was seen under is a gap, until it clears" {
  set_time_limit(120s)
  (first, second) = each((Lamp.on_axis, Lamp.off_axis), (Lamp.off_axis, Lamp.on_axis))
  set_glare(first)
  var driver = nine_dot_driver_looking_at(upper_left)
  set_glare(second)
  expect_gaps(edit driver, :glare, 200)

  set_glare(none)
  skip_polls(edit driver, 149)
  expect_positions(edit driver, 1)

  set_glare(second)
  expect_positions_near(edit driver, upper_left, 200)
}
