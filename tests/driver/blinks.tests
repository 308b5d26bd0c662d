// A blink is a gap, and doesn't disturb the pointer.

import ../../camera { Camera }
import ../../gaze { Driver, Position, preset_driver }
import ../../simulator { Glare, Point, Scene, Simulator, Sitter }
import ../helpers/display { middle, upper_left }
import ../helpers/drivers {
  distance, expect_gaps, expect_positions_near, nine_dot_driver_looking_at, settle, skip_polls,
  tolerance,
}
import ../helpers/fixtures { HotPixel, Pose }
import ../helpers/sitter { look_at, open_lid, shut_lid }

with Camera, Sitter = Simulator()

test "a blink is one gap, and neither its start nor its end disturbs the pointer" {
  set_time_limit(120s)
  look_at(each(middle, Position { x: 100, y: 100 }, Position { x: 1000, y: 1000 }))
  length = each(100ms, 400ms)
  var driver = preset_driver()
  driver.expect_harmless_blink(length)
}

test "a blink behind either lamp's glare is one gap too" {
  set_time_limit(120s)
  scene = each(Scene { on_axis_glare: Glare {} }, Scene { off_axis_glare: Glare {} })
  var driver = preset_driver()
  Sitter.set_scene(scene)
  expect distance(settle(edit driver), middle) <= tolerance

  // The rested lamp is tried again in the middle of the longer blink.
  driver.expect_harmless_blink(each(100ms, 400ms))
}

test "a lid drags a small pupil's center a little, but not the pointer" {
  set_time_limit(120s)
  var driver = preset_driver()
  pose = Pose { across: 8, down: 8, shift: 14, radius: 8 }
  Sitter.set_scene(Scene { ..pose.scene(), on_axis_glare: Glare {} })
  expect settle(edit driver) is :position(_)
  driver.expect_harmless_blink(each(340ms, 360ms, 380ms))
}

// Has the sitter blink, and expects one gap, with the pointer still on both sides of it.
fn Driver.expect_harmless_blink(edit self, length: Duration) {
  before = @pointer else panic("no pointer")

  Sitter.blink(length)
  var in_gap = List<Bool>()
  for _ in 0..length / 4ms + 12 {
    pointer = @pointer
    reading = @poll()
    in_gap.push(reading == :gap(:blink))
    expect if reading is :gap(:blink) {
      @pointer == pointer
    } else {
      distance(reading, before) <= 8.0
    }
  }

  in_gap.dedup()
  expect in_gap == [false, true, false]
}

test "after a long blink, the pointer comes back to where it stood" {
  set_time_limit(120s)
  (pupil_radius, target) =
    each((18.0, Position { x: 160, y: 420 }), (9.4, Position { x: 326, y: 486 }))

  Sitter.set_scene(Scene { pupil_radius })
  var driver = nine_dot_driver_looking_at(target)
  before = driver.pointer else panic("no pointer")

  Sitter.blink(800ms)
  readings = List.filled_by(300, _ => driver.poll())
  expect readings.any(reading => reading is :gap(_)) and readings.last() is some(:position(_))
  for reading in readings {
    expect reading is :gap(_) or distance(reading, before) <= 5.0
  }
}

test "a hot pixel doesn't pass for a shut eye's reflection, or hinder the search for it" {
  set_time_limit(120s)
  var driver = nine_dot_driver_looking_at(upper_left)
  with Camera = HotPixel(315, 238) {
    skip_polls(edit driver, 50)
    shut_lid()
    expect_gaps(edit driver, :blink, 99)
    expect_gaps(edit driver, :lost, 51)

    Sitter.set_scene(Scene { ..Sitter.scene(), head: Point(120.0, 380.0) })
    open_lid()
    expect_gaps(edit driver, :lost, 11)
    expect_positions_near(edit driver, upper_left, 1)
  }
}
