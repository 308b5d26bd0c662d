import ../camera { Camera }
import ../simulator { Glare, Scene, Simulator }
import ../tests/helpers/fixtures { HotPixel, Pose, around_eye, examine_painting, examine_scene }
import ./frames { Frames, Lighting }

fn reflection_in(scene: Scene, lamp: Lamp, lighting: Lighting = :alternating) -> Reflection {
  examine_scene(scene, lighting, pair => locate(pair, lamp))
}

test "each lamp's reflection is located to a fraction of a pixel" (pose: Pose, lamp: Lamp) {
  scene = pose.scene()
  truth = scene.reflection(lamp)
  expect reflection_in(scene, lamp) is :spot(place) and place.distance_to(truth) < 0.5
}

test "there's none from a shut eye or an unlit lamp" {
  expect reflection_in(Scene { lid: 1.0 }, each(Lamp.all)) is :absent
  expect reflection_in(Scene {}, :on_axis, :off_axis_only) is :absent
}

test "a large patch or a second spot is glare, for its own lamp alone" {
  scene = Scene {
    off_axis_glare: each(Glare {}, Glare { offset: Point(-30.0, 20.0), radius: 1.0 }),
  }

  expect reflection_in(scene, :off_axis) is :glare
  expect reflection_in(scene, :on_axis) is :spot(_)
}

fn reflection_of_square(side: F64, level: u8) -> Reflection {
  examine_painting(
    at => if 0.0 <= at.x < side and 0.0 <= at.y < side { level } else { 0 },
    pair => locate(pair, :on_axis),
  )
}

test "a reflection nearly saturates, and is small" {
  expect reflection_of_square(4.0, 225) is :absent
  expect reflection_of_square(4.0, 226) is :spot(place)
    and place.distance_to(Point(49.5, 49.5)) < 1e-9
  expect reflection_of_square(each(5.0, 8.0, 9.0), 226) is :glare
}

fn reflection_of_disc(radius: F64) -> Reflection {
  examine_painting(
    at => if at.length() <= radius { 255 } else { 0 },
    pair => locate(pair, :on_axis),
  )
}

test "a round reflection may be five pixels across, and not seven" {
  expect reflection_of_disc(2.5) is :spot(_)
  expect reflection_of_disc(3.0) is :glare
}

test "a hot pixel isn't glare" with Camera = Simulator() {
  var frames = Frames()
  with Camera = HotPixel(272, 240) {
    expect frames.capture(around_eye, :alternating, pair => locate(pair, :on_axis)) is :spot(_)
  }
}
