import ../simulator { Scene }
import ../tests/helpers/fixtures { Pose, examine_scene }
import ./frames { Lighting }

test "the highest peak is in the pupil, and it's the only one" {
  scene = Scene { gaze: each(Point(0.0, 0.0), Point(0.5, 1.0)), pupil_radius: each(8.0, 22.0) }
  lighting = each(Lighting.all)
  peak = examine_scene(scene, lighting, pair => highest(pair, [])) else panic("no peak")
  expect peak.distance_to(scene.pupil()) < scene.pupil_radius
  expect examine_scene(scene, :alternating, pair => highest(pair, [scene.pupil()])) is none
}

test "a shut eye has no peak" {
  expect examine_scene(Scene { lid: 1.0 }, each(Lighting.all), pair => highest(pair, [])) is none
}

test "a peak is a good seed, even with a reflection by the pupil's edge" (
  pose: Pose,
  lighting: Lighting,
) {
  found = examine_scene(pose.scene(), lighting, pair => pupil.locate(pair, try highest(pair, [])))
  expect found is not none
}

test "a peak beside a reflection is a good seed for a pupil that's turned away" {
  scene = Pose { across: 16, down: 27, shift: 6, radius: 17 }.scene()
  expect examine_scene(scene, :alternating, pair => pupil.locate(pair, try highest(pair, [])))
    is not none
}
