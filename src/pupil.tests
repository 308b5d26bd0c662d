import ../simulator { Scene }
import ./fixtures { Percent, Pose, examine_scene }
import ./frames { Lighting }

// How far the located pupil is from the true one, starting from a seed that's off by `miss`.
fn error_of(scene: Scene, lighting: Lighting, miss: Point = Point(1.0, -1.0)) -> F64? {
  truth = scene.pupil()
  found = try examine_scene(scene, lighting, pair => locate(pair, truth.plus(miss)))
  found.distance_to(truth)
}

test "an open eye's pupil is located to a fraction of a pixel" (pose: Pose, lighting: Lighting) {
  // The two reflections can hide half of the smallest pupil's outline.
  tolerance = if pose.radius == 8 and lighting is :alternating { 1.0 } else { 0.5 }
  expect error_of(pose.scene(), lighting) is some(error) and error < tolerance
}

test "a seed near the edge is enough" {
  expect error_of(Scene {}, each(Lighting.all), Point(-8.0, -6.0)) is some(error) and error < 0.15
}

test "a seed outside the pupil or the window finds nothing" {
  miss = each(Point(-28.0, 0.0), Point(46.0, 0.0), Point(0.0, -500.0), Point(F64.nan(), 0.0))
  expect error_of(Scene {}, each(Lighting.all), miss) is none
}

test "a lid hides the pupil before it drags its center" {
  // The lid touches the pupil at 23%, and has covered a fifth of its height at 30%.
  percent = each(20..60)
  match error_of(Scene { lid: F64(percent) / 100.0 }, each(Lighting.all)) {
    some(error) => expect percent < 30 and error < 0.25
    none => expect percent > 23
  }
}

test "a lid that's as bright as the pupil still hides it" {
  expect error_of(Scene { bright_pupil: 90.0 }, :on_axis_only) is not none
  expect error_of(Scene { bright_pupil: 90.0, lid: 0.33 }, :on_axis_only) is none
}
