import ../simulator { Glare, Scene }
import ../tests/helpers/fixtures { Percent, Pose, examine_painting, examine_scene }
import ./frames { Lighting }

// How far the located pupil is from the true one, starting from a seed that's off by `miss`.
fn error_of(scene: Scene, lighting: Lighting, miss: Point = Point(1.0, -1.0)) -> F64? {
  truth = scene.pupil()
  found = try examine_scene(scene, lighting, pair => locate(pair, truth.plus(miss)))
  found.distance_to(truth)
}

test "an open eye's pupil is located to a fraction of a pixel" (pose: Pose, lighting: Lighting) {
  // The two reflections can hide half of the smallest pupil's outline.
  tolerance = if pose.radius == 8 and lighting is :alternating { 1.0 } else { 0.5 }
  expect error_of(pose.scene(), lighting) is some(error) and error < tolerance
}

test "a seed near the edge is enough" {
  expect error_of(Scene {}, each(Lighting.all), Point(-8.0, -6.0)) is some(error) and error < 0.15
}

test "a seed outside the pupil or the window finds nothing" {
  miss = each(Point(-28.0, 0.0), Point(46.0, 0.0), Point(0.0, -500.0), Point(F64.nan(), 0.0))
  expect error_of(Scene {}, each(Lighting.all), miss) is none
}

test "a lid hides the pupil before it drags its center" {
  // The lid touches the pupil at 23%, and has covered a fifth of its height at 30%.
  percent = each(20..60)
  match error_of(Scene { lid: F64(percent) / 100.0 }, each(Lighting.all)) {
    some(error) => expect percent < 30 and error < 0.25
    none => expect percent > 23
  }
}

test "a lid that's as bright as the pupil still hides it" {
  expect error_of(Scene { bright_pupil: 90.0 }, :on_axis_only) is not none
  expect error_of(Scene { bright_pupil: 90.0, lid: 0.33 }, :on_axis_only) is none
}

test "a lid hides any pupil before it drags its center far" (pose: Pose, lighting: Lighting) {
  scene = pose.scene()
  open_error = error_of(scene, lighting) else panic("no pupil")

  // A sliver of two pixels can pass unnoticed, and that's more of a small pupil's outline.
  max_drag = if pose.radius < 10 { 0.75 } else { 0.5 }

  // The simulated lid's edge falls 90 pixels, from 45 above the head.
  pupil_top = scene.pupil().y - scene.pupil_radius - (scene.head.y - 45.0)
  for covered in [0.5, 1.0, 1.5, 2.0, 3.0, 4.0] {
    if error_of(Scene { ..scene, lid: (pupil_top + covered) / 90.0 }, lighting) is some(error) {
      expect error < open_error + max_drag
    }
  }

  expect error_of(Scene { ..scene, lid: (pupil_top + scene.pupil_radius) / 90.0 }, lighting) is none
}

test "the halos of a spot of glare from each lamp are no pupil" {
  scene = Scene {
    lid: 1.0,
    daylight: 0.0,
    on_axis_glare: Glare { radius: 2.0 },
    off_axis_glare: Glare { radius: 0.0 },
  }

  expect examine_scene(scene, :alternating, pair => locate(pair, scene.head)) is none
}

type Share = Int where 0 <= it <= 20

// Glare does the most harm to a small pupil with the reflections on its outline.
test "no faint glare on a pupil's outline drags its center far" (
  across: Share,
  down: Share,
  size: Share,
  strength: Share,
) {
  scene = Scene {
    gaze: Point(0.2 + 0.012 * F64(across), 0.88 - 0.014 * F64(down)),
    pupil_radius: 9.5 - 0.075 * F64(size),
  }

  for direction in directions {
    place = scene.pupil().plus(direction.times(scene.pupil_radius + 2.0))
    glare = Glare { offset: place.minus(scene.head), radius: -1.0 - 0.1 * F64(strength) }
    for glaring in [
      Scene { ..scene, on_axis_glare: glare },
      Scene { ..scene, off_axis_glare: glare },
    ] {
      expect (error_of(glaring, :alternating) else 0.0) < 1.25
    }
  }
}

// Whether a bright ellipse with these two radii is taken for a pupil.
fn passes_for_pupil(across: F64, down: F64) -> Bool {
  examine_painting(
    at => {
      beyond = (Point(at.x / across, at.y / down).length() - 1.0) * down
      u8((150.0 * (0.5 - beyond)).to_int_clamped(0, 150))
    },
    pair => locate(pair, Point(48.0, 48.0)) is not none,
  )
}

test passes_for_pupil {
  4.0, 4.0   => false
  6.1, 6.1   => false
  6.5, 6.5   => true
  8.0, 8.0   => true
  22.0, 22.0 => true
  28.0, 28.0 => false
  16.0, 12.0 => true
  16.0, 10.0 => false
}

// Whether a pupil is located when the part of its outline to the right of `x` is beside a shine.
fn is_located_with_shine_beyond(x: F64) -> Bool {
  examine_painting(
    at => {
      shines = at.x > x and 13.5 < at.length() < 15.0
      if shines { 255 } else { u8((150.0 * (12.5 - at.length())).to_int_clamped(0, 150)) }
    },
    pair => locate(pair, Point(48.0, 48.0)) is not none,
  )
}

test "half of a pupil's outline has to be clear of any shine" {
  expect is_located_with_shine_beyond(5.0)
  expect not is_located_with_shine_beyond(-1.0)
}
