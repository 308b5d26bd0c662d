// What the simulated camera sees: one eye, about 60 cm from a 24-inch screen, viewed from below it.

import ../camera { Lamp }
import ./point { Point, origin }

// Sizes are in the sensor's pixels, of which there are about seven to the millimeter.
const pupil_orbit = 36.0  // From the center of the cornea's curve to the pupil.
const iris_radius = 42.0
const reflection_radius = 2.0
const lamp_spacing = Point(9.0, 0.0)  // From the on-axis reflection to the off-axis one.
const opening = Point(100.0, 45.0)    // Half the width and height between the open lids.
const glare_halo = 12.0

// How bright each surface is under either lamp. The sensor saturates at 255.
const skin = 90.0
const sclera = 115.0
const iris = 50.0
const dark_pupil = 6.0
const mirror = 400.0

// A lamp's reflection in eyeglasses. It moves with the head.
pub data Glare { offset: Point = origin, radius: F64 = 20.0 }

pub data Scene {
  head: Point = Point(320.0, 240.0),  // The center of the cornea's curve, on the sensor.
  head_speed: Point = origin,         // In pixels a second.
  gaze: Point = Point(0.5, 0.5),      // From (0, 0) at the screen's top left to (1, 1).
  lid: F64 = 0.0,                     // From 0 for open to 1 for shut.
  pupil_radius: F64 = 14.0,
  bright_pupil: F64 = 150.0,
  daylight: F64 = 15.0,
  on_axis_glare: Glare? = none,
  off_axis_glare: Glare? = none,
}

// Where the pupil's center truly is on the sensor. The camera faces the sitter, so x is mirrored.
pub fn Scene.pupil(self) -> Point {
  sight = Point((0.5 - @gaze.x) * 0.88, (@gaze.y - 1.1) * 0.5)
  @head.plus(sight.times(pupil_orbit / sight.length().hypot(1.0)))
}

// Where a lamp's reflection in the cornea truly is. It doesn't move as the eye turns.
pub fn Scene.reflection(self, lamp: Lamp) -> Point {
  match lamp {
    :on_axis => @head
    :off_axis => @head.plus(lamp_spacing)
  }
}

// A scene under one lamp, with the work that all of a frame's pixels share already done.
pub type LitScene {
  scene: Scene,
  pupil: Point,
  pupil_brightness: F64,
  reflection: Point,
  glare: Glare?,
}

pub fn LitScene.new(scene: Scene, lamp: Lamp) -> LitScene {
  (pupil_brightness, glare) = match lamp {
    :on_axis => (scene.bright_pupil, scene.on_axis_glare)
    :off_axis => (dark_pupil, scene.off_axis_glare)
  }

  LitScene {
    scene,
    pupil: scene.pupil(),
    pupil_brightness,
    reflection: scene.reflection(lamp),
    glare,
  }
}

// How much of the lamp's light reaches a pixel.
pub fn LitScene.light_at(self, pixel: Point) -> F64 {
  face = @face_at(pixel)
  glare = @glare else return face
  beyond = pixel.distance_to(@scene.head.plus(glare.offset)) - glare.radius
  face + blend(mirror, 0.0, beyond / glare_halo)
}

fn LitScene.face_at(self, pixel: Point) -> F64 {
  place = pixel.minus(@scene.head)
  if Point(place.x / opening.x, place.y / opening.y).length() > 1.0 { return skin }

  lid_edge = opening.y * (2.0 * @scene.lid - 1.0)
  shine = blend(mirror, 0.0, pixel.distance_to(@reflection) - reflection_radius)
  blend(skin, @eyeball_at(pixel) + shine, place.y - lid_edge)
}

fn LitScene.eyeball_at(self, pixel: Point) -> F64 {
  // A turned eye's circles look narrower along the way that it has turned.
  turn = @pupil.minus(@scene.head).times(1.0 / pupil_orbit)
  place = pixel.minus(@pupil)
  along = place.x * turn.x + place.y * turn.y
  depth = along / (1.0 - turn.x * turn.x - turn.y * turn.y).sqrt()
  radius = Point(place.length(), depth).length()
  blend(@pupil_brightness, blend(iris, sclera, radius - iris_radius), radius - @scene.pupil_radius)
}

// The brightness at some distance past an edge, which the lens blurs over one unit.
fn blend(inside: F64, outside: F64, distance: F64) -> F64 {
  inside + (outside - inside) * (distance + 0.5).clamp(0.0, 1.0)
}
