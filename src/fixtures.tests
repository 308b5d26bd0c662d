// Scenes and shortcuts that several modules' tests share.

import ../camera { Camera, Window }
import ../simulator { Scene, Simulator }
import ./calibration { dot_count, dots }
import ./frames { Frames, Lighting, Pair }
import ./point { Point }

// The default head is at (48, 48) of this window, and the pupil is 10 pixels above it.
pub const around_eye = Window { left: 272, top: 192 }

pub fn examine_scene<R: Plain>(scene: Scene, lighting: Lighting, examine: pure fn(Pair) -> R) -> R {
  var frames = Frames()
  with Camera = Simulator(scene) { frames.capture(around_eye, lighting, examine) }
}

pub fn offsets_at_dots(offset_for: fn(Point) -> Point) -> [Point; dot_count] {
  var offsets = copy dots
  for edit offset in offsets { offset = offset_for(offset) }
  offsets
}

pub type Percent = Int where 0 <= it <= 100
pub type PupilRadius = Int where 8 <= it <= 22

// An open eye that looks anywhere on the screen, at any fraction of a pixel.
pub data Pose { across: Percent, down: Percent, shift: Percent, radius: PupilRadius }

pub fn Pose.scene(self) -> Scene {
  Scene {
    head: Point(320.0 + F64(@shift) / 100.0, 240.0 + F64(@shift) / 37.0),
    gaze: Point.of_pixel(@across, @down).times(0.01),
    pupil_radius: F64(@radius),
  }
}
