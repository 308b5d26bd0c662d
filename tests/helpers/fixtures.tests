// Scenes and shortcuts that several modules' tests share.

import ../../camera { Camera, Exposure, Lamp, Pixels, Sensor, Window, window_side }
import ../../simulator { Glare, Scene, Simulator }
import ../../src/calibration { dot_count, dots }
import ../../src/frames { Frames, Lighting, Pair }
import ../../src/point { Point }

// The default head is at (48, 48) of this window, and the pupil is 10 pixels above it.
pub const around_eye = Window { left: 272, top: 192 }

pub fn examine_scene<R: Plain>(scene: Scene, lighting: Lighting, examine: pure fn(Pair) -> R) -> R {
  var frames = Frames()
  with Camera = Simulator(scene) { frames.capture(around_eye, lighting, examine) }
}

// Shows a picture under the on-axis lamp, and black otherwise.
type Painting { picture: Pixels }

Painting is Camera {
  fn sensor(self) -> Sensor { Sensor { width: window_side, height: window_side } }

  fn capture(self, window: Window, lamp: Lamp?, edit pixels: Pixels) -> Camera.capture {
    pixels = if lamp == :on_axis { @picture } else { [[0; window_side]; window_side] }
    :captured(Exposure { window, time: 0s })
  }
}

// Examines a shape that the simulator can't draw. `paint` gets places from the window's center.
pub fn examine_painting<R: Plain>(paint: fn(Point) -> u8, examine: pure fn(Pair) -> R) -> R {
  var picture = [[u8(0); window_side]; window_side], frames = Frames()
  for y in 0..window_side {
    for x in 0..window_side { picture[y][x] = paint(Point.of_pixel(x - 48, y - 48)) }
  }

  with Camera = Painting { picture } {
    frames.capture(Window { left: 0, top: 0 }, :alternating, examine)
  }
}

pub fn offsets_at_dots(offset_for: fn(Point) -> Point) -> [Point; dot_count] {
  var offsets = copy dots
  for edit offset in offsets { offset = offset_for(offset) }
  offsets
}

pub type Percent = Int where 0 <= it <= 100
pub type PollCount = Int where 0 <= it <= 14
pub type PupilRadius = Int where 8 <= it <= 22

// An open eye that looks anywhere on the screen, at any fraction of a pixel.
pub data Pose { across: Percent, down: Percent, shift: Percent, radius: PupilRadius }

pub fn Pose.scene(self) -> Scene {
  Scene {
    head: Point(320.0 + F64(@shift) / 100.0, 240.0 + F64(@shift) / 37.0),
    gaze: Point.of_pixel(@across, @down).times(0.01),
    pupil_radius: F64(@radius),
  }
}

// The same scene with glare from one lamp and not the other, or from neither.
pub fn with_glare(scene: Scene, lamp: Lamp?, glare: Glare = Glare {}) -> Scene {
  Scene {
    ..scene,
    on_axis_glare: if lamp == :on_axis { glare } else { none },
    off_axis_glare: if lamp == :off_axis { glare } else { none },
  }
}

// Has one pixel of the sensor read 255 in every frame.
pub type HotPixel { x: Int, y: Int }

pub fn HotPixel.new(x: Int, y: Int) -> HotPixel { HotPixel { x, y } }

pub HotPixel is Camera {
  forward sensor

  fn capture(self, window: Window, lamp: Lamp?, edit pixels: Pixels) -> Camera.capture {
    answer = Camera.capture(window, lamp, edit pixels)
    (across, down) = (@x - window.left, @y - window.top)
    if 0 <= across < window.width()
        and 0 <= down < window.height()
        and across % window.step == 0
        and down % window.step == 0 {
      pixels[down / window.step][across / window.step] = 255
    }

    answer
  }
}

// Both ways at once, this is 700 pixels a second.
pub type HeadSpeed = Int where -495 <= it <= 495
pub type MoveLength = Int where 2 <= it <= 24

// The head keeps one speed for some samples.
pub data Move { across: HeadSpeed, down: HeadSpeed, samples: MoveLength }

// No more than this keeps the eye on the sensor.
pub type Moves = List<Move> where 1 <= it.size <= 2

pub fn Move.speed(self) -> Point { Point.of_pixel(@across, @down) }
