// What the driver needs of the hardware: a sensor that reads windows, and two infrared lamps.

pub module

// A frame holds at most this many samples each way.
pub const window_side = 96

// Sensors address their pixels with 16-bit registers.
pub type Coordinate = Int where 0 <= it <= 65_535
pub type SensorSide = Int where window_side <= it <= 65_535

// With a longer step, the smallest pupil could fall between the samples.
pub const max_step = 8

pub type Step = Int where 1 <= it <= max_step
pub type SampleCount = Int where 1 <= it <= window_side

pub data Sensor { width: SensorSide, height: SensorSide }

// A rectangle of the sensor, in which every `step`th pixel of every `step`th row is a sample.
pub data Window {
  left: Coordinate,
  top: Coordinate,
  columns: SampleCount = window_side,
  rows: SampleCount = window_side,
  step: Step = 1,
}

// How many of the sensor's pixels the window spans, from its first sample to its last.
pub fn Window.width(self) -> Int { (@columns - 1) * @step + 1 }
pub fn Window.height(self) -> Int { (@rows - 1) * @step + 1 }

pub fn Sensor.contains(self, window: Window) -> Bool {
  window.left + window.width() <= @width and window.top + window.height() <= @height
}

// The lamp on the lens's axis lights up the retina, so the pupil is bright. The other leaves it
// dark.
pub type Lamp = on_axis | off_axis

// A window's samples, as `pixels[row][column]`.
pub type Pixels = [[u8; window_side]; window_side]

// Where a frame was really read, and when, by a clock that keeps running and never goes back. Many
// sensors move their window a frame or two late, so it may not be the window that was asked for.
pub data Exposure { window: Window, time: Duration }

pub port Camera {
  sensor() readonly -> Sensor

  // Reads one frame into `pixels`, with that lamp lit, or with neither.
  capture(window: Window, lamp: Lamp?, edit pixels: Pixels) within 1s -> captured(Exposure) | failed
}
