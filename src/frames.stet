// The driver's only two buffers of pixels. Other modules see them through a Pair, which can exist
// only while both hold the same window.

import ../camera { Camera, Exposure, Lamp, Pixels, Window, window_side }
import ./point { Point }

// A sensor that still reads its old window after this many frames is taken to be stuck.
const max_attempts = 4

// Every wait goes by the camera's clock, so one that doesn't move in this many pairs is a fault.
const max_stalled_pairs = 1000

pub type CameraFault = no_frame | window_stuck | clock_stuck

pub CameraFault is Shown {
  fn text(self) -> Text {
    match self {
      :no_frame => "the camera didn't deliver a frame"
      :window_stuck => "the camera didn't move its window"
      :clock_stuck => "the camera's clock has stopped"
    }
  }
}

// The lamps of a pair's two frames. Their order leaves the pupil above the iris in the difference
// whichever lamps are used, and daylight always cancels.
pub table Lighting | first: Lamp? | second: Lamp? {
  alternating      | :on_axis     | :off_axis
  on_axis_only     | :on_axis     | none
  off_axis_only    | none         | :off_axis
}

// `window` is where the camera says that it read the pixels, or none if they're no whole frame.
// It's unique because a copy would be a third window of pixels.
unique type Frame { window: Window? = none, pixels: Pixels = [[0; window_side]; window_side] }

// `time` is that of the latest pair, and `stalled_pairs` counts those since it last changed.
// `began_at` is the time of the first frame since `begin_sample`, even if that was thrown away.
pub unique type Frames {
  first: Frame,
  second: Frame,
  pub readonly time: Duration = 0s,
  stalled_pairs: Size = 0,
  pub readonly began_at: Duration? = none,
}

pub fn Frames.new() -> Frames { Frames { first: Frame {}, second: Frame {} } }

pub fn Frames.begin_sample(edit self) { @began_at = none }

// When each frame of a pair was read. A moving head is in a different place in each.
pub data FrameTimes { first: Duration, second: Duration }

pub type Pair {
  first: read Frame,
  second: read Frame,
  pub readonly window: Window,
  pub readonly lighting: Lighting,
  pub readonly times: FrameTimes,
}
  // Frames from different window positions are never subtracted from each other.
  claim @first.window == @window and @second.window == @window

// Reads a window under each of two lights, and returns what `examine` makes of the pair.
pub fn Frames.capture<R: Plain>(
  edit self,
  window: Window,
  lighting: Lighting,
  examine: pure fn(Pair) -> R,
) -> R {
  // Both frames are new, so neither can be from before a blink or a switch of lamps.
  claim if succeeds { Frame.capture.calls.size == 2 }

  claim if succeeds {
    keeps_first_time(old @began_at, @began_at) and last_frame_was_at(@time)
  }

  times = FrameTimes {
    first: @first.capture(window, lighting.first, edit @began_at),
    second: @second.capture(window, lighting.second, edit @began_at),
  }

  @stalled_pairs = if times.second == @time { @stalled_pairs + 1 } else { 0 }
  @time = times.second
  if @stalled_pairs >= max_stalled_pairs { fail CameraFault.clock_stuck }

  examine(Pair { first: @first, second: @second, window, lighting, times })
}

// Reads frames until one is of the window that was asked for, and returns its time. If `began_at`
// is none, it gets the time of the first of them.
fn Frame.capture(edit self, window: Window, lamp: Lamp?, edit began_at: Duration?) -> Duration {
  claim if succeeds {
    @window == window
      and last Camera.capture(_, lit, pixels) returned :captured(exposure)
      and exposure.window == window
      and lit == lamp
      and identical(@pixels, pixels)
      and result == exposure.time
  }

  claim if succeeds { keeps_first_time(old began_at, began_at) }

  for _ in 0..max_attempts {
    @window = none
    :captured(exposure) = Camera.capture(window, lamp, edit @pixels) else fail CameraFault.no_frame
    @window = exposure.window
    if began_at is none { began_at = exposure.time }
    if exposure.window == window { return exposure.time }
  }

  fail CameraFault.window_stuck
}

// The time of the first frame that a call read, whether or not it was used.
pub spec fn first_frame_time() -> Duration? {
  calls = Camera.capture.calls
  if calls.size > 0 and calls[0].result is some(:captured(exposure)) { exposure.time } else { none }
}

pub spec fn last_frame_was_at(time: Duration) -> Bool {
  last Camera.capture returned :captured(exposure) and exposure.time == time
}

spec fn keeps_first_time(before: Duration?, after: Duration?) -> Bool {
  first_frame_time() is some(time) and after == (before else time)
}

pub fn Pair.has(self, x: Int, y: Int) -> Bool { 0 <= x < @window.columns and 0 <= y < @window.rows }

// The column and row that are nearest to a place, or none outside the window.
pub fn Pair.nearest_sample(self, place: Point) -> (Int, Int)? {
  x = try place.x.round().to_int(0, @window.columns - 1)
  y = try place.y.round().to_int(0, @window.rows - 1)
  (x, y)
}

// A raw sample is just what the camera delivered. shine.stet has the ones with hot pixels mended.
pub fn Pair.raw_difference(self, x: Int, y: Int) -> Int {
  claim result == @first.pixels[y][x] - @second.pixels[y][x]

  Int(@first.pixels[y][x]) - Int(@second.pixels[y][x])
}

// A sample of one lamp's frame, which is unlit if the lighting leaves that lamp out.
pub fn Pair.raw_brightness(self, lamp: Lamp, x: Int, y: Int) -> Int {
  @frame_for(lamp).pixels[y][x]
}

// How many of a row's samples are brighter than a level, in one lamp's frame.
pub fn Pair.count_above(self, lamp: Lamp, y: Int, level: u8) -> Int {
  @frame_for(lamp).pixels[y][..@window.columns].count(sample => sample > level)
}

pub fn Lighting.lights(self, lamp: Lamp) -> Bool { @first == lamp or @second == lamp }

fn Pair.frame_for(self, lamp: Lamp) -> read Frame {
  match lamp {
    :on_axis => @first
    :off_axis => @second
  }
}
