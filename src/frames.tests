import ../simulator { Simulator }
import ../tests/helpers/fixtures { around_eye }

with Camera = Simulator(noise: 0)

fn difference_at(x: Int, y: Int, lighting: Lighting = :alternating) -> Int {
  var frames = Frames()
  frames.capture(around_eye, lighting, pair => pair.raw_difference(x, y))
}

test "the pupil stands above the iris under every lighting" {
  (lighting, pupil, iris) = each(
    (Lighting.alternating, 144, 0),
    (Lighting.on_axis_only, 150, 50),
    (Lighting.off_axis_only, -6, -50),
  )

  expect (difference_at(48, 38, lighting), difference_at(20, 38, lighting)) == (pupil, iris)
}

test "only the reflections shine" {
  var frames = Frames()
  levels = frames.capture(around_eye, :alternating, pair => {
    [
      pair.raw_brightness(:on_axis, 48, 48),
      pair.raw_brightness(:off_axis, 57, 48),
      pair.raw_brightness(:on_axis, 48, 38),
    ]
  })

  expect levels == [255, 255, 165]
  expect frames.capture(around_eye, :alternating, pair => pair.count_above(:on_axis, 48, 225)) == 5
}

test "frames of the old window are thrown away" with Camera = Simulator(noise: 0, window_lag: 3) {
  expect difference_at(48, 38) == 144
  expect Camera.capture.calls.size == 5
}

test "a window that won't move is a fault" with Camera = Simulator(window_lag: 4) {
  expect difference_at(48, 38) fails :window_stuck
}

test "a clock that stands still for 1,000 pairs is a fault, until it moves again" {
  var frames = Frames()
  for _ in 0..2000 {
    Camera.capture.answer_next(:captured(Exposure { window: around_eye, time: 0s }))
  }

  for _ in 0..999 {
    _ = frames.capture(around_eye, :alternating, pair => pair.times.second)
  }

  expect frames.capture(around_eye, :alternating, pair => pair.times.second) fails :clock_stuck
  expect frames.capture(around_eye, :alternating, pair => pair.times.second) > 0s
}

test "half a pair is no pair" {
  Camera.capture.answer_next(:captured(Exposure { window: around_eye, time: 1ms }))
  Camera.capture.answer_next(each(:failed, :timed_out, :malformed))
  expect difference_at(48, 38) fails :no_frame
}

type Mishap = on_time | old_window | torn
data Request { is_moved: Bool, lighting: Lighting }

// Fills each frame with its window's left edge, so that only frames of one window cancel out.
type StampingCamera { mishaps: List<Mishap>, window: Window = Window { left: 0, top: 0 } }

StampingCamera is Camera {
  forward sensor

  fn capture(edit self, window: Window, _lamp: Lamp?, edit pixels: Pixels) -> Camera.capture {
    mishap = @mishaps.pop() else :on_time
    if mishap is :on_time { @window = window }
    stamp = if mishap is :torn { 255 } else { u8(@window.left) }
    pixels = [[stamp; window_side]; window_side]
    if mishap is :torn { :failed } else { :captured(Exposure { window: @window, time: 0s }) }
  }
}

test "a pair's pixels are of one window, whichever frames are late or torn" (
  mishaps: List<Mishap>,
  requests: List<Request>,
) {
  var frames = Frames()
  with Camera = StampingCamera { mishaps } {
    for request in requests {
      window = Window { left: if request.is_moved { 20 } else { 10 }, top: 0 }
      seen = frames.capture(
        window,
        request.lighting,
        pair => (pair.raw_brightness(:on_axis, 5, 5), pair.raw_difference(5, 5)),
      ) catch _ {
        expect mishaps.any(mishap => mishap is not :on_time)
        continue
      }

      expect seen == (window.left, 0)
    }
  }
}
