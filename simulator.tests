import ./camera { window_side }
import ./tests/helpers/fixtures { around_eye }

with Camera, Sitter = Simulator(noise: 0)

fn shoot(window: Window, lamp: Lamp?) -> (Exposure, Pixels) {
  var pixels = [[u8(0); window_side]; window_side]
  :captured(exposure) = Camera.capture(window, lamp, edit pixels) else panic("no frame")
  (exposure, pixels)
}

fn picture(lamp: Lamp?) -> Pixels { shoot(around_eye, lamp).1 }

test "the lamps differ only in the pupil and their reflections" {
  (bright, dark) = (picture(:on_axis), picture(:off_axis))
  expect (bright[38][48], dark[38][48]) == (165, 21)
  expect (bright[38][20], dark[38][20]) == (65, 65)
  expect (bright[48][48], dark[48][48]) == (255, 21)
  expect dark[48][57] == 255
  expect picture(none).all(row => row.all(pixel => pixel == 15))
}

test "a window is quick, and a full frame is slow" {
  expect shoot(around_eye, none).0.time.ms() == 2
  full_frame = Window { left: 0, top: 0, columns: 92, rows: 69, step: 7 }
  expect shoot(full_frame, none).0.time.ms() == 2 + 31
}

test "a blink hides the pupil, and then ends" {
  Sitter.blink(12ms)
  expect List.filled_by(7, _ => picture(:on_axis)[38][48]) == [165, 105, 105, 105, 105, 165, 165]
}

test "glare shows only under its own lamp" {
  Sitter.set_scene(Scene { on_axis_glare: Glare {} })
  expect (picture(:on_axis)[38][48], picture(:off_axis)[38][48]) == (255, 21)
}

test "a lagging sensor reads its old window first" with Camera = Simulator(window_lag: 2) {
  expect List.filled_by(4, _ => shoot(around_eye, none).0.window.left) == [0, 0, 272, 272]
}
