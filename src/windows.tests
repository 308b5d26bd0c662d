const vga = Sensor { width: 640, height: 480 }

test "a sensor contains a window up to its last pixel, and no further" {
  expect vga.contains(Window { left: 544, top: 384 })
  expect not vga.contains(Window { left: 545, top: 384 })
  expect not vga.contains(Window { left: 544, top: 385 })
  expect vga.contains(Window { left: 164, top: 4, step: 5 })
  expect not vga.contains(Window { left: 165, top: 4, step: 5 })
}

test "a close-up is centered, unless it would cross an edge" {
  expect close_up(vga, Point(300.2, 199.8)) == Window { left: 252, top: 152 }
  expect close_up(vga, Point(-5.0, 479.0)) == Window { left: 0, top: 384 }
  expect vga.contains(close_up(vga, Point(F64.nan(), F64.infinity())))
}

test "a small sensor's survey is its full frame" {
  expect survey_count(vga) == 1
  expect survey(vga, each(0, 1)) == Window { left: 0, top: 0, columns: 92, rows: 69, step: 7 }
}

test "every pixel is less than a step from a sample of some survey" (
  sensor: Sensor,
  x: u16,
  y: u16,
) {
  (column, row) = (sensor.width - 1 - x % sensor.width, sensor.height - 1 - y % sensor.height)
  surveys = List.filled_by(survey_count(sensor), number => survey(sensor, number))
  expect surveys.any(window => {
    0 <= column - window.left < window.columns * window.step
      and 0 <= row - window.top < window.rows * window.step
  })
}
