// Places the driver's two kinds of window: a close-up of the eye, and a survey to look for it.

import ../camera {
  Coordinate, SampleCount, Sensor, SensorSide, Step, Window, max_step, window_side,
}
import ./point { Point }

const survey_side = window_side * max_step

// The window at full detail that's as nearly centered on a point as the sensor's edges allow.
pub fn close_up(sensor: Sensor, center: Point) -> Window {
  claim sensor.contains(result)

  half = F64(window_side / 2)
  Window {
    left: (center.x - half).round().to_int_clamped(0, sensor.width - window_side),
    top: (center.y - half).round().to_int_clamped(0, sensor.height - window_side),
  }
}

// How many surveys cover the sensor. Up to 768 pixels each way it's one, of the full frame.
pub fn survey_count(sensor: Sensor) -> Int {
  claim result >= 1

  surveys_along(sensor.width) * surveys_along(sensor.height)
}

// The surveys are numbered in reading order, and start over after the last.
pub fn survey(sensor: Sensor, number: Size) -> Window {
  claim sensor.contains(result)

  step = min(max(sensor.width, sensor.height).ceil_div(window_side), max_step)
  across = surveys_along(sensor.width)
  (left, columns) = survey_span(sensor.width, number % across, step)
  (top, rows) = survey_span(sensor.height, number / across % surveys_along(sensor.height), step)
  Window { left, top, columns, rows, step }
}

// Every pixel of the sensor is less than a step from a sample of one of a pass's surveys.
pub proof fn surveys_cover(sensor: Sensor, x: Size, y: Size) {
  require x < sensor.width, y < sensor.height

  spec number = y / survey_side * surveys_along(sensor.width) + x / survey_side
  spec window = survey(sensor, number)

  claim number < survey_count(sensor)
  claim 0 <= x - window.left < window.columns * window.step
  claim 0 <= y - window.top < window.rows * window.step
}

fn surveys_along(side: SensorSide) -> Int { side.ceil_div(survey_side) }

// Where a survey starts along one side of the sensor, and how many samples it has that way.
fn survey_span(side: SensorSide, index: Size, step: Step) -> (Coordinate, SampleCount) {
  length = min(side, survey_side)
  (min(index * survey_side, side - length), length.ceil_div(step))
}

// Converts a place among a window's samples to the sensor's pixels.
pub fn on_sensor(window: Window, place: Point) -> Point {
  Point.of_pixel(window.left, window.top).plus(place.times(F64(window.step)))
}

// The reverse of `on_sensor`.
pub fn in_window(window: Window, place: Point) -> Point {
  place.minus(Point.of_pixel(window.left, window.top)).times(1.0 / F64(window.step))
}
