// A simulated camera, and a simulated person who sits in front of it.

pub module

import random
import ./camera { Camera, Exposure, Lamp, Pixels, Sensor, Window }
import ./src/point
import ./src/scene as scenes { LitScene }

pub type Point = point.Point
pub type Scene = scenes.Scene
pub type Glare = scenes.Glare

// The sensor scans every pixel that a window spans, even those that it skips. So a close-up takes
// 2 ms, and a full frame of 640 by 480 takes 31 ms.
const exposure_time = 1080us
const pixels_per_microsecond = 10

// Directs the simulated person, while the driver has the camera.
pub port Sitter {
  scene() readonly -> Scene
  set_scene(scene: Scene)

  // Starts a blink. The lid falls for a quarter of its length, and rises for the last half.
  blink(length: Duration)
}

data Blink { start: Duration, length: Duration }

pub type Simulator {
  sensor: Sensor,
  scene: Scene,
  noise: u8,
  window_lag: Size,
  rng: random.Rng,
  time: Duration = 0s,
  blink: Blink? = none,
  window: Window = Window { left: 0, top: 0 },
  late_frames: Size = 0,
}

// Each sample is off by up to `noise`, and the window moves `window_lag` frames after it's asked
// to.
pub fn Simulator.new(
  scene: Scene = Scene {},
  sensor: Sensor = Sensor { width: 640, height: 480 },
  noise: u8 = 4,
  window_lag: Size = 0,
  seed: Int = 1,
) -> Simulator {
  Simulator { sensor, scene, noise, window_lag, rng: random.new(seed) }
}

pub Simulator is Camera {
  fn sensor(self) -> Sensor { @sensor }

  fn capture(edit self, window: Window, lamp: Lamp?, edit pixels: Pixels) -> Camera.capture {
    if not @sensor.contains(window) { panic("a window reaches outside the sensor") }
    @move_window(window)
    @render(lamp, edit pixels)

    elapsed = exposure_time + 1us * (@window.width() * @window.height() / pixels_per_microsecond)
    @time += elapsed
    @scene.head = @scene.head.plus(@scene.head_speed.times(elapsed.float_seconds()))
    :captured(Exposure { window: @window, time: @time })
  }
}

pub Simulator is Sitter {
  fn scene(self) -> Scene { @scene }
  fn set_scene(edit self, scene: Scene) { @scene = scene }
  fn blink(edit self, length: Duration) { @blink = Blink { start: @time, length } }
}

fn Simulator.move_window(edit self, wanted: Window) {
  if wanted != @window and @late_frames < @window_lag {
    @late_frames += 1
  } else {
    @window = wanted
    @late_frames = 0
  }
}

fn Simulator.lid(self) -> F64 {
  blink = @blink else return @scene.lid
  if @time >= blink.start + blink.length { return @scene.lid }

  progress = (@time - blink.start).float_seconds() / blink.length.float_seconds()
  closure = min(4.0 * progress, 2.0 * (1.0 - progress)).clamp(0.0, 1.0)
  @scene.lid + (1.0 - @scene.lid) * closure
}

fn Simulator.render(edit self, lamp: Lamp?, edit pixels: Pixels) {
  scene = Scene { ..@scene, lid: @lid() }
  lit_scene = lamp.map(lit => LitScene(scene, lit))
  for row in 0..@window.rows {
    for column in 0..@window.columns {
      pixel = Point.of_pixel(@window.left + column * @window.step, @window.top + row * @window.step)
      light = if lit_scene is some(lit) { lit.light_at(pixel) } else { 0.0 }
      grain = F64(@noise) * (2.0 * @rng.float() - 1.0)
      pixels[row][column] = u8((scene.daylight + light + grain + 0.5).to_int_clamped(0, 255))
    }
  }
}
