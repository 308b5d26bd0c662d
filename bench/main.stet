// Times the driver's own work for a poll. Each frame is simulated once, and then replayed.

import gaze { Driver, Screen }
import gaze/camera { Camera, Exposure, Lamp, Pixels, Window }
import gaze/choosing { Chooser, Target }
import gaze/simulator { Glare, Point, Scene, Simulator, Sitter }

// An hour's worth, at 250 a second.
const polls = 900_000

type Replay { frames: Map<(Window, Lamp?), Pixels> = Map(), time: Duration = 0s }

Replay is Camera {
  forward sensor

  fn capture(edit self, window: Window, lamp: Lamp?, edit pixels: Pixels) -> Camera.capture {
    if @frames.get((window, lamp)) is some(frame) {
      pixels = frame
    } else {
      answer = Camera.capture(window, lamp, edit pixels)
      if answer is not :captured(_) { return answer }
      @frames[(window, lamp)] = pixels
    }

    @time += 2ms
    :captured(Exposure { window, time: @time })
  }
}

fn main() {
  time_polls("following", Scene {})
  time_polls("through glare", Scene { on_axis_glare: Glare {} })
  time_polls("searching", Scene { lid: 1.0 })
  time_choosing(rows: 18, columns: 32)
}

fn time_polls(name: Str, scene: Scene) {
  with Camera = Simulator(scene), Camera = Replay {} {
    var driver = Driver(Screen { width: 1920, height: 1080 }), gaps = 0
    start = Clock.monotonic()
    for _ in 0..polls { gaps += Int(driver.poll() is :gap(_)) }
    elapsed = Clock.monotonic() - start
    Console.print("{name}: {(elapsed / polls).micros()} us a poll, with {gaps} gaps")
  }
}

// Times a calibrated chooser, on a screen that's tiled with targets.
fn time_choosing(rows: Size, columns: Size) {
  with Camera, Sitter = Simulator() {
    var chooser = Chooser(Screen { width: 1920, height: 1080 }), choices = 0
    chooser.calibrate(dot => {
      Sitter.set_scene(Scene { gaze: Point(F64(dot.x) / 1920.0, F64(dot.y) / 1080.0) })
    })

    (width, height) = (1920 / columns, 1080 / rows)
    chooser.set_targets(List.filled_by(rows * columns, number => {
      Target {
        number,
        left: number % columns * width,
        top: number / columns * height,
        width,
        height,
      }
    }))

    calibrated_at = chooser.poll().time
    with Camera = Replay { time: calibrated_at } {
      start = Clock.monotonic()
      for _ in 0..polls { choices += Int(chooser.poll().chosen is not none) }
      each_poll = ((Clock.monotonic() - start) / polls).micros()
      Console.print("{rows * columns} targets: {each_poll} us a poll, with {choices} chosen")
    }
  }
}
