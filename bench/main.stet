// Times the driver's own work for a poll. Each frame is simulated once, and then replayed.

import gaze { Driver, Screen }
import gaze/camera { Camera, Exposure, Lamp, Pixels, Window }
import gaze/simulator { Glare, Scene, Simulator }

// An hour's worth, at 250 a second.
const polls = 900_000

type Replay { frames: Map<(Window, Lamp?), Pixels> = Map(), time: Duration = 0s }

Replay is Camera {
  forward sensor

  fn capture(edit self, window: Window, lamp: Lamp?, edit pixels: Pixels) -> Camera.capture {
    if @frames.get((window, lamp)) is some(frame) {
      pixels = frame
    } else {
      answer = Camera.capture(window, lamp, edit pixels)
      if answer is not :captured(_) { return answer }
      @frames[(window, lamp)] = pixels
    }

    @time += 2ms
    :captured(Exposure { window, time: @time })
  }
}

fn main() {
  time_polls("following", Scene {})
  time_polls("through glare", Scene { on_axis_glare: Glare {} })
  time_polls("searching", Scene { lid: 1.0 })
}

fn time_polls(name: Str, scene: Scene) {
  with Camera = Simulator(scene), Camera = Replay {} {
    var driver = Driver(Screen { width: 1920, height: 1080 }), gaps = 0
    start = Clock.monotonic()
    for _ in 0..polls { gaps += Int(driver.poll() is :gap(_)) }
    elapsed = Clock.monotonic() - start
    Console.print("{name}: {(elapsed / polls).micros()} us a poll, with {gaps} gaps")
  }
}
