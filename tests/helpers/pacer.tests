// Reads the camera's clock, and runs it ahead, as if the caller or the camera were slow.

import ../../camera { Camera, Exposure, Lamp, Pixels, Window }

// Lets time pass on the camera's clock, other than by reading frames.
pub port Pace {
  wait(length: Duration)

  // From now on, each frame takes this much longer.
  slow_by(delay: Duration)

  // The time of every frame so far.
  times() -> List<Duration>
}

// `added` is how far its clock is ahead of the simulator's.
pub type Pacer { added: Duration = 0s, delay: Duration = 0s, times: List<Duration> = [] }

pub fn Pacer.new() -> Pacer { Pacer {} }

pub Pacer is Pace {
  fn wait(edit self, length: Duration) { @added += length }
  fn slow_by(edit self, delay: Duration) { @delay = delay }
  fn times(self) -> List<Duration> { @times }
}

pub Pacer is Camera {
  forward sensor

  fn capture(edit self, window: Window, lamp: Lamp?, edit pixels: Pixels) -> Camera.capture {
    answer = Camera.capture(window, lamp, edit pixels)
    :captured(exposure) = answer else return answer
    @added += @delay
    @times.push(exposure.time + @added)
    :captured(Exposure { ..exposure, time: exposure.time + @added })
  }
}

// How long the simulator takes to read a close-up.
pub const frame_time = 2001us

// The time of the camera's latest frame.
pub fn camera_time() -> Duration {
  :captured(exposure) =
    Camera.capture.calls[Camera.capture.calls.size - 1].result else panic("no frame")
  exposure.time
}
