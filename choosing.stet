// Lets a sitter choose a target on the screen by resting their gaze on it.

pub module

import ./camera { Camera }
import ./gaze { CalibrationFailure, CameraFault, Driver, Position, Reading, Screen }
import ./src/dwell as dwells { DwellTimer, Event, Look }
import ./src/targets as target_lists { target_at }

pub type BadTarget = target_lists.BadTarget
pub type Dwell = dwells.Dwell
pub type Target = target_lists.Target

// What one poll found. `time` is that of its last frame, and `chosen` is a target's number.
pub data Report { reading: Reading, time: Duration, chosen: Int? }

// A driver, and the targets that it points at. Only the chooser can poll or calibrate that driver,
// so a dwell never misses a gap, and a new page can't forget the wait after a choice.
pub unique type Chooser {
  pub readonly driver: Driver,
  targets: List<Target> = [],
  timer: DwellTimer = DwellTimer(),
}

// Call this, `poll` and `calibrate` inside `with Camera = …`, always with the same camera.
pub fn Chooser.new(screen: Screen) -> Chooser uses Camera { Chooser { driver: Driver(screen) } }

// Replaces the targets. A dwell carries on only if its target is among them, unchanged.
pub fn Chooser.set_targets(edit self, take targets: List<Target>) fails BadTarget {
  target_lists.validate(targets)
  if @dwell() is some(dwell) and not targets.has(dwell.target) { _ = @timer.note(:interruption) }
  @targets = targets
}

// The dwell that's under way, if there is one.
pub fn Chooser.dwell(self) -> Dwell? { @timer.dwell }

// Polls the driver, and says whether its reading chooses a target.
pub fn Chooser.poll(edit self) -> Report fails CameraFault uses Camera {
  reading = @driver.poll() catch fault {
    _ = @timer.note(:interruption)
    fail fault
  }

  event = @event_for(reading)
  Report { reading, time: @driver.time(), chosen: @timer.note(event) }
}

// Calibrates the driver, as `Driver.calibrate` does. That cancels a dwell, even if it fails.
pub fn Chooser.calibrate<E>(edit self, show: fn(Position) fails E, patience: Duration = 10s)
    fails CalibrationFailure | CameraFault | E uses Camera {
  _ = @timer.note(:interruption)
  @driver.calibrate(show, patience)
}

fn Chooser.event_for(self, reading: Reading) -> Event {
  match reading {
    :position(_) => {
      pixel = @driver.reached else panic("a position has no pixel")
      target = target_at(@targets, @driver.screen, pixel)
      :look(Look { pixel, target, time: @driver.time() })
    }
    :gap(:blink) => if @driver.was_paused { :interruption } else { :blink }
    :gap(:lost) | :gap(:glare) | :uncalibrated => :interruption
  }
}
