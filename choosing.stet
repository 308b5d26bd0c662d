// Lets a sitter choose a target on the screen by resting their gaze on it.

pub module

import ./camera { Camera }
import ./gaze { CalibrationFailure, CameraFault, Driver, Position, Reading, Screen, follows_pause }
import ./src/dwell as dwells { DwellTimer, Event, Look }
import ./src/frames { last_frame_was_at }
import ./src/screen as screens { unbounded_position_at }
import ./src/targets as target_lists { is_acceptable, target_at }

pub type BadTarget = target_lists.BadTarget
pub type Dwell = dwells.Dwell
pub type Target = target_lists.Target

// What one poll found. `time` is that of its last frame, and `chosen` is a target's number.
pub data Report { reading: Reading, time: Duration, chosen: Int? }

// A driver, and the targets that it points at. Only the chooser can change that driver, so a dwell
// never misses a gap or a new size, and a new page can't forget the wait after a choice.
pub unique type Chooser {
  pub readonly driver: Driver,
  targets: List<Target> = [],
  timer: DwellTimer = DwellTimer(),
}
  claim is_acceptable(@targets)
  claim if @timer.dwell() is some(dwell) { @targets.has(dwell.target) }
  claim every method except [set_targets] { @targets == old @targets }
  claim every method except [poll, calibrate, set_screen] { identical(@driver, old @driver) }

  // Only a poll chooses, or ends the wait after a choice.
  claim every method except [poll] {
    identical(@timer.awaited, old @timer.awaited)
      and identical(@timer.latest_choice, old @timer.latest_choice)
  }

// Call this, `poll` and `calibrate` inside `with Camera = …`, always with the same camera.
pub fn Chooser.new(screen: Screen) -> Chooser uses Camera { Chooser { driver: Driver(screen) } }

// Replaces the targets. A dwell carries on only if its target is among them, unchanged.
pub fn Chooser.set_targets(edit self, take targets: List<Target>) fails BadTarget {
  claim succeeds == is_acceptable(old targets)
  claim if succeeds { @targets == old targets } else { identical(self, old self) }
  claim if (old self).dwell() is some(dwell) and not @targets.has(dwell.target) {
    @timer.dwell() is none
  } else {
    identical(@timer, old @timer)
  }

  target_lists.validate(targets)
  if @dwell() is some(dwell) and not targets.has(dwell.target) { _ = @timer.note(:interruption) }
  @targets = targets
}

// Changes the driver's size, as `Driver.set_screen` does, which cancels a dwell. The targets aren't
// scaled. Giving the size that it already has changes nothing.
pub fn Chooser.set_screen(edit self, screen: Screen) {
  claim @driver.is_resized(old @driver, screen)
  claim if screen == old @driver.screen {
    identical(self, old self)
  } else {
    @dwell() is none
      and identical(@timer.since_choice, old @timer.since_choice + [Event.interruption])
  }

  if screen == @driver.screen { return }
  _ = @timer.note(:interruption)
  @driver.set_screen(screen)
}

// The dwell that's under way, if there is one.
pub fn Chooser.dwell(self) -> Dwell? { @timer.dwell() }

// Polls the driver, and says whether its reading chooses a target.
pub fn Chooser.poll(edit self) -> Report fails CameraFault uses Camera {
  // The reading and the pointer are those of one poll of the driver, whatever the targets are.
  claim Driver.poll.calls.size == 1
  claim before Driver.poll(driver) { identical(driver, old @driver) }
  claim every Driver.poll(polled) returned reading {
    succeeds and result.reading == reading and identical(@driver, polled)
  }

  claim if succeeds { last_frame_was_at(result.time) }

  // The timer hears of each poll once, and it alone chooses.
  claim DwellTimer.note.calls.size == 1
  claim before DwellTimer.note(timer, _) { identical(timer, old @timer) }
  claim every DwellTimer.note(noted, event) returned chosen {
    identical(@timer, noted)
      and if succeeds {
        result.chosen == chosen
          and if follows_pause(old @driver.time()) {
            event is :interruption
          } else if result.reading is :position(_) {
            event is :look(look)
              and identical(@driver.place, look.place)
              and look.screen == @driver.screen
              and look.target
                == target_at(@targets, look.screen, unbounded_position_at(look.screen, look.place))
              and look.time == result.time
          } else {
            event == if result.reading == :gap(:blink) { :blink } else { :interruption }
          }
      } else {
        event is :interruption
      }
  }

  // A gap or a fault never chooses, or adds time.
  claim if fails {
    @dwell() is none
  } else if result.reading is not :position(_) {
    result.chosen is none and (@dwell() is none or @dwell() == (old self).dwell())
  }

  reading = @driver.poll() catch fault {
    _ = @timer.note(:interruption)
    fail fault
  }

  event = @event_for(reading)
  Report { reading, time: @driver.time(), chosen: @timer.note(event) }
}

// Calibrates the driver, as `Driver.calibrate` does. That cancels a dwell, even if it fails.
pub fn Chooser.calibrate<E>(edit self, show: fn(Position) fails E, patience: Duration = 10s)
    fails CalibrationFailure | CameraFault | E uses Camera {
  claim @dwell() is none
    and identical(@timer.since_choice, old @timer.since_choice + [Event.interruption])

  _ = @timer.note(:interruption)
  @driver.calibrate(show, patience)
}

fn Chooser.event_for(self, reading: Reading) -> Event {
  match reading {
    :position(_) => {
      place = @driver.place else panic("a position has no place")
      screen = @driver.screen
      target = target_at(@targets, screen, unbounded_position_at(screen, place))
      :look(Look { place, screen, target, time: @driver.time() })
    }
    :gap(:blink) => if @driver.was_paused { :interruption } else { :blink }
    :gap(:lost) | :gap(:glare) | :uncalibrated => :interruption
  }
}
