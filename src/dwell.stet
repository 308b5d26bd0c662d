// Times a gaze that rests on a target, and decides when that chooses it.

import ./screen { Position }
import ./targets as target_lists { Target }

// However slowly the positions come, each adds no more than this to a dwell.
const longest_step = 100ms

// After a choice, the gaze has to move more than this many pixels.
const look_away_distance = 50

// A gaze that's resting on a target, and has yet to choose it.
pub data Dwell { target: Target, gathered: Duration }

// A position. Its pixel may be beyond the screen.
pub data Look { pixel: Position, target: Target?, time: Duration }

// An interruption is anything but a blink that comes between two positions.
pub type Event = look(Look) | blink | interruption

data Choice { number: Int, pixel: Position }

// `previous` is the time of the latest event if that was a position. `awaited` is the latest
// choice, until the sitter looks away from it.
pub type DwellTimer {
  pub readonly dwell: Dwell? = none,
  previous: Duration? = none,
  awaited: Choice? = none,
}

pub fn DwellTimer.new() -> DwellTimer { DwellTimer {} }

// Takes the next event, and returns the number of the target that it chooses, if any.
pub fn DwellTimer.note(edit self, event: Event) -> Int? {
  previous = @previous.take()
  if event is :interruption { @dwell = none }
  :look(look) = event else return none
  @previous = look.time

  if @awaited is some(choice) and not is_away_from(choice, look) { return none }
  @awaited = none

  @dwell = continued(@dwell, previous, look)
  dwell = try @dwell
  if dwell.gathered < dwell.target.dwell_time { return none }

  @dwell = none
  @awaited = Choice { number: dwell.target.number, pixel: look.pixel }
  dwell.target.number
}

// What's left of a dwell after a position, or the new one that it begins.
fn continued(dwell: Dwell?, previous: Duration?, look: Look) -> Dwell? {
  target = try look.target
  if dwell is some(earlier) and earlier.target == target {
    step = if previous is some(time) { min(look.time - time, longest_step) } else { 0s }
    Dwell { target, gathered: earlier.gathered + step }
  } else {
    Dwell { target, gathered: 0s }
  }
}

fn is_away_from(choice: Choice, look: Look) -> Bool {
  if look.target?.number == choice.number { return false }

  // A pixel may be any distance beyond the screen, so only a short distance is squared.
  across = i128(look.pixel.x) - choice.pixel.x
  down = i128(look.pixel.y) - choice.pixel.y
  max(across.abs(), down.abs()) > look_away_distance
    or across * across + down * down > look_away_distance * look_away_distance
}
