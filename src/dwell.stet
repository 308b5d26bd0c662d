// Times a gaze that rests on a target, and decides when that chooses it.

import ./point { Point }
import ./screen as screens { Screen, unbounded_position_at }
import ./targets as target_lists { Target }

// However slowly the positions come, each adds no more than this to a dwell.
const longest_step = 100ms

// A position is made from the fifth to eighth latest samples, so a dwell's eighth is the first that
// has nothing from before the dwell began.
const positions_needed = 8

// After a choice, the gaze has to move more than this many pixels of the current size.
const look_away_distance = 50

// A gaze that's resting on a target, and has yet to choose it. `gathered` stops at the target's
// dwell time.
pub data Dwell { target: Target, gathered: Duration }

// All that's kept of a dwell. `positions` counts those on its target, including the one that began
// it. Callers aren't shown that.
data Progress { target: Target, gathered: Duration, positions: Size }

fn Progress.is_complete(self) -> Bool {
  @gathered >= @target.dwell_time and @positions >= positions_needed
}

// A position, as a place on the glass or beyond it, and the screen's size at the time.
pub data Look { place: Point, screen: Screen, target: Target?, time: Duration }

// An interruption is anything but a blink that comes between two positions.
pub type Event = look(Look) | blink | interruption

// A choice has a place and not a pixel, so that a change of size can't pass for a look away.
pub data Choice { number: Int, place: Point }

// `previous` is the time of the latest event if that was a position. `awaited` is the latest
// choice, until the sitter looks away from it. The last two fields are the history that claims
// read.
pub type DwellTimer {
  progress: Progress? = none,
  previous: Duration? = none,
  pub readonly awaited: Choice? = none,
  pub readonly latest_choice: ProofOnly<Choice?> = proof_only(none),
  pub readonly since_choice: ProofOnly<List<Event>> = proof_only([]),
}
  claim if @progress is some(dwell) {
    @awaited is none
      and dwell.gathered <= dwell.target.dwell_time
      and (dwell.gathered < dwell.target.dwell_time or dwell.positions < 8)
      and dwell.positions <= positions_on(dwell.target, @since_choice)
      and dwell.gathered.micros() <= micros_on(dwell.target, @since_choice)
      and if @previous is some(time) {
        @since_choice.last() is some(:look(look))
          and look.target == dwell.target
          and look.time == time
      }
  }
  claim if @latest_choice is some(choice) {
    identical(@awaited, choice)
      or (@awaited is none and @since_choice.any(event => leaves(choice, event)))
  }

pub fn DwellTimer.new() -> DwellTimer { DwellTimer {} }

// The dwell that's under way, if there is one.
pub fn DwellTimer.dwell(self) -> Dwell? {
  claim result
    == if @progress is some(kept) {
      Dwell { target: kept.target, gathered: kept.gathered }
    } else {
      none
    }

  Progress { target, gathered, .. } = try @progress
  Dwell { target, gathered }
}

// Takes the next event, and returns the number of the target that it chooses, if any.
pub fn DwellTimer.note(edit self, event: Event) -> Int? {
  spec events = old @since_choice + [event]

  // Only a position chooses, and only once its target has had its whole dwell time, and eight
  // positions.
  claim if result is some(number) {
    event is :look(look)
      and look.target is some(target)
      and target.number == number
      and micros_on(target, events) >= target.dwell_time.micros()
      and positions_on(target, events) >= 8
  }

  // Between any two choices, the sitter has looked away from the first.
  claim if result is not none and old @latest_choice is some(choice) {
    events.any(earlier => leaves(choice, earlier))
  }

  claim if result is some(number) and event is :look(look) {
    identical(@latest_choice, Choice { number, place: look.place }) and @since_choice.size == 0
  } else {
    identical(@latest_choice, old @latest_choice) and identical(@since_choice, events)
  }

  // The rest says exactly what each event does, so a look that has earned a choice gets it.
  spec is_waiting = old @awaited is some(choice) and not leaves(choice, event)

  claim @previous == if event is :look(look) { look.time } else { none }
  claim if result is none {
    identical(@awaited, if is_waiting { old @awaited } else { none })
  } else {
    identical(@awaited, @latest_choice)
  }

  claim if event is :look(look) and look.target is some(target) and not is_waiting {
    positions = if old @progress is some(dwell) and dwell.target == target {
      dwell.positions + 1
    } else {
      1
    }

    gathered = if old @progress is some(dwell) and dwell.target == target {
      dwell.gathered + if old @previous is some(time) { min(look.time - time, 100ms) } else { 0s }
    } else {
      0s
    }

    if gathered >= target.dwell_time and positions >= 8 {
      result == target.number and @progress is none
    } else {
      result is none
        and @progress == Progress { target, gathered: min(gathered, target.dwell_time), positions }
    }
  } else {
    result is none and @progress == if event is :blink { old @progress } else { none }
  }

  @since_choice = proof_only(@since_choice + [event])
  previous = @previous.take()
  if event is :interruption { @progress = none }
  :look(look) = event else return none
  @previous = look.time

  if @awaited is some(choice) and not is_away_from(choice, look) { return none }
  @awaited = none

  @progress = continued(@progress, previous, look)
  dwell = try @progress
  if not dwell.is_complete() { return none }

  @progress = none
  @awaited = Choice { number: dwell.target.number, place: look.place }
  @latest_choice = proof_only(@awaited)
  @since_choice = proof_only([])
  dwell.target.number
}

// What's left of a dwell after a position, or the new one that it begins.
fn continued(progress: Progress?, previous: Duration?, look: Look) -> Progress? {
  target = try look.target
  step = if previous is some(time) { min(look.time - time, longest_step) } else { 0s }
  (gathered, positions) = if progress is some(earlier) and earlier.target == target {
    (earlier.gathered + step, earlier.positions + 1)
  } else {
    (0s, 1)
  }

  Progress { target, gathered: min(gathered, target.dwell_time), positions }
}

fn is_away_from(choice: Choice, look: Look) -> Bool {
  claim result == leaves(choice, :look(look))

  if look.target?.number == choice.number { return false }

  from = unbounded_position_at(look.screen, choice.place)
  to = unbounded_position_at(look.screen, look.place)

  // A pixel may be any distance beyond the screen, so only a short distance is squared.
  across = i128(to.x) - from.x
  down = i128(to.y) - from.y
  max(across.abs(), down.abs()) > look_away_distance
    or across * across + down * down > look_away_distance * look_away_distance
}

// The time between neighboring positions on a target, up to 100 ms each, going back from the last
// event as far as anything that's neither such a position nor a blink.
spec fn micros_on(target: Target, events: [Event]) -> Int {
  claim result >= 0

  last = events.last() else return 0
  earlier = events[..events.size - 1]
  match last {
    :blink => micros_on(target, earlier)
    :look(look) if look.target == target => {
      step = if earlier.last() is some(:look(before)) and before.target == target {
        max(0, min(look.time.micros() - before.time.micros(), 100_000))
      } else {
        0
      }

      micros_on(target, earlier) + step
    }
    else => 0
  }
}

// How many positions are on a target, going back as far as `micros_on` does.
spec fn positions_on(target: Target, events: [Event]) -> Int {
  claim result >= 0

  last = events.last() else return 0
  earlier = events[..events.size - 1]
  match last {
    :blink => positions_on(target, earlier)
    :look(look) if look.target == target => positions_on(target, earlier) + 1
    else => 0
  }
}

// Whether an event is a position that's over 50 of its own screen's pixels from a choice, and not
// on its number.
spec fn leaves(choice: Choice, event: Event) -> Bool {
  :look(look) = event else return false
  chosen = unbounded_position_at(look.screen, choice.place)
  pixel = unbounded_position_at(look.screen, look.place)
  (across, down) = (pixel.x - chosen.x, pixel.y - chosen.y)
  across * across + down * down > 50 * 50 and look.target?.number != choice.number
}
