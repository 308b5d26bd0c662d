// A driver for an infrared eye tracker, which turns a camera's frames into a pointer on the screen.

pub module

import ./camera { Camera, Sensor, Window }
import ./src/blink_filter { BlinkFilter, extended, settled }
import ./src/calibration { Calibration, dot_count, dots }
import ./src/fixation { Fixation }
import ./src/frames
import ./src/point { Point, origin }
import ./src/sample as samples { Sample }
import ./src/screen as screens
import ./src/tracker { Tracker, last_pair_showed_eye }

pub type CameraFault = frames.CameraFault
pub type Gap = samples.Gap
pub type Position = screens.Position
pub type Screen = screens.Screen
pub type ScreenSide = screens.ScreenSide

// The eye is ignored for this long after a dot appears.
const reaction_time = 500ms

// A caller that leaves longer than this between two frames has paused.
const longest_wait = 100ms

// `uncalibrated` means that the eye is in sight, and ready for a calibration.
pub type Reading = position(Position) | gap(Gap) | uncalibrated

pub type CalibrationFailure = no_steady_look(Position) | looks_disagree

pub CalibrationFailure is Shown {
  fn text(self) -> Text {
    match self {
      :no_steady_look(dot) => "the eye didn't come to rest on the dot at ({dot.x}, {dot.y})"
      :looks_disagree => "the eye wasn't on all nine dots"
    }
  }
}

pub unique type Driver {
  pub readonly screen: Screen,
  tracker: Tracker,
  filter: BlinkFilter = BlinkFilter(),
  calibration: Calibration? = none,

  // The latest position that `poll` returned, in pixels of the current size.
  pub readonly pointer: Position? = none,

  // Where that position is on the glass, which runs from (0, 0) to (1, 1). It may be beyond that.
  internal readonly place: Point? = none,

  // Whether a pause came just before the latest sample. Its gap may have any reason.
  internal readonly was_paused: Bool = false,
}
  claim if @pointer is some(pointer) {
    @calibration is not none and 0 <= pointer.x < @screen.width and 0 <= pointer.y < @screen.height
  }
  claim @pointer == if @place is some(place) { screens.position_at(@screen, place) } else { none }
  claim every method { @tracker.sensor == old @tracker.sensor }
  claim every method except [set_screen] { @screen == old @screen }
  claim every method except [calibrate] { identical(@calibration, old @calibration) }
  claim every method except [poll] { identical(@place, old @place) }
  claim every method except [poll, set_screen] { @pointer == old @pointer }

// Call this, `poll` and `calibrate` inside `with Camera = …`, always with the same camera.
pub fn Driver.new(screen: Screen) -> Driver uses Camera {
  claim any Camera.sensor() returned sensor { sensor == result.tracker.sensor }
  claim Camera.capture never called
  claim result.screen == screen and result.calibration is none and result.filter.since_gap.size == 0

  Driver { screen, tracker: Tracker(Camera.sensor()) }
}

// Gives the screen a new size in pixels, on the same glass. The pointer keeps its place there.
pub fn Driver.set_screen(edit self, screen: Screen) {
  claim @is_resized(old self, screen)
  claim if screen == old @screen { identical(self, old self) }

  @screen = screen
  @pointer = @place.map(place => screens.position_at(screen, place))
}

// Takes one sample of the eye. Call it continually, since a position takes twelve in a row, and
// the count starts again if more than 100 ms pass between one call's frames and the next's.
pub fn Driver.poll(edit self) -> Reading fails CameraFault uses Camera {
  claim before Camera.capture(window, _, _) { lies_within(window, old @tracker.sensor) }

  // A sample without the eye is reported as a gap at once, and only a position moves the pointer.
  claim Tracker.sample.calls.size == 1
  claim every Tracker.sample(_) returned sample {
    if sample.sight is :gap(gap) { succeeds and result == :gap(gap) }
  }

  claim @pointer == if succeeds and result is :position(position) { position } else { old @pointer }

  // Nor does a gap move it by less than a pixel, which a finer size would show.
  claim if fails or result is not :position(_) { identical(@place, old @place) }

  // The eye is followed by the tracker alone, which knows nothing of the screen's size.
  claim before Tracker.sample(tracker) { identical(tracker, old @tracker) }
  claim every Tracker.sample(tracker) returned _ { identical(@tracker, tracker) }

  // Whichever lamps are in use, the eye has to be in frames that this very poll read.
  claim last_pair_showed_eye() or (@pointer == old @pointer and (fails or result is :gap(_)))

  // `since_gap` has the offset of each sample since the latest gap, fault or pause.
  claim every Tracker.sample(_) returned sample {
    earlier = if follows_pause(old @tracker.frames.time) { [] } else { old @filter.since_gap[..] }
    succeeds and identical(@filter.since_gap, extended(earlier, sample.sight))
  }

  // The next pause is timed from this poll's last frame.
  claim if succeeds { frames.last_frame_was_at(@tracker.frames.time) }

  // A pause never moves the pointer.
  claim if follows_pause(old @tracker.frames.time) { @pointer == old @pointer }
  claim if succeeds { @was_paused == follows_pause(old @tracker.frames.time) }

  claim if fails { @filter.since_gap.size == 0 }

  // A position comes as soon as there are twelve. It's made of the middle four, so a lid that's
  // still opening, or has just begun to fall, has no part in it.
  claim if succeeds { (result is :gap(_)) == (@filter.since_gap.size < 12) }
  claim if succeeds
      and @calibration is some(fitted)
      and settled(@filter.since_gap) is some(offset) {
    result == :position(screens.position_at(@screen, fitted.place_for(offset)))
      and identical(@place, fitted.place_for(offset))
  }

  match @next_sample(after_caller: true).sight {
    :gap(gap) => :gap(gap)
    :offset(offset) => {
      fitted = @calibration else return :uncalibrated
      place = fitted.place_for(offset)
      position = screens.position_at(@screen, place)
      @pointer = position
      @place = place
      :position(position)
    }
  }
}

// The time of the latest sample's last frame, by the camera's clock.
internal fn Driver.time(self) -> Duration { @tracker.frames.time }

// Has `show` draw each of nine dots in turn, and waits up to `patience` for the eye to rest on it.
// If it fails, any earlier calibration stays in use.
pub fn Driver.calibrate<E>(edit self, show: fn(Position) fails E, patience: Duration = 10s)
    fails CalibrationFailure | CameraFault | E uses Camera {
  claim before Camera.capture(window, _, _) { lies_within(window, old @tracker.sensor) }
  claim if succeeds { @calibration is not none } else { identical(@calibration, old @calibration) }
  claim if succeeds {
    last Calibration.fit returned fitted and identical(@calibration, fitted)
  }

  // An earlier calibration only suits offsets from the point of the cornea that it was made with.
  claim if fails { identical(@tracker.cornea, old @tracker.cornea) }

  earlier = @tracker.pin_cornea()
  @calibration = @fit_to_dots(show, patience) catch failure {
    // The filter may hold offsets from another point, which would throw the earlier calibration's
    // pointer across the screen.
    has_point_changed = @tracker.restore_cornea(earlier)
    if has_point_changed { @filter.forget_samples() }
    fail failure
  }
}

fn Driver.fit_to_dots<E>(edit self, show: fn(Position) fails E, patience: Duration) -> Calibration
    fails CalibrationFailure | CameraFault | E {
  var offsets = [origin; dot_count]
  for i, place in dots {
    dot = screens.position_at(@screen, place)
    show(dot)
    offsets[i] = @wait_for_fixation(offsets[..i].last(), patience)
      else fail CalibrationFailure.no_steady_look(dot)
  }

  Calibration.fit(offsets) else fail CalibrationFailure.looks_disagree
}

fn Driver.wait_for_fixation(edit self, previous: Point?, patience: Duration) -> Point? {
  var look = Fixation(previous)
  start = @next_sample(after_caller: true).time
  loop {
    sample = @next_sample(after_caller: false)
    waited = sample.time - start
    if waited > patience { return none }
    if waited >= reaction_time
        and sample.sight is :offset(offset)
        and look.add(offset) is some(mean) {
      return mean
    }
  }
}

// `after_caller` says that the caller's code has run since the last sample, so it may have paused.
// That goes for each dot too, or a calibration that soon gave up would hide a pause from `poll`.
fn Driver.next_sample(edit self, after_caller: Bool) -> Sample {
  left_off = @tracker.frames.time
  sample = @tracker.sample() catch fault {
    // The eye may have blinked while the camera was down.
    @filter.forget_samples()
    fail fault
  }

  // The eye may be looking somewhere else after a pause.
  began_at = @tracker.frames.began_at else panic("a sample has no frames")
  @was_paused = after_caller and began_at - left_off > longest_wait
  if @was_paused { @filter.forget_samples() }

  Sample { ..sample, sight: @filter.pass(sample.sight) }
}

// Whether each of a window's samples is a pixel of the sensor.
spec fn lies_within(window: Window, sensor: Sensor) -> Bool {
  (every column in 0..window.columns { 0 <= window.left + column * window.step < sensor.width })
    and (every row in 0..window.rows { 0 <= window.top + row * window.step < sensor.height })
}

// Whether a driver has a new size, and is otherwise as it was, but for the pointer's pixel. So it
// has the same calibration, and all else that a later reading is made from.
internal spec fn Driver.is_resized(self, earlier: Driver, screen: Screen) -> Bool {
  identical(self, Driver { ..earlier, screen, pointer: @pointer })
}

// Whether a call's first frame came more than 100 ms after the frame before it.
internal spec fn follows_pause(previous_frame: Duration) -> Bool {
  frames.first_frame_time() is some(time) and time - previous_frame > 100ms
}
