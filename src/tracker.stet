// Keeps a small window on the eye, and measures the eye in each pair of frames.

import ../camera { Sensor }
import ./cornea { Cornea }
import ./frames { FrameTimes, Frames, Pair, first_frame_time, last_frame_was_at }
import ./lamps { Lamps, Outcome }
import ./peaks { Leads }
import ./point { Point }
import ./pupil
import ./reflection { Reflection }
import ./sample { Gap, Sample, Sight }
import ./search { Search }
import ./timed_pupil { TimedPupil }
import ./windows

// Moving the window costs some sensors a few frames, so it stays until the pupil is this far off.
const slack = 4.0

// An eye that has been out of sight for longer isn't just blinking.
const longest_blink = 400ms

// `aim` is where the window is centered on the sensor, and `expected` is the latest pupil or lead.
// `seen_at` is none while the eye is lost.
pub unique type Tracker {
  pub readonly sensor: Sensor,
  pub readonly frames: Frames = Frames(),
  lamps: Lamps = Lamps(),
  pub readonly cornea: Cornea = Cornea(),
  search: Search = Search(),
  aim: Point,
  expected: Point,
  seen_at: Duration? = none,
}

pub fn Tracker.new(sensor: Sensor) -> Tracker {
  middle = Point.of_pixel(sensor.width / 2, sensor.height / 2)
  Tracker { sensor, aim: middle, expected: middle }
}

// Has offsets be measured from one point of the cornea from now on, as a new calibration needs.
// Returns the cornea as it was, to be restored if that calibration fails.
pub fn Tracker.pin_cornea(edit self) -> Cornea {
  earlier = @cornea
  @cornea.pin()
  earlier
}

// Undoes `pin_cornea`, and returns whether that changes the point that offsets are measured from.
pub fn Tracker.restore_cornea(edit self, earlier: Cornea) -> Bool {
  abandoned = replace(edit @cornea, earlier)
  abandoned.reference_lamp() != earlier.reference_lamp()
}

pub fn Tracker.sample(edit self) -> Sample {
  claim if succeeds and result.sight is :offset(_) { last_pair_showed_eye() }
  claim if succeeds {
    @frames.began_at == first_frame_time() and last_frame_was_at(@frames.time)
  }

  // The sample is what `follow` made of that last pair.
  claim if succeeds {
    last View.new returned view
      and last Tracker.follow(_, view) returned sight
      and identical(result, Sample { time: view.time(), sight })
  }

  @frames.begin_sample()
  if @seen_at is none and @search.next_lead(edit @frames, @sensor) is some(lead) {
    @aim = lead
    @expected = lead
    @lamps.restart(@search.lighting)
  }

  var view = @look()

  // Looking again at once, under the other lamp, keeps a switch from leaving a gap.
  if @lamps.update(view.outcome()) {
    view = @look()
    _ = @lamps.update(view.outcome())
  }

  Sample { time: view.time(), sight: @follow(view) }
}

fn Tracker.look(edit self) -> View {
  expected = @expected
  @frames.capture(windows.close_up(@sensor, @aim), @lamps.lighting, pair => View(pair, expected))
}

fn Tracker.follow(edit self, view: View) -> Sight {
  claim if result is :offset(_) { view.shows_eye() }
  claim if view.shows_eye() and view.on_axis is :spot(_) and view.off_axis is :spot(_) {
    result is :offset(_)
  }

  // Without the eye, the window waits in place, and it's a blink for the first 400 ms.
  claim if view.shows_eye() { @seen_at == view.time() } else { identical(@aim, old @aim) }
  claim if not view.shows_eye() and not view.has_glare() {
    is_recent = old @seen_at is some(seen_at) and view.time() - seen_at <= 400ms
    result == :gap(if is_recent { :blink } else { :lost })
  }

  if @seen_at is some(seen_at) and view.time() - seen_at > longest_blink { @seen_at = none }
  if view.has_glare() { return :gap(:glare) }

  unseen: Gap = if @seen_at is none { :lost } else { :blink }
  TimedPupil { center, second_frame_share } = view.pupil else return :gap(unseen)
  if view.on_axis is :absent and view.off_axis is :absent { return :gap(unseen) }

  if center.distance_to(@aim) > slack { @aim = center }
  @expected = center
  @seen_at = view.time()
  @search = Search()

  // A calibration that was made under one lamp can't use the other alone, until both have been seen
  // together twice. It's glare that has kept them apart.
  reference_point = @cornea.locate(
    view.on_axis.place(),
    view.off_axis.place(),
    view.times,
    second_frame_share,
  ) else return :gap(:glare)
  :offset(center.minus(reference_point))
}

// What one pair of frames shows, in the sensor's pixels.
data View { times: FrameTimes, pupil: TimedPupil?, on_axis: Reflection, off_axis: Reflection }

fn View.new(pair: Pair, expected: Point) -> View {
  claim never allocates
  claim last pupil.locate returned center and identical(result.pupil?.center, center)
  claim identical(result.on_axis, reflection.locate(pair, :on_axis))
  claim identical(result.off_axis, reflection.locate(pair, :off_axis))

  View {
    times: pair.times,
    pupil: find_pupil(pair, expected).map(center => TimedPupil(pair, center)),
    on_axis: reflection.locate(pair, :on_axis),
    off_axis: reflection.locate(pair, :off_axis),
  }
}

// The eye counts as seen only with a whole pupil, a reflection and no glare.
spec fn View.shows_eye(self) -> Bool {
  @pupil is not none
    and (@on_axis is :spot(_) or @off_axis is :spot(_))
    and @on_axis is not :glare
    and @off_axis is not :glare
}

// Whether a call examined any close-ups, and the eye was in the last of them.
pub spec fn last_pair_showed_eye() -> Bool { last View.new returned view and view.shows_eye() }

// A sample's time is that of its last frame.
fn View.time(self) -> Duration { @times.second }

fn View.has_glare(self) -> Bool { @on_axis is :glare or @off_axis is :glare }

fn View.outcome(self) -> Outcome {
  Outcome {
    on_axis_glared: @on_axis is :glare,
    off_axis_glared: @off_axis is :glare,
    saw_pupil: @pupil is not none,
    saw_reflection: @on_axis is :spot(_) or @off_axis is :spot(_),
    time: @time(),
  }
}

// The pupil is nearly always where it's expected, and only otherwise is the whole window scanned.
fn find_pupil(pair: Pair, expected: Point) -> Point? {
  if pupil.locate(pair, expected) is some(center) { return center }

  var leads = Leads.find(pair)
  loop {
    if pupil.locate(pair, try leads.next()) is some(center) { return center }
  }
}
