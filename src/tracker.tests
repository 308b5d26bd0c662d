import ../camera { Camera, Exposure, Lamp, Pixels, Window }
import ../simulator { Glare, Scene, Simulator, Sitter }
import ../tests/helpers/fixtures {
  HeadSpeed, HotPixel, Moves, Percent, Pose, examine_scene, with_glare,
}
import ../tests/helpers/sitter { set_glare, set_head_speed, stop_head }

with Camera, Sitter = Simulator()

// Whether the next sample has the offset that the simulated eye truly has.
fn Tracker.sees_eye(edit self, tolerance: F64 = 0.5) -> Bool {
  sight = @sample().sight
  scene = Sitter.scene()
  sight is :offset(offset) and offset.distance_to(scene.pupil().minus(scene.head)) < tolerance
}

fn Tracker.finds_eye(edit self, samples: Size, tolerance: F64 = 0.5) -> Bool {
  for _ in 0..samples {
    if @sees_eye(tolerance) { return true }
  }

  false
}

test "the window follows a moving head" {
  var tracker = Tracker(Camera.sensor())
  expect tracker.sees_eye()
  Sitter.set_scene(Scene { head_speed: Point(-300.0, 200.0) })
  for _ in 0..100 { expect tracker.sample().sight is :offset(_) }
  expect Sitter.scene().head.x < 210.0 and tracker.aim.distance_to(Sitter.scene().pupil()) < 6.0
  expect Camera.capture.calls[2..].all(call => call.args.window.width() == 96)
}

test "the lamps alternate, and the window stays on a still eye" {
  var tracker = Tracker(Camera.sensor())
  for _ in 0..5 { expect tracker.sees_eye() }
  calls = Camera.capture.calls
  for i, call in calls {
    expect call.args.lamp == if i % 2 == 0 { :on_axis } else { :off_axis }
  }

  // The first pair is the survey, and the second is at its lead.
  expect calls.size == 12 and calls[4..].all(call => call.args.window == calls[4].args.window)
}

test "the window moves once the pupil is more than four pixels from its middle" {
  (shift, should_move) = each((3.5, false), (4.5, true))
  var tracker = Tracker(Camera.sensor())
  expect tracker.sees_eye()

  aim = Scene {}.pupil().plus(Point(shift, 0.0))
  tracker.aim = aim
  expect tracker.sees_eye() and (tracker.aim != aim) == should_move
}

test "a shut eye is a blink for 400 ms, and then lost" {
  var tracker = Tracker(Camera.sensor())
  expect tracker.sees_eye()
  Sitter.set_scene(Scene { lid: 1.0 })
  for _ in 0..99 { expect tracker.sample().sight == :gap(:blink) }
  expect tracker.sample().sight == :gap(:lost)

  Sitter.set_scene(Scene {})
  expect tracker.sees_eye()
}

test "the window waits in place through a blink" {
  var tracker = Tracker(Camera.sensor())
  for _ in 0..2 { expect tracker.sees_eye() }
  last_open = Camera.capture.calls.size - 1

  Sitter.set_scene(Scene { lid: 1.0 })
  for _ in 0..20 { expect tracker.sample().sight == :gap(:blink) }
  calls = Camera.capture.calls
  expect calls[last_open..].all(call => call.args.window == calls[last_open].args.window)
}

test "an eye is found anywhere on the sensor" (pose: Pose, across: Percent, down: Percent) {
  // The margin keeps the largest pupil on the sensor, wherever it looks.
  head = Point(40.0 + 5.6 * F64(across), 42.0 + 4.1 * F64(down))
  Sitter.set_scene(Scene { ..pose.scene(), head })
  var tracker = Tracker(Camera.sensor())
  expect tracker.finds_eye(8, tolerance: 1.0)  // The smallest pupils are located less exactly.
}

test "a small pupil stays in sight when its reflections are at the sensor's edge" {
  (lamp, head, gaze, pupil_radius) = each(
    (Lamp.on_axis, Point(313.62, 475.0), Point(0.305, 0.475), 12.41),
    (Lamp.on_axis, Point(625.12, 475.0), Point(0.425, 0.655), 9.4),
    (Lamp.off_axis, Point(319.56, 475.0), Point(0.585, 0.655), 8.57),
    (Lamp.off_axis, Point(4.26, 475.0), Point(0.255, 0.475), 9.42),
  )

  Sitter.set_scene(with_glare(Scene { head, gaze, pupil_radius }, lamp))
  var tracker = Tracker(Camera.sensor())
  for _ in 0..12 { _ = tracker.sample() }
  for _ in 0..20 { expect tracker.sample().sight is :offset(_) }
}

test "an eye that moved during a blink is found again" {
  var tracker = Tracker(Camera.sensor())
  expect tracker.sees_eye()
  Sitter.blink(200ms)
  for _ in 0..20 { _ = tracker.sample() }
  Sitter.set_scene(Scene { head: Point(90.0, 400.0) })
  expect tracker.finds_eye(90)
}

test "a head may leave by any edge, and come back" {
  (head, head_speed) =
    each((Point(60.0, 60.0), Point(-500.0, -500.0)), (Point(580.0, 430.0), Point(500.0, 500.0)))

  Sitter.set_scene(Scene { head })
  var tracker = Tracker(Camera.sensor())
  expect tracker.sees_eye()
  Sitter.set_scene(Scene { head, head_speed })
  for _ in 0..130 { _ = tracker.sample() }
  expect tracker.sample().sight == :gap(:lost)

  Sitter.set_scene(Scene {})
  expect tracker.finds_eye(3)
}

test "the smallest sensor works, and so does one that takes several surveys" {
  (sensor, head) = each(
    (Sensor { width: 96, height: 96 }, Point(48.0, 55.0)),
    (Sensor { width: 1920, height: 1080 }, Point(1800.0, 1000.0)),
    (Sensor { width: 1920, height: 1080 }, Point(767.5, 200.0)),
  )

  with Camera, Sitter = Simulator(Scene { head }, sensor, window_lag: 2) {
    var tracker = Tracker(sensor)
    expect tracker.finds_eye(6)
  }
}

// Adds a speck to each survey, far from the eye, that stands out more than the pupil does.
type Decoy {}

Decoy is Camera {
  forward sensor

  fn capture(self, window: Window, lamp: Lamp?, edit pixels: Pixels) -> Camera.capture {
    answer = Camera.capture(window, lamp, edit pixels)
    if window.step > 1 {
      pixels[10][10] = if lamp == :on_axis { 220 } else { 0 }
    }

    answer
  }
}

test "a false lead costs one sample, and no second survey" {
  var tracker = Tracker(Camera.sensor())
  with Camera = Decoy {} {
    expect tracker.sample().sight == :gap(:lost)
    expect tracker.sees_eye()
  }

  expect Camera.capture.calls.count(call => call.args.window.step > 1) == 2
}

test "each search starts afresh, with both lamps" {
  var tracker = Tracker(Camera.sensor())
  expect tracker.sees_eye()
  Sitter.set_scene(Scene { head: Point(90.0, 400.0) })
  for _ in 0..100 { expect tracker.sample().sight is :gap(_) }

  lost_at = Camera.capture.calls.size
  expect tracker.sees_eye()
  expect Camera.capture.calls[lost_at..].all(call => call.args.lamp is not none)
}

test "the smallest pupil is found where four tiles meet" {
  sensor = Sensor { width: 1536, height: 1536 }
  center = Point(each(764.0, 768.0), each(764.0, 768.0))
  head = center.minus(Scene { head: Point(0.0, 0.0) }.pupil())
  with Camera, Sitter = Simulator(Scene { head, pupil_radius: 8.0 }, sensor) {
    var tracker = Tracker(sensor)
    expect tracker.finds_eye(4, tolerance: 1.0)
  }
}

fn times_lit(lamp: Lamp) -> Int { Camera.capture.calls.count(call => call.args.lamp == lamp) }

test "a lamp that glares is rested without a gap, and comes back when the glare has gone" {
  lamp = each(Lamp.all)
  var tracker = Tracker(Camera.sensor())
  for _ in 0..2 { expect tracker.sees_eye() }

  set_glare(lamp)
  lit_before = times_lit(lamp)
  for _ in 0..100 { expect tracker.sees_eye() }
  expect times_lit(lamp) == lit_before + 2  // Once to meet the glare, and once more after 250 ms.

  Sitter.set_scene(Scene {})
  for _ in 0..30 { expect tracker.sees_eye() }
  expect tracker.lamps.lighting is :alternating
}

test "glare may jump from one lamp to the other, and from both it's a gap" {
  var tracker = Tracker(Camera.sensor())
  for lamp in [none, none, some(Lamp.on_axis), some(Lamp.off_axis), some(Lamp.on_axis)] {
    set_glare(lamp)
    expect tracker.sees_eye()
  }

  Sitter.set_scene(Scene { on_axis_glare: Glare {}, off_axis_glare: Glare {} })
  for _ in 0..3 { expect tracker.sample().sight == :gap(:glare) }
}

test "a lamp that glares when it takes over is rested in its turn" {
  set_glare(:on_axis)
  var tracker = Tracker(Camera.sensor())
  expect tracker.sample().sight is :offset(_) and tracker.lamps.lighting is :off_axis_only

  Sitter.set_scene(Scene { on_axis_glare: Glare {}, off_axis_glare: Glare {} })
  expect tracker.sample().sight == :gap(:glare) and tracker.lamps.lighting is :off_axis_only
}

test "an eye is found behind glare that's wider than the window" {
  Sitter.set_scene(with_glare(Scene {}, each(Lamp.all), Glare { radius: 90.0 }))
  var tracker = Tracker(Camera.sensor())
  for _ in 0..12 { _ = tracker.sample() }
  expect tracker.sample().sight is :offset(_)
}

test "a dim pupil is found though the white of the eye stands out more" {
  scene = Scene { gaze: Point(0.85, 0.6), pupil_radius: 8.0, bright_pupil: 90.0 }
  found = examine_scene(scene, :on_axis_only, pair => find_pupil(pair, scene.head))
  expect found is some(center) and center.distance_to(scene.pupil()) < 0.5
}

test "glare that's too faint to saturate is escaped by a search, and stays escaped" {
  var tracker = Tracker(Camera.sensor())
  expect tracker.sees_eye()
  Sitter.set_scene(Scene { off_axis_glare: Glare { offset: Point(-10.0, -14.0), radius: -1.0 } })
  expect tracker.sample().sight == :gap(:blink)
  expect tracker.finds_eye(110)
  for _ in 0..70 { expect tracker.sees_eye() }
}

test "a pupil without a reflection is a blink" {
  var tracker = Tracker(Camera.sensor())
  time = tracker.sample().time
  view = View {
    times: FrameTimes { first: time, second: time },
    pupil: TimedPupil { center: tracker.aim, second_frame_share: 0.5 },
    on_axis: :absent,
    off_axis: :absent,
  }

  expect tracker.follow(view) == :gap(:blink)
}

test "a spot of glare from each lamp, on a shut eye, is no pupil" {
  Sitter.set_scene(Scene {
    lid: 1.0,
    daylight: 0.0,
    on_axis_glare: Glare { radius: 2.0 },
    off_axis_glare: Glare { radius: 0.0 },
  })

  var tracker = Tracker(Camera.sensor())
  for _ in 0..6 { expect tracker.sample().sight == :gap(:lost) }
}

type GlareRadius = Int where -5 <= it <= 30
data Spot { across: i8, down: i8, radius: GlareRadius }

fn Spot.glare(self) -> Glare {
  Glare { offset: Point.of_pixel(@across, @down), radius: F64(@radius) }
}

test "no noise, daylight or glare passes for an eye that's shut" (
  noise: u8,
  daylight: u8,
  on_axis: Spot?,
  off_axis: Spot?,
  seed: Int,
) {
  scene = Scene {
    lid: 1.0,
    daylight: F64(daylight),
    on_axis_glare: on_axis.map(spot => spot.glare()),
    off_axis_glare: off_axis.map(spot => spot.glare()),
  }

  with Camera, Sitter = Simulator(scene, noise: noise, seed: seed) {
    var tracker = Tracker(Camera.sensor())
    for _ in 0..6 { expect tracker.sample().sight is :gap(_) }
  }
}

type Nearby = Int where -7 <= it <= 7

// Glare beside one lamp's reflection, from too faint to saturate to larger than the reflection.
data Speck { lamp: Lamp, across: Nearby, down: Nearby, strength: Percent }

fn Speck.in_scene(self, scene: Scene) -> Scene {
  offset = scene.reflection(@lamp).minus(scene.head).plus(Point.of_pixel(@across, @down))
  with_glare(scene, @lamp, Glare { offset, radius: -4.0 + 0.07 * F64(@strength) })
}

// Takes some samples, and expects each to be a gap or the offset that the eye truly has.
fn Tracker.expect_no_false_offset(edit self, samples: Size) {
  scene = Sitter.scene()
  for _ in 0..samples {
    if @sample().sight is :offset(offset) {
      expect offset.distance_to(scene.pupil().minus(scene.head)) < 1.0
    }
  }
}

test "no glare by a reflection gives a false offset" (pose: Pose, speck: Speck) {
  Sitter.set_scene(pose.scene())
  var tracker = Tracker(Camera.sensor())
  expect tracker.finds_eye(8, tolerance: 1.0) and tracker.sees_eye(tolerance: 1.0)

  Sitter.set_scene(speck.in_scene(pose.scene()))
  tracker.expect_no_false_offset(12)
}

test "faint glare beside a small pupil doesn't stretch it" {
  pose = Pose { across: 26, down: 85, shift: 4, radius: 9 }
  Sitter.set_scene(pose.scene())
  var tracker = Tracker(Camera.sensor())
  expect tracker.sees_eye()

  Sitter.set_scene(
    Speck { lamp: :on_axis, across: 5, down: 6, strength: 29 }.in_scene(pose.scene())
  )
  tracker.expect_no_false_offset(150)
}

// Expects a hot pixel to cost no sample, and to leave the offsets as they were without it.
fn expect_harmless_hot_pixel(scene: Scene, hot_pixel: HotPixel) {
  Sitter.set_scene(with_glare(scene, none))
  var tracker = Tracker(Camera.sensor())
  expect tracker.finds_eye(8, tolerance: 1.0) and tracker.sees_eye(tolerance: 1.0)

  // The pixel is there as the glare begins, so it's also in a pair that has both lamps.
  Sitter.set_scene(scene)
  sights = with Camera = hot_pixel { List.filled_by(3, _ => tracker.sample().sight) }
  :offset(usual) = tracker.sample().sight else panic("no eye")
  for sight in sights {
    expect sight is :offset(offset) and offset.distance_to(usual) < 0.3
  }
}

test "no pixel around the only usable reflection does harm by being hot" {
  (lamp, x) = each((Lamp.off_axis, 320), (Lamp.on_axis, 329))
  expect_harmless_hot_pixel(
    with_glare(Scene {}, lamp),
    HotPixel(x + each(-4..=4), 240 + each(-4..=4)),
  )
}

test "a hot pixel on a small pupil's outline doesn't hide it" {
  scene = Pose { across: 0, down: 78, shift: 40, radius: 8 }.scene()
  expect_harmless_hot_pixel(scene, HotPixel(329, 235))
}

test "no hot pixel by a reflection does harm, whichever lamp glares" (
  pose: Pose,
  glaring_lamp: Lamp?,
  beside: Lamp,
  across: Nearby,
  down: Nearby,
) {
  x = if beside is :on_axis { 320 } else { 329 }
  expect_harmless_hot_pixel(
    with_glare(pose.scene(), glaring_lamp),
    HotPixel(x + across, 241 + down),
  )
}

// Where the tracker puts the pupil, once it has had a few samples to find it.
fn Tracker.settled_pupil(edit self) -> Point {
  for _ in 0..8 { _ = @sample() }
  @look().pupil?.center else panic("no pupil")
}

test "a still pupil is put in the same place, whether it was followed there or searched for" (
  pose: Pose,
  across: Nearby,
  down: Nearby,
) with Camera, Sitter = Simulator(noise: 0) {
  scene = pose.scene()
  Sitter.set_scene(Scene { ..scene, head: scene.head.plus(Point.of_pixel(across, down)) })
  var follower = Tracker(Camera.sensor()), searcher = Tracker(Camera.sensor())
  _ = follower.settled_pupil()

  // This is about three pixels of the screen.
  Sitter.set_scene(scene)
  expect follower.settled_pupil().distance_to(searcher.settled_pupil()) < 0.05
}

test "a head that has never been still gives the usual offset once it stops, whichever lamp glares" (
  pose: Pose,
  moves: Moves,
  glaring_lamp: Lamp?,
) {
  set_time_limit(120s)
  var moved = Tracker(Camera.sensor()), still = Tracker(Camera.sensor())
  Sitter.set_scene(pose.scene())
  _ = moved.settled_pupil()
  moved.cornea = Cornea()  // It keeps the eye in view, but forgets what the still head taught it.
  for move in moves {
    set_head_speed(move.speed())
    for _ in 0..move.samples { _ = moved.sample() }
  }

  stop_head()
  _ = still.settled_pupil()
  set_glare(glaring_lamp)
  :offset(usual) = still.sample().sight else panic("no eye")
  expect moved.sample().sight is :offset(offset) and offset.distance_to(usual) < 0.5
}

type PupilBrightness = Int where 70 <= it <= 190

// The mean offset of some samples, while the head moves.
fn Tracker.offset_at_speed(edit self, head_speed: Point) -> Point {
  set_head_speed(head_speed)
  point.mean(List.filled_by(8, _ => {
    :offset(offset) = @sample().sight else panic("no eye")
    offset
  }))
}

test "however bright the pupil, a head has the same offset going each way" (
  pose: Pose,
  brightness: PupilBrightness,
  across: HeadSpeed,
  down: HeadSpeed,
) {
  Sitter.set_scene(Scene { ..pose.scene(), bright_pupil: F64(brightness) })
  var tracker = Tracker(Camera.sensor())
  _ = tracker.settled_pupil()
  speed = Point.of_pixel(across, down)
  going = tracker.offset_at_speed(speed)
  expect tracker.offset_at_speed(speed.times(-1.0)).distance_to(going) < 0.4
}

type Edge = left | right | top | bottom

test "no edge of the sensor gives a false offset" (pose: Pose, edge: Edge, lamp: Lamp) {
  sensor = Sensor { width: 96, height: 96 }
  scene = Scene { ..pose.scene(), head: Point(44.0, 55.0) }
  with Camera, Sitter = Simulator(scene, sensor) {
    var tracker = Tracker(sensor)
    expect tracker.finds_eye(8, tolerance: 1.0) and tracker.sees_eye(tolerance: 1.0)

    // That lamp's reflection crosses the edge, half a pixel at a time.
    for step in -8..=6 {
      beyond = F64(step) / 2.0 + F64(pose.shift) / 200.0
      place = match edge {
        :left => Point(-beyond, 55.0)
        :right => Point(95.0 + beyond, 55.0)
        :top => Point(44.0, -beyond)
        :bottom => Point(44.0, 95.0 + beyond)
      }

      Sitter.set_scene(Scene {
        ..scene,
        head: scene.head.plus(place.minus(scene.reflection(lamp))),
      })

      tracker.expect_no_false_offset(1)
    }
  }
}

type ClearFrames = Int where 0 <= it <= 50
type VeiledFrames = Int where 1 <= it <= 120

// Lays faint glare over the top of the pupil in some of one lamp's frames, in a repeating pattern.
// Each kind of frame is simulated once and then replayed, which is much quicker.
type Veil {
  lamp: Lamp,
  clear: ClearFrames,
  veiled: VeiledFrames,
  lit_count: Size = 0,
  frames: Map<(Lamp?, Bool), Pixels> = Map(),
  time: Duration,
}

Veil is Camera {
  forward sensor

  fn capture(edit self, window: Window, lamp: Lamp?, edit pixels: Pixels) -> Camera.capture {
    @lit_count += Int(lamp == @lamp)
    is_veiled = lamp == @lamp and @lit_count % (@clear + @veiled) >= @clear
    if @frames.get((lamp, is_veiled)) is some(frame) {
      pixels = frame
    } else {
      _ = Camera.capture(window, lamp, edit pixels)
      if is_veiled {
        for row in 25..41 { pixels[row][18..78].fill(190) }
      }

      @frames[(lamp, is_veiled)] = pixels
    }

    @time += 2ms
    :captured(Exposure { window, time: @time })
  }
}

test "however one lamp's faint glare comes and goes, the eye is soon seen without a gap" (
  lamp: Lamp,
  clear: ClearFrames,
  veiled: VeiledFrames,
) {
  sensor = Sensor { width: 96, height: 96 }
  with Camera, Sitter = Simulator(Scene { head: Point(48.0, 55.0) }, sensor) {
    var tracker = Tracker(sensor)
    _ = tracker.sample()
    start = tracker.sample().time
    with Camera = Veil { lamp, clear, veiled, time: start } {
      while tracker.sample().time < start + 1.5s {}
      for _ in 0..150 { expect tracker.sees_eye() }
    }
  }
}
