import ../tests/helpers/fixtures { HeadSpeed }

const truth = Point(9.0, 0.0)

// The sighting of a head that's at `head_at` each time, in a pair that begins at `time`.
fn sighting_at(time: Duration, head_at: fn(F64) -> Point) -> Sighting {
  Sighting {
    on_axis: head_at(time.float_seconds()),
    off_axis: head_at((time + 2ms).float_seconds()).plus(truth),
    times: FrameTimes { first: time, second: time + 2ms },
  }
}

type IntervalMs = Int where 4 <= it <= 100

test "two sightings of a head at a steady speed give the true spacing, at any pace" (
  across: HeadSpeed,
  down: HeadSpeed,
  interval: IntervalMs,
) {
  var spacing = Spacing()
  for time in [1s, 1s + 1ms * interval] {
    expect spacing.mean is none
    spacing.learn(sighting_at(time, seconds => Point.of_pixel(across, down).times(seconds)))
  }

  expect spacing.mean is some(mean) and mean.distance_to(truth) < 1e-6
}

test "a tremor that slow polls can't follow hardly shifts what a still head gave" {
  var spacing = Spacing()
  for i in 0..20 { spacing.learn(sighting_at(4ms * i, _ => Point(0.0, 0.0))) }

  // It's eight times a second, at up to 700.
  interval = each(30ms, 50ms, 94ms)
  for i in 0..1000 {
    spacing.learn(
      sighting_at(1s + interval * i, seconds => Point(14.0 * (50.0 * seconds).sin(), 0.0))
    )
    expect spacing.mean is some(mean) and mean.distance_to(truth) < 0.1
  }
}
