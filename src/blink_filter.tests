test "the twelfth offset releases the mean of the middle four" {
  var filter = BlinkFilter()
  for i in 1..=11 {
    expect filter.pass(:offset(Point.of_pixel(i, 0))) == :gap(:lost)
  }

  expect filter.pass(:offset(Point(12.0, 0.0))) == :offset(Point(6.5, 0.0))
  expect filter.pass(:offset(Point(13.0, 0.0))) == :offset(Point(7.5, 0.0))
}

test "nothing within four samples of a blink gets through" (
  closing: [Point; 4],
  opening: [Point; 4],
) {
  steady = Sight.offset(Point(1.0, 2.0))
  var filter = BlinkFilter()
  for _ in 0..11 { _ = filter.pass(steady) }

  for offset in closing { expect filter.pass(:offset(offset)) == steady }
  expect filter.pass(:gap(:blink)) == :gap(:blink)
  for offset in opening { expect filter.pass(:offset(offset)) == :gap(:blink) }
  for _ in 0..7 { expect filter.pass(steady) == :gap(:blink) }
  expect filter.pass(steady) == steady
}

test "a gap keeps its reason until the eye has settled" {
  gap = Sight.gap(each(Gap.all))
  var filter = BlinkFilter()
  expect filter.pass(gap) == gap
  for _ in 0..11 { expect filter.pass(:offset(origin)) == gap }
}

test "once its samples are forgotten, an open eye is lost until there are twelve new ones" {
  var filter = BlinkFilter()
  _ = filter.pass(:gap(:blink))
  for _ in 0..12 { _ = filter.pass(:offset(Point(1.0, 2.0))) }

  filter.forget_samples()
  for _ in 0..11 { expect filter.pass(:offset(origin)) == :gap(:lost) }
  expect filter.pass(:offset(origin)) == :offset(origin)
}
