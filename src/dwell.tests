const delete = Target { number: 1, left: 0, top: 0, width: 400, height: 400, dwell_time: 200ms }
const confirm = Target { ..delete, number: 2 }

// With a power of two, a pixel's place is exact.
const screen = Screen { width: 1024, height: 1024 }

fn place_of(x: Int, y: Int) -> Point { Point.of_pixel(x, y).times(1.0 / 1024.0) }

fn DwellTimer.look(edit self, target: Target?, time: Duration, x: Int = 0, y: Int = 0) -> Int? {
  @note(:look(Look { place: place_of(x, y), screen, target, time }))
}

// A timer that has gathered 150 ms on `delete`, by its seventh position, at 150 ms.
fn dwelling_timer() -> DwellTimer {
  var timer = DwellTimer()
  for i in 0..7 { expect timer.look(delete, 25ms * i) is none }
  expect timer.dwell() == Dwell { target: delete, gathered: 150ms }
  timer
}

// A timer that has chosen `delete`, at (0, 0).
fn waiting_timer() -> DwellTimer {
  var timer = dwelling_timer()
  expect timer.look(delete, 200ms) == 1 and timer.dwell() is none
  timer
}

test "a dwell chooses as it reaches the dwell time, and no sooner" {
  var timer = dwelling_timer()
  expect timer.look(delete, 199_999us) is none
  expect timer.look(delete, each(200ms, 250ms)) == 1 and timer.dwell() is none
}

test "a position adds at most 100 ms" {
  var timer = DwellTimer()
  expect timer.look(delete, 5s) is none and timer.dwell()?.gathered == 0s
  expect timer.look(delete, 5s + each(100ms, 100_001us, 1h)) is none
  expect timer.dwell()?.gathered == 100ms
}

test "a blink holds a dwell, and the position after it adds nothing" {
  var timer = dwelling_timer()
  expect timer.note(:blink) is none and timer.dwell()?.gathered == 150ms
  expect timer.look(delete, 400ms) is none and timer.dwell()?.gathered == 150ms
  expect timer.look(delete, 410ms) is none and timer.dwell()?.gathered == 160ms
}

// A timer that has gathered the whole dwell time on `delete`, from only five positions.
fn hurried_timer() -> DwellTimer {
  var timer = DwellTimer()
  for i in 0..5 { expect timer.look(delete, 100ms * i) is none }
  expect timer.dwell() == Dwell { target: delete, gathered: 200ms }
  timer
}

test "a blink holds the count, and the position after it may choose" {
  var timer = hurried_timer()
  for time in [1s, 2s] {
    expect timer.note(:blink) is none and timer.look(delete, time) is none
  }

  expect timer.note(:blink) is none and timer.look(delete, 3s) == 1
}

test "whatever cancels a dwell cancels its count" {
  var timer = hurried_timer()
  elsewhere = Look { place: place_of(900, 900), screen, target: none, time: 500ms }
  _ = timer.note(
    each(Event.interruption, :look(elsewhere), :look(Look { ..elsewhere, target: confirm }))
  )
  for i in 0..7 { expect timer.look(delete, 1s + 100ms * i) is none }
  expect timer.look(delete, 1700ms) == 1
}

test "an interruption, or a position on no target, cancels a dwell" {
  var timer = dwelling_timer()
  nowhere = Look { place: place_of(900, 900), screen, target: none, time: 160ms }
  expect timer.note(each(Event.interruption, Event.look(nowhere))) is none and timer.dwell() is none
  expect timer.look(delete, 250ms) is none and timer.dwell()?.gathered == 0s
}

test "a position on another target begins a dwell there, even after a blink" {
  var timer = dwelling_timer()
  if each(false, true) { _ = timer.note(:blink) }
  expect timer.look(confirm, 250ms) is none
  expect timer.dwell() == Dwell { target: confirm, gathered: 0s }
}

test "looking away takes more than 50 pixels in a straight line, and may begin a dwell" {
  var timer = waiting_timer()
  (x, y) = each((0, 0), (50, 0), (0, -50), (-30, 40))
  expect timer.look(confirm, 300ms, x, y) is none and timer.dwell() is none

  (far_x, far_y) = each((51, 0), (1, -50), (-31, 40), (Int.min_value(), Int.min_value()))
  expect timer.look(confirm, 400ms, far_x, far_y) is none
  expect timer.dwell() == Dwell { target: confirm, gathered: 0s }
}

test "a look anywhere on a target with the chosen number isn't a look away" {
  var timer = waiting_timer()
  moved = Target { ..delete, left: 100, dwell_time: 1s }
  expect timer.look(each(delete, moved), 300ms, 300, 300) is none and timer.dwell() is none
  expect timer.look(confirm, 400ms) is none and timer.dwell() is none

  _ = timer.look(none, 500ms, 900, 900)
  expect timer.look(delete, 600ms) is none and timer.dwell()?.gathered == 0s
}

test "no gap ends the wait, and nor does the target's going" {
  var timer = waiting_timer()
  expect timer.note(each(Event.blink, Event.interruption)) is none
  expect timer.look(none, 300ms) is none
  expect timer.look(confirm, 400ms) is none and timer.dwell() is none
}

test "a look at the very place of a choice isn't a look away, at any two sizes" (
  chosen_at: Screen,
  later: Screen,
  place: Point,
) {
  var timer = dwelling_timer()
  expect timer.note(:look(Look { place, screen: chosen_at, target: delete, time: 200ms })) == 1
  expect timer.note(:look(Look { place, screen: later, target: confirm, time: 300ms })) is none
  expect timer.dwell() is none
}

test "looking away takes more than 50 pixels of the current size" {
  var timer = dwelling_timer()
  expect timer.look(delete, 200ms, 256, 256) == 1

  // These are pixels of the old size, which are half as wide and twice as high.
  reshaped = Screen { width: 512, height: 2048 }
  (x, y, is_away) = each((356, 256, false), (358, 256, true), (256, 281, false), (256, 282, true))
  _ = timer.note(:look(Look { place: place_of(x, y), screen: reshaped, target: confirm, time: 1s }))
  expect (timer.dwell() is not none) == is_away
}
