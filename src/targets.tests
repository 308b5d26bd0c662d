const screen = Screen { width: 1920, height: 1080 }
const first_target = Target { number: 1, left: 380, top: 220, width: 200, height: 100 }

fn number_at(targets: [Target], x: Int, y: Int) -> Int? {
  target_at(targets, screen, Position { x, y })?.number
}

fn square(number: Int, left: Int, top: Int) -> Target {
  Target { number, left, top, width: 100, height: 100 }
}

test "a list is refused for its first bad target" {
  seven = square(7, 0, 0)
  expect validate([]) succeeds
  expect validate([seven, first_target, square(7, 500, 500)]) fails :repeated_number(7)
  expect validate([first_target, Target { ..seven, width: each(0, -1) }]) fails :too_small(7)
  expect validate([Target { ..seven, height: 0 }, seven]) fails :too_small(7)
  expect validate([Target { ..seven, width: 1, height: 1, left: -5 }]) succeeds
}

test "a dwell time is 600 ms by default, and may be from 100 ms to 10 s" {
  expect first_target.dwell_time == 600ms
  expect validate([Target { ..first_target, dwell_time: each(100ms, 10s) }]) succeeds

  bad = Target { ..first_target, dwell_time: each(99_999us, 10_000_001us, -1s) }
  expect validate([bad]) fails :dwell_time_out_of_range(1)
}

test "a refusal says why" {
  expect "{BadTarget.repeated_number(7)}" == "more than one target is numbered 7"
  expect "{BadTarget.too_small(7)}" == "target 7 has a width or height below 1"
  expect "{BadTarget.dwell_time_out_of_range(7)}"
    == "target 7 has a dwell time outside 100 ms to 10 s"
}

test "a target reaches 30 pixels in a straight line" {
  targets = [first_target, Target { ..first_target, number: 2, left: 1340, top: 760 }]
  expect number_at(targets, 609, 270) == 1 and number_at(targets, 597, 343) == 1
  expect number_at(targets, 610, 270) is none and number_at(targets, 598, 343) is none
  expect number_at(targets, 350, 270) == 1 and number_at(targets, 480, 190) == 1
  expect number_at(targets, 349, 270) is none and number_at(targets, 480, 189) is none
}

test "the nearest target wins, and then the later one" {
  overlapping = [first_target, square(3, 560, 220)]
  expect number_at(overlapping, 570, 270) == 3 and number_at(overlapping, 550, 270) == 1

  apart = [first_target, square(3, 621, 220)]
  expect number_at(apart, 599, 270) == 1 and number_at(apart, 600, 270) == 3
  expect number_at(apart.reversed(), 600, 270) == 1
}

test "only a target's pixels on the screen count" {
  expect number_at([square(1, 1920, 490)], each(1919, 1920, 1950), 540) is none
  expect number_at([square(1, 900, -100)], 950, each(0, -1, -50)) is none
  expect number_at([square(1, 1900, 490)], 1949, 540) == 1
  expect number_at([square(1, 1900, 490)], 1950, 540) is none
}

test "targets and pixels at the ends of the integers are no trouble" {
  (low, high) = (Int.min_value(), Int.max_value())
  huge = Target { number: 1, left: 5, top: -5, width: high, height: high }
  far = [square(2, high, high), square(3, low, low), Target { ..huge, number: 4, left: low }]
  expect number_at([huge] + far, 1919, 1079) == 1
  expect number_at([huge] + far, each(low, high), each(low, 0, high)) is none
}

type Place = Int where -40 <= it <= 60
type Length = Int where 1 <= it <= 30
type Rectangles = List<(Place, Place, Length, Length)> where it.size <= 5

test "a position is on the target that a search of every pixel finds" (
  rectangles: Rectangles,
  x: Place,
  y: Place,
) {
  var targets = List<Target>(), expected: Target? = none, least = 30.0
  for number, (left, top, width, height) in rectangles {
    target = Target { number, left, top, width, height }
    targets.push(target)
    for column in 0..25 {
      for row in 0..20 {
        distance = F64((column - x).pow(2) + (row - y).pow(2)).sqrt()
        if left <= column < left + width and top <= row < top + height and distance <= least {
          (expected, least) = (target, distance)
        }
      }
    }
  }

  expect target_at(targets, Screen { width: 25, height: 20 }, Position { x, y }) == expected
}
