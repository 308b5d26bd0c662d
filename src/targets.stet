// The things on the screen that a sitter can choose, and which of them a position is on.

import ./screen as screens { Position, Screen }

const shortest_dwell = 100ms
const longest_dwell = 10s

// A position is on a target if it's within this many pixels of it.
const reach = 30

// A rectangle of the screen's pixels, which is chosen by looking at it for `dwell_time`.
pub data Target {
  number: Int,
  left: Int,
  top: Int,
  width: Int,
  height: Int,
  dwell_time: Duration = 600ms,
}

// Why a list was refused, with the number of the first target at fault.
pub type BadTarget = repeated_number(Int) | too_small(Int) | dwell_time_out_of_range(Int)

pub BadTarget is Shown {
  fn text(self) -> Text {
    match self {
      :repeated_number(number) => "more than one target is numbered {number}"
      :too_small(number) => "target {number} has a width or height below 1"
      :dwell_time_out_of_range(number) => "target {number} has a dwell time outside 100 ms to 10 s"
    }
  }
}

pub fn validate(targets: [Target]) fails BadTarget {
  claim succeeds == is_acceptable(targets)

  var numbers = Set<Int>()
  for at, target in targets {
    invariant every number: Int {
      numbers.has(number) == any i in 0..at { targets[i].number == number }
    }

    if numbers.has(target.number) { fail :repeated_number(target.number) }
    if target.width < 1 or target.height < 1 { fail :too_small(target.number) }
    if not (shortest_dwell <= target.dwell_time <= longest_dwell) {
      fail :dwell_time_out_of_range(target.number)
    }

    numbers.add(target.number)
  }
}

pub spec fn is_acceptable(targets: [Target]) -> Bool {
  every i in 0..targets.size {
    targets[i].width >= 1
      and targets[i].height >= 1
      and 100ms <= targets[i].dwell_time <= 10s
      and every j in 0..i { targets[j].number != targets[i].number }
  }
}

// The nearest target that's within reach of a pixel, which may be beyond the screen. Of several
// that are as near, it's the last.
pub fn target_at(targets: [Target], screen: Screen, pixel: Position) -> Target? {
  claim (result is none) == targets.all(target => squared_distance(target, screen, pixel) is none)
  claim if result is some(found) {
    any i in 0..targets.size {
      targets[i] == found and is_last_nearest(targets, i, screen, pixel)
    }
  }

  var nearest: Target? = none, least = Int.max_value()
  spec var place = 0
  for at, target in targets {
    invariant if nearest is some(found) {
      0 <= place < at
        and targets[place] == found
        and squared_distance(found, screen, pixel) == least
        and is_last_nearest(targets[..at], place, screen, pixel)
    } else {
      least > 900 and every i in 0..at { squared_distance(targets[i], screen, pixel) is none }
    }

    if target.squared_distance_to(screen, pixel) is some(squared) and squared <= least {
      (nearest, least) = (target, squared)
      spec place = at
    }
  }

  nearest
}

fn Target.squared_distance_to(self, screen: Screen, pixel: Position) -> Int? {
  claim result == squared_distance(self, screen, pixel)

  across = try distance_to_span(pixel.x, @left, @width, screen.width)
  down = try distance_to_span(pixel.y, @top, @height, screen.height)
  squared = across * across + down * down
  if squared <= reach * reach { squared } else { none }
}

// Along one axis, how far `at` is from the part of a span that's on the screen. It's none if no
// part is within reach. A span may start and end anywhere, so the sums need more than 64 bits.
fn distance_to_span(at: Int, start: Int, length: Int, side: Int) -> Int? {
  first = i128(max(start, 0))
  last = min(i128(start) + length, side) - 1
  distance = max(max(first - at, at - last), 0)
  if first <= last and distance <= reach { Int(distance) } else { none }
}

// The square of the distance to a target's nearest pixel on the screen, if that's within 30.
spec fn squared_distance(target: Target, screen: Screen, pixel: Position) -> Int? {
  (left, right) = (max(target.left, 0), min(target.left + target.width, screen.width) - 1)
  (top, bottom) = (max(target.top, 0), min(target.top + target.height, screen.height) - 1)
  if left > right or top > bottom { return none }

  across = pixel.x - max(left, min(pixel.x, right))
  down = pixel.y - max(top, min(pixel.y, bottom))
  if across * across + down * down <= 30 * 30 { across * across + down * down } else { none }
}

// Whether a target is within reach, none is nearer, and no later one is as near.
spec fn is_last_nearest(targets: [Target], at: Int, screen: Screen, pixel: Position) -> Bool {
  0 <= at < targets.size
    and squared_distance(targets[at], screen, pixel) is some(least)
    and every i in 0..targets.size {
      if squared_distance(targets[i], screen, pixel) is some(other) {
        other > least or (other == least and i <= at)
      }
    }
}
