// The things on the screen that a sitter can choose, and which of them a position is on.

import ./screen as screens { Position, Screen }

const shortest_dwell = 100ms
const longest_dwell = 10s

// A position is on a target if it's within this many pixels of it.
const reach = 30

// A rectangle of the screen's pixels, which is chosen by looking at it for `dwell_time`.
pub data Target {
  number: Int,
  left: Int,
  top: Int,
  width: Int,
  height: Int,
  dwell_time: Duration = 600ms,
}

// Why a list was refused, with the number of the first target at fault.
pub type BadTarget = repeated_number(Int) | too_small(Int) | dwell_time_out_of_range(Int)

pub BadTarget is Shown {
  fn text(self) -> Text {
    match self {
      :repeated_number(number) => "more than one target is numbered {number}"
      :too_small(number) => "target {number} has a width or height below 1"
      :dwell_time_out_of_range(number) => "target {number} has a dwell time outside 100 ms to 10 s"
    }
  }
}

pub fn validate(targets: [Target]) fails BadTarget {
  var numbers = Set<Int>()
  for target in targets {
    if numbers.has(target.number) { fail :repeated_number(target.number) }
    if target.width < 1 or target.height < 1 { fail :too_small(target.number) }
    if not (shortest_dwell <= target.dwell_time <= longest_dwell) {
      fail :dwell_time_out_of_range(target.number)
    }

    numbers.add(target.number)
  }
}

// The nearest target that's within reach of a pixel, which may be beyond the screen. Of several
// that are as near, it's the last.
pub fn target_at(targets: [Target], screen: Screen, pixel: Position) -> Target? {
  var nearest: Target? = none, least = reach * reach
  for target in targets {
    across = distance_to_span(pixel.x, target.left, target.width, screen.width) else continue
    down = distance_to_span(pixel.y, target.top, target.height, screen.height) else continue
    squared = across * across + down * down
    if squared <= least { (nearest, least) = (target, squared) }
  }

  nearest
}

// Along one axis, how far `at` is from the part of a span that's on the screen. It's none if no
// part is within reach. A span may start and end anywhere, so the sums need more than 64 bits.
fn distance_to_span(at: Int, start: Int, length: Int, side: Int) -> Int? {
  first = i128(max(start, 0))
  last = min(i128(start) + length, side) - 1
  distance = max(max(first - at, at - last), 0)
  if first <= last and distance <= reach { Int(distance) } else { none }
}
