// Finds places that may be a pupil: where the difference stands above everything around it.

import ./frames { Pair }
import ./point { Point, origin }
import ./pupil { iris_reach, min_contrast }
import ./shine
import ./windows

// A peak has to stay high for this far along each diagonal, which a reflection doesn't.
const plateau_reach = 2

const max_leads = 8

// A pair's most prominent peaks, in order. `places[tried..count]` are still to be tried.
pub type Leads {
  places: [Point; max_leads] = [origin; max_leads],
  count: Size = 0,
  tried: Size = 0,
}

pub fn Leads.new() -> Leads { Leads {} }

pub fn Leads.find(pair: Pair) -> Leads {
  claim never allocates

  var leads = Leads()
  while leads.count < max_leads {
    leads.places[leads.count] = highest(pair, leads.places[..leads.count]) else break
    leads.count += 1
  }

  leads
}

pub fn Leads.next(edit self) -> Point? {
  if @tried == @count { return none }
  @tried += 1
  @places[@tried - 1]
}

// The most prominent peak that isn't near any of `known`. Both are in the sensor's pixels.
fn highest(pair: Pair, known: [Point]) -> Point? {
  reach = Reach(pair.window.step)
  stride = max(reach.plateau, 1)
  var best: Point? = none, to_beat = min_contrast
  for y in 0..pair.window.rows by stride {
    for x in 0..pair.window.columns by stride {
      height = prominence(pair, x, y, reach, to_beat) else continue

      // From beside a reflection, most of the pupil's edge would be hidden behind it.
      if shine.is_near_reflection(pair, x, y, reach.plateau) { continue }
      place = windows.on_sensor(pair.window, Point.of_pixel(x, y))
      if known.any(other => other.distance_to(place) < F64(iris_reach)) { continue }
      best = place
      to_beat = height
    }
  }

  best
}

// Where `prominence` reads around a place, in a window's samples. The plateau is in the pupil, and
// the ring is on the iris, `straight` along one axis or `diagonal` along both.
data Reach { plateau: Int, straight: Int, diagonal: Int }

fn Reach.new(step: Int) -> Reach {
  Reach {
    plateau: plateau_reach / step,
    straight: iris_reach.ceil_div(step),

    // 5 / 7 is about 1 / √2, which puts the diagonal places on the same ring as the straight ones.
    diagonal: (iris_reach * 5 / 7).ceil_div(step),
  }
}

// How far a sample stands above a ring around it, or none unless that's more than `to_beat`.
// Most of a search's time is spent here, so it's inline, and reads raw samples. In a close-up, a
// hot pixel spoils only the few places that read it, and a pupil has others. In a survey, there's
// no telling which pixels are hot.
inline fn prominence(pair: Pair, x: Int, y: Int, reach: Reach, to_beat: Int) -> Int? {
  Reach { plateau, straight, diagonal } = reach
  if not pair.has(x - plateau, y - plateau) or not pair.has(x + plateau, y + plateau) {
    return none
  }

  var level = pair.raw_difference(x, y)
  for row in [y - plateau, y + plateau] {
    for column in [x - plateau, x + plateau] {
      level = min(level, pair.raw_difference(column, row))
    }
  }

  var lowest: Int? = none
  for (across, down) in [
    (straight, 0),
    (0, straight),
    (diagonal, diagonal),
    (diagonal, -diagonal),
  ] {
    for (column, row) in [(x + across, y + down), (x - across, y - down)] {
      if not pair.has(column, row) { continue }
      height = level - pair.raw_difference(column, row)
      if height <= to_beat { return none }
      lowest = min(height, lowest else height)
    }
  }

  lowest
}
