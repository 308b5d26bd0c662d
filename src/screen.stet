import ./point { Point }

pub type ScreenSide = Int where it >= 1

pub data Screen { width: ScreenSide, height: ScreenSide }

// A pixel of the screen, counted from its top left.
pub data Position { x: Int, y: Int }

// The pixel at a place that runs from (0, 0) to (1, 1). A gaze beyond the screen stops at its edge.
pub fn position_at(screen: Screen, place: Point) -> Position {
  claim 0 <= result.x < screen.width and 0 <= result.y < screen.height

  Position { x, y } = unbounded_position_at(screen, place)
  Position { x: x.clamp(0, screen.width - 1), y: y.clamp(0, screen.height - 1) }
}

// The pixel that a place would be at, if the screen had no edge.
pub fn unbounded_position_at(screen: Screen, place: Point) -> Position {
  Position { x: pixel_at(place.x, screen.width), y: pixel_at(place.y, screen.height) }
}

fn pixel_at(share: F64, side: ScreenSide) -> Int { (share * F64(side)).round().to_int_clamped() }
