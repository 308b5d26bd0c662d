test "a place becomes a pixel, and stops at the edges" {
  screen = Screen { width: 1920, height: 1080 }
  expect position_at(screen, Point(0.1, 0.5)) == Position { x: 192, y: 540 }
  expect position_at(screen, Point(-3.0, 1.0)) == Position { x: 0, y: 1079 }
}

test "a place goes to the nearest pixel" {
  expect position_at(Screen { width: 10, height: 10 }, Point(0.24, 0.26)) == Position { x: 2, y: 3 }
}

test "without the edges, a place goes on beyond the screen" {
  screen = Screen { width: 1920, height: 1080 }
  expect unbounded_position_at(screen, Point(1.1, -0.5)) == Position { x: 2112, y: -540 }
}
