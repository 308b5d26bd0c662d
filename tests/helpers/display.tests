// The screens that tests use, and some pixels of the usual one.

import ../../gaze { Position, Screen }

pub const screen = Screen { width: 1920, height: 1080 }
pub const coarse_screen = Screen { width: 1280, height: 720 }
pub const fine_screen = Screen { width: 3840, height: 2160 }

pub const upper_left = Position { x: 480, y: 270 }
pub const middle = Position { x: 960, y: 540 }
pub const lower_right = Position { x: 1440, y: 810 }

// What a test's `show` fails with.
pub data DisplayClosed {}
