// A driver for an infrared eye tracker, which turns a camera's frames into a pointer on the screen.

pub module
