// Directs the simulated sitter. Each helper changes one thing, and keeps the rest of the scene.

import ../../camera { Lamp }
import ../../gaze { Position, Screen }
import ../../simulator { Point, Scene, Sitter }
import ./display { screen }
import ./fixtures { with_glare }

// A place on the glass runs from (0, 0) to (1, 1).
pub fn look_at_place(gaze: Point) { Sitter.set_scene(Scene { ..Sitter.scene(), gaze }) }

pub fn look_at(pixel: Position, size: Screen = screen) {
  look_at_place(Point(F64(pixel.x) / F64(size.width), F64(pixel.y) / F64(size.height)))
}

pub fn shut_lid() { Sitter.set_scene(Scene { ..Sitter.scene(), lid: 1.0 }) }
pub fn open_lid() { Sitter.set_scene(Scene { ..Sitter.scene(), lid: 0.0 }) }

// Has one lamp glare and not the other, or with none, clears all glare.
pub fn set_glare(lamp: Lamp?) { Sitter.set_scene(with_glare(Sitter.scene(), lamp)) }

pub fn set_head_speed(head_speed: Point) {
  Sitter.set_scene(Scene { ..Sitter.scene(), head_speed })
}

pub fn stop_head() { set_head_speed(Point(0.0, 0.0)) }
