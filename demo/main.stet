// Calibrates a simulated sitter, and then shows what the driver reports as things go wrong for it.

import gaze { Driver, Position, Reading, Screen }
import gaze/camera { Camera }
import gaze/simulator { Glare, Point, Scene, Simulator, Sitter }

const screen = Screen { width: 1920, height: 1080 }
const polls_per_event = 150

fn main() {
  with Camera, Sitter = Simulator() {
    var driver = Driver(screen)

    // A real program would draw the dot here.
    driver.calibrate(dot => look_at(dot))

    look_at(Position { x: 1500, y: 300 })
    watch(edit driver, "The sitter looks at (1500, 300)")

    Sitter.blink(250ms)
    watch(edit driver, "They blink")

    Sitter.set_scene(Scene { ..Sitter.scene(), head_speed: Point(150.0, -80.0) })
    watch(edit driver, "They lean to one side")

    Sitter.set_scene(Scene { gaze: Sitter.scene().gaze, head: Point(120.0, 380.0) })
    watch(edit driver, "Their eye jumps out of the window")

    Sitter.set_scene(Scene { ..Sitter.scene(), on_axis_glare: Glare {} })
    watch(edit driver, "One lamp glares in their glasses")

    look_at(Position { x: 400, y: 800 })
    watch(edit driver, "They look at (400, 800) through the glare")

    Sitter.set_scene(Scene { ..Sitter.scene(), off_axis_glare: Glare {} })
    watch(edit driver, "Both lamps glare")
  }
}

fn look_at(target: Position) {
  place = Point(F64(target.x) / F64(screen.width), F64(target.y) / F64(screen.height))
  Sitter.set_scene(Scene { ..Sitter.scene(), gaze: place })
}

// Readings of one kind in a row, and where they left the pointer.
data Run { kind: Text, count: Size = 0, pointer: Position }

fn watch(edit driver: Driver, event: Str) {
  var runs = List<Run>()
  for _ in 0..polls_per_event {
    kind = kind_of(driver.poll())
    pointer = driver.pointer else continue
    if runs.last()?.kind != kind { runs.push(Run { kind, pointer }) }
    edit run = runs[runs.size - 1]
    run.count += 1
    run.pointer = pointer
  }

  Console.print(event)
  for run in runs {
    tally = "{run.count} x {run.kind}"
    Console.print("  {tally.pad_end(20)} pointer at ({run.pointer.x}, {run.pointer.y})")
  }
}

fn kind_of(reading: Reading) -> Text {
  match reading {
    :position(_) => "position"
    :gap(gap) => "gap ({gap})"
    :uncalibrated => "uncalibrated"
  }
}
