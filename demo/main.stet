// Calibrates a simulated sitter, shows what the driver reports as things go wrong for it, and then
// has them choose a target, and changes the screen's size.

import gaze { Position, Screen }
import gaze/camera { Camera }
import gaze/choosing { Chooser, Report, Target }
import gaze/simulator { Glare, Point, Scene, Simulator, Sitter }

const screen = Screen { width: 1920, height: 1080 }
const polls_per_event = 150

fn main() {
  with Camera, Sitter = Simulator() {
    var chooser = Chooser(screen)

    // A real program would draw the dot here.
    chooser.calibrate(dot => look_at(dot))

    look_at(Position { x: 1500, y: 300 })
    watch(edit chooser, "The sitter looks at (1500, 300)")

    Sitter.blink(250ms)
    watch(edit chooser, "They blink")

    Sitter.set_scene(Scene { ..Sitter.scene(), head_speed: Point(150.0, -80.0) })
    watch(edit chooser, "They lean to one side")

    Sitter.set_scene(Scene { gaze: Sitter.scene().gaze, head: Point(120.0, 380.0) })
    watch(edit chooser, "Their eye jumps out of the window")

    Sitter.set_scene(Scene { ..Sitter.scene(), on_axis_glare: Glare {} })
    watch(edit chooser, "One lamp glares in their glasses")

    look_at(Position { x: 400, y: 800 })
    watch(edit chooser, "They look at (400, 800) through the glare")

    Sitter.set_scene(Scene { ..Sitter.scene(), off_axis_glare: Glare {} })
    watch(edit chooser, "Both lamps glare")

    delete = Target { number: 1, left: 860, top: 490, width: 200, height: 100 }
    chooser.set_targets([delete])
    Sitter.set_scene(Scene { head: Sitter.scene().head })
    watch(edit chooser, "The glare clears, and they look at target 1, in the middle")
    watch(edit chooser, "They keep looking")

    chooser.set_targets([Target { ..delete, number: 2 }])
    watch(edit chooser, "Target 2 takes its place, and they haven't looked away")

    chooser.set_screen(Screen { width: 1280, height: 720 })
    chooser.set_targets([Target { ..delete, number: 3, left: 540, top: 310 }])
    watch(edit chooser, "The screen becomes 1280 by 720, with target 3 in the middle")
  }
}

fn look_at(target: Position) {
  place = Point(F64(target.x) / F64(screen.width), F64(target.y) / F64(screen.height))
  Sitter.set_scene(Scene { ..Sitter.scene(), gaze: place })
}

// Readings of one kind in a row, and where they left the pointer.
data Run { kind: Text, count: Size = 0, pointer: Position }

fn watch(edit chooser: Chooser, event: Str) {
  var runs = List<Run>()
  for _ in 0..polls_per_event {
    kind = kind_of(chooser.poll())
    pointer = chooser.driver.pointer else continue
    if runs.last()?.kind != kind { runs.push(Run { kind, pointer }) }
    edit run = runs[runs.size - 1]
    run.count += 1
    run.pointer = pointer
  }

  Console.print(event)
  for run in runs {
    tally = "{run.count} x {run.kind}"
    Console.print("  {tally.pad_end(20)} pointer at ({run.pointer.x}, {run.pointer.y})")
  }

  if chooser.dwell() is some(dwell) {
    Console.print("  {dwell.gathered.ms()} ms gathered on target {dwell.target.number}")
  }
}

fn kind_of(report: Report) -> Text {
  if report.chosen is some(number) { return "choice of {number}" }

  match report.reading {
    :position(_) => "position"
    :gap(gap) => "gap ({gap})"
    :uncalibrated => "uncalibrated"
  }
}
