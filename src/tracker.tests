import ../camera { Camera }
import ../simulator { Scene, Simulator, Sitter }

with Camera, Sitter = Simulator()

// Whether the next sample has the offset that the simulated eye truly has.
fn Tracker.sees_eye(edit self) -> Bool {
  sight = @sample().sight
  scene = Sitter.scene()
  sight is :offset(offset) and offset.distance_to(scene.pupil().minus(scene.head)) < 0.5
}

test "the window follows a moving head" {
  Sitter.set_scene(Scene { head_speed: Point(-300.0, 200.0) })
  var tracker = Tracker(Camera.sensor())
  for _ in 0..100 { expect tracker.sample().sight is :offset(_) }
  expect Sitter.scene().head.x < 210.0 and tracker.aim.distance_to(Sitter.scene().pupil()) < 6.0
  expect Camera.capture.calls.all(call => call.args.window.width() == 96)
}

test "the lamps alternate, and the window stays on a still eye" {
  var tracker = Tracker(Camera.sensor())
  for _ in 0..5 { expect tracker.sees_eye() }
  calls = Camera.capture.calls
  for i, call in calls {
    expect call.args.lamp == if i % 2 == 0 { :on_axis } else { :off_axis }
  }

  expect calls.size == 10 and calls[2..].all(call => call.args.window == calls[2].args.window)
}

test "a shut eye is a blink for 400 ms, and then lost" {
  var tracker = Tracker(Camera.sensor())
  expect tracker.sees_eye()
  Sitter.set_scene(Scene { lid: 1.0 })
  for _ in 0..99 { expect tracker.sample().sight == :gap(:blink) }
  expect tracker.sample().sight == :gap(:lost)

  Sitter.set_scene(Scene {})
  expect tracker.sees_eye()
}
