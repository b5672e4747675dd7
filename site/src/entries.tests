// From waves to what a capture with no event is called.
import ./scenes { Dip, Scene }

fn headlines(scene: Scene) -> List<Text> {
  entries_of([Frozen.of(Study("scene", scene.recording()))]).map(entry => entry.headline())
}

test "a second at 400 V is an overvoltage, and one at 250 V is nothing" {
  for (volts, expected) in [(400.0, "Overvoltage"), (250.0, "Nothing happened")] {
    dips = [Dip { from: 500.0, to: 1500.0, wires: [:l1], volts }]
    expect headlines(Scene { ms: 3500.0, dips }) == [expected]
  }
}

test "a second at 45 Hz is a frequency out of range, unless there's an overvoltage too" {
  scene = Scene { ms: 3500.0, hertz: [(500.0, 45.0), (1500.0, 50.0)] }
  expect headlines(scene) == ["Frequency out of range"]
  dips = [Dip { from: 2000.0, to: 2100.0, wires: [:l3], volts: 260.0 }]
  expect headlines(Scene { ..scene, dips }) == ["Overvoltage"]
}
