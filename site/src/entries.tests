// From waves to what a capture with no event is called.
import random
import ./rules/limits { standard }
import ./rules/supply { Wire }
import ./scenes { Dip, Scene, between, draw_scene }

fn headlines(scene: Scene) -> List<Text> {
  entries_of([Frozen.of(Study("scene", scene.recording(), standard))])
    .map(entry => entry.headline())
}

test "a second at 400 V is an overvoltage, and one at 250 V is nothing" {
  for (volts, expected) in [(400.0, "Overvoltage"), (250.0, "Nothing happened")] {
    dips = [Dip { from: 500.0, to: 1500.0, wires: [:l1], volts }]
    expect headlines(Scene { ms: 3500.0, dips }) == [expected]
  }
}

test "a second at 45 Hz is a frequency out of range, unless there's an overvoltage too" {
  scene = Scene { ms: 3500.0, hertz: [(500.0, 45.0), (1500.0, 50.0)] }
  expect headlines(scene) == ["Frequency out of range"]
  dips = [Dip { from: 2000.0, to: 2100.0, wires: [:l3], volts: 260.0 }]
  expect headlines(Scene { ..scene, dips }) == ["Overvoltage"]
}

// Five cycles hold three whole ones, wherever they begin.
test "nothing happened only if the supply kept to its limits" (seed: u32) {
  var dice = random.new(seed)
  from = between(edit dice, 0.0, 200.0)
  to = from + between(edit dice, 100.0, [120.0, 600.0][dice.below(2)])
  var scene = draw_scene(edit dice, to + between(edit dice, 20.0, 200.0), [])
  steady_hertz = between(edit dice, 49.2, 50.8)
  scene.hertz = [(0.0, steady_hertz)]
  scene.volts = between(edit dice, 228.0, 238.0)
  expect headlines(scene) == ["Nothing happened"]

  wires = dice.sample(Wire.all, 1 + dice.below(3))
  dips = [Dip { from, to, wires, volts: between(edit dice, 258.0, 420.0) }]
  expect headlines(Scene { ..scene, dips }) == ["Overvoltage"]

  wrong_hertz = [between(edit dice, 45.0, 48.3), between(edit dice, 51.7, 55.0)][dice.below(2)]
  scene.hertz += [(from, wrong_hertz), (to + 20.0, steady_hertz)]
  expect headlines(scene) == ["Frequency out of range"]
}

test "a swell's warning has its wire and its height, and its times to within 60 ms" (seed: u32) {
  var dice = random.new(seed)
  (from, ms) = (between(edit dice, 100.0, 120.0), between(edit dice, 100.0, 600.0))
  (wire, volts) = (Wire.all[dice.below(3)], between(edit dice, 265.0, 420.0))
  var scene =
    draw_scene(edit dice, from + ms + 100.0, [Dip { from, to: from + ms, wires: [wire], volts }])
  scene.hertz = [(0.0, between(edit dice, 49.2, 50.8))]
  scene.volts = between(edit dice, 220.0, 240.0)
  warnings = Study("scene", scene.recording(), standard).warnings
  expect warnings.map(warning => warning.trouble) == [:overvoltage(wire)]
  expect F64(warnings[0].worst).is_near(volts * 10.0, volts / 5.0)
  expect F64(warnings[0].from_ms).is_near(from, 60.0) and F64(warnings[0].ms).is_near(ms, 60.0)
}

test "so has a wrong frequency's its figure and its times" (seed: u32) {
  var dice = random.new(seed)
  (from, ms) = (between(edit dice, 100.0, 120.0), between(edit dice, 120.0, 600.0))
  hertz = [between(edit dice, 45.0, 48.3), between(edit dice, 51.7, 55.0)][dice.below(2)]
  var scene = draw_scene(edit dice, from + ms + 100.0, [])
  scene.hertz = [(from, hertz), (from + ms, 50.0)]
  scene.volts = between(edit dice, 228.0, 238.0)
  warnings = Study("scene", scene.recording(), standard).warnings
  expect warnings.map(warning => warning.trouble) == [:frequency]

  // Noise can put one wave's frequency out by 0.11 Hz, and so can ten samples to a wave.
  expect F64(warnings[0].worst).is_near(hertz * 100.0, 22.0)
  expect F64(warnings[0].from_ms).is_near(from, 60.0) and F64(warnings[0].ms).is_near(ms, 60.0)
}
