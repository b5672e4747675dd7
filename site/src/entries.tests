// From waves to what a capture with no event is called, and what it's warned of.
import random
import ./rules/limits { Limits, standard }
import ./rules/supply { Wire }
import ./rules/tolerance { Feed, RideThrough, Tolerance }
import ./scenes { Dip, Scene, between, draw_limits, draw_scene }

fn headlines(scene: Scene) -> List<Text> { scene.entries().map(entry => entry.headline()) }

test "a second at 400 V is an overvoltage, and one at 250 V is nothing" {
  for (volts, expected) in [(400.0, "Overvoltage"), (250.0, "Nothing happened")] {
    dips = [Dip { from: 500.0, to: 1500.0, wires: [:l1], volts }]
    expect headlines(Scene { ms: 3500.0, dips }) == [expected]
  }
}

test "a second at 45 Hz is a frequency out of range, unless there's an overvoltage too" {
  scene = Scene { ms: 3500.0, hertz: [(500.0, 45.0), (1500.0, 50.0)] }
  expect headlines(scene) == ["Frequency out of range"]
  dips = [Dip { from: 2000.0, to: 2100.0, wires: [:l3], volts: 260.0 }]
  expect headlines(Scene { ..scene, dips }) == ["Overvoltage"]
}

// Five cycles hold three whole ones, wherever they begin.
test "nothing happened only if the supply kept to its limits" (seed: u32) {
  var dice = random.new(seed)
  from = between(edit dice, 0.0, 200.0)
  to = from + between(edit dice, 100.0, [120.0, 600.0][dice.below(2)])
  var scene = draw_scene(edit dice, to + between(edit dice, 20.0, 200.0), [])
  steady_hertz = between(edit dice, 49.2, 50.8)
  scene.hertz = [(0.0, steady_hertz)]
  scene.volts = between(edit dice, 228.0, 238.0)
  expect headlines(scene) == ["Nothing happened"]

  wires = dice.sample(Wire.all, 1 + dice.below(3))
  dips = [Dip { from, to, wires, volts: between(edit dice, 258.0, 420.0) }]
  expect headlines(Scene { ..scene, dips }) == ["Overvoltage"]

  wrong_hertz = [between(edit dice, 45.0, 48.3), between(edit dice, 51.7, 55.0)][dice.below(2)]
  scene.hertz += [(from, wrong_hertz), (to + 20.0, steady_hertz)]
  expect headlines(scene) == ["Frequency out of range"]
}

test "a swell's warning has its wire and its height, and its times to within 60 ms" (seed: u32) {
  var dice = random.new(seed)
  (from, ms) = (between(edit dice, 100.0, 120.0), between(edit dice, 100.0, 600.0))
  (wire, volts) = (Wire.all[dice.below(3)], between(edit dice, 265.0, 420.0))
  var scene =
    draw_scene(edit dice, from + ms + 100.0, [Dip { from, to: from + ms, wires: [wire], volts }])
  scene.hertz = [(0.0, between(edit dice, 49.2, 50.8))]
  scene.volts = between(edit dice, 220.0, 240.0)
  warnings = scene.study().warnings
  expect warnings.map(warning => warning.trouble) == [:overvoltage(wire)]
  expect F64(warnings[0].worst).is_near(volts * 10.0, volts / 5.0)
  expect F64(warnings[0].from_ms).is_near(from, 60.0) and F64(warnings[0].ms).is_near(ms, 60.0)
}

test "so has a wrong frequency's its figure and its times" (seed: u32) {
  var dice = random.new(seed)
  (from, ms) = (between(edit dice, 100.0, 120.0), between(edit dice, 120.0, 600.0))
  hertz = [between(edit dice, 45.0, 48.3), between(edit dice, 51.7, 55.0)][dice.below(2)]
  var scene = draw_scene(edit dice, from + ms + 100.0, [])
  scene.hertz = [(from, hertz), (from + ms, 50.0)]
  scene.volts = between(edit dice, 228.0, 238.0)
  warnings = scene.study().warnings
  expect warnings.map(warning => warning.trouble) == [:frequency]

  // Noise can put one wave's frequency out by 0.11 Hz, and so can ten samples to a wave.
  expect F64(warnings[0].worst).is_near(hertz * 100.0, 22.0)
  expect F64(warnings[0].from_ms).is_near(from, 60.0) and F64(warnings[0].ms).is_near(ms, 60.0)
}

const lenient = Limits { ..standard, low_volts: 170 }

// It needs 184 V.
fn lift(ride_through_ms: RideThrough) -> Item {
  Item { id: "lift", name: "Lift", tolerance: Tolerance { feed: :l1, limit: 80, ride_through_ms } }
}

fn shallow(from: F64, to: F64) -> Dip { Dip { from, to, volts: 180.0 } }

fn dip_warnings(entry: Entry) -> List<Text> {
  entry.dip_warnings.map(
    it => "{it.outcome.verdict.name} at {it.outcome.dip.from_ms()} for {it.outcome.dip.ms()}"
  )
}

test "each item that doesn't ride through the dips outside events has one warning" {
  scene = Scene { ms: 1500.0, dips: [shallow(100.0, 300.0), shallow(500.0, 900.0)] }
  entry = scene.entries(lenient, [lift(100), lift(400), lift(500)])[0]
  expect dip_warnings(entry) == ["dropped at 500 for 400", "close at 500 for 400"]
  expect entry.headline() == "Dip outside any event"
  expect scene.entries(lenient, [lift(500)])[0].headline() == "Nothing happened"
}

test "such a dip isn't ridden through if it runs off the capture" {
  scene = Scene { ms: 500.0, dips: [shallow(300.0, 500.0)] }
  expect dip_warnings(scene.entries(lenient, [lift(5000)])[0]) == ["unknown at 300 for 200"]
}

test "any other warning gives the title" {
  dips = [shallow(100.0, 300.0), Dip { from: 400.0, to: 500.0, volts: 300.0 }]
  for (scene, expected) in [
    (Scene { ms: 600.0, dips }, "Overvoltage"),
    (Scene { ms: 600.0, dips: dips[..1], hertz: [(400.0, 45.0)] }, "Frequency out of range"),
  ] {
    entry = scene.entries(lenient, [lift(100)])[0]
    expect entry.headline() == expected and entry.dip_warnings.size == 1
  }
}

test "a dip through two events counts whole in both, and a shorter one outside still warns" {
  dips = [
    Dip { from: 600.0, to: 640.0 },
    Dip { from: 1800.0, to: 1840.0 },
    shallow(100.0, 300.0),
    shallow(400.0, 2400.0),
  ]
  entries = Scene { ms: 3000.0, dips }.entries(lenient, [lift(100)])
  expect entries.map(entry => equipment.findings(entry, [lift(100)])[0].outcome.dip.ms())
    == [2000, 2000]
  expect entries.all(entry => dip_warnings(entry) == ["dropped at 100 for 200"])
}

test "a gap of under a cycle ends no dip outside an event either" {
  for step in 0..20 {
    back = 200.0 + F64(step)
    scene = Scene { ms: 400.0, dips: [shallow(100.0, back), shallow(back + 18.0, 320.0)] }
    usual = equipment.findings(scene.entry(), [lift(150)])[0].outcome
    expect scene.entries(lenient, [lift(150)])[0].dip_warnings.map(it => it.outcome) == [usual]
  }
}

// The names of what probably dropped out, wherever the capture's pages say so.
fn dropouts(entries: [Entry], items: [Item]) -> List<Text> {
  items.map(item => item.name).filter(name => entries.any(entry => {
    entry.dip_warnings.any(it => it.item.name == name and it.outcome.verdict == :dropped)
      or equipment.findings(entry, items)
        .any(it => it.item.name == name and it.outcome.verdict == :dropped)
  }))
}

test "the same equipment drops out by any limits" (seed: u32) {
  var dice = random.new(seed)
  var dips = List<Dip>(), at = between(edit dice, 0.0, 100.0)
  for _ in 0..=dice.below(4) {
    to = at + between(edit dice, 5.0, 200.0)
    volts = between(edit dice, [0.0, 160.0][dice.below(2)], 210.0)
    dips.push(Dip { from: at, to, volts, wires: dice.sample(Wire.all, 1 + dice.below(3)) })
    at = to + between(edit dice, 0.0, [0.0, 30.0, 1200.0][dice.below(3)])
  }

  scene = draw_scene(edit dice, at + 20.0, dips)
  items = List.filled_by(12, i => Item {
    id: "{i}",
    name: "{i}",
    tolerance: Tolerance {
      feed: Feed.all[dice.below(4)],
      limit: 90 - dice.below([20, 81][i % 2]),
      ride_through_ms: dice.below(250),
    },
  })

  usual = scene.entries(standard, items)
  expect usual.all(entry => entry.dip_warnings.is_empty())
  expect dropouts(scene.entries(draw_limits(edit dice), items), items) == dropouts(usual, items)
}
