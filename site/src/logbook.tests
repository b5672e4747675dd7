import random
import ./entries { entries_of }
import ./equipment { Item }
import ./rules/limits { Limits, standard }
import ./rules/supply { Wire }
import ./rules/tolerance { RideThrough, Tolerance }
import ./samples/tower
import ./scenes { Dip, On, Scene }

fn lines_of(entry: Entry, items: [Item] = []) -> List<Text> {
  event = entry.event else panic("there's an event")
  text(entry, event, equipment.findings(entry, items)).split('\n').list().map(line => Text(line))
}

// The lines of each of the scene's events, newest first.
fn logs(scene: Scene, items: [Item] = [], limits: Limits = standard) -> List<List<Text>> {
  scene.entries(limits, items).map(entry => lines_of(entry, items))
}

fn bearing(name: Str, ride_through_ms: RideThrough) -> Item {
  Item { id: name, name, tolerance: Tolerance { feed: :l1, limit: 80, ride_through_ms } }
}

test "every row of the stages is logged, in order, though a stage comes back" {
  scene = Scene {
    ms: 8500.0,
    dips: [Dip { from: 1000.0, to: 1200.0 }, Dip { from: 1800.0, to: 5500.0 }],
    start: [On { to: 1000.0 }, On { from: 2300.0 }],
    switch: [On { to: 1000.0 }, On { from: 5300.0 }],
    recorded: "2027-01-05 14:20",
  }

  expect lines_of(scene.entry()) == [
    "5 Jan 2027, 14:20: Switched, then a power cut",
    "Transfer 0.2 s, recovery 0.6 s, blackout 0.5 s, cranking 3.0 s, transfer 0.2 s, recovery 0.0 s. In all 4.5 s.",
  ]
}

// Rounded one by one, the stages of the first, the third to the fifth and the eighth wouldn't add
// up.
test "the samples' stages add up to their lengths" {
  expect entries_of(tower.studies(), []).map(entry => lines_of(entry)[1]) == [
    "Sag 0.6 s, blackout 1.2 s, cranking 6.9 s, transfer 0.3 s, recovery 1.8 s. In all 10.8 s.",
    "Transfer 0.1 s, recovery 0.0 s. In all 0.1 s.",
    "Sag 0.6 s, blackout 1.3 s, cranking 5.9 s, transfer 0.3 s, recovery 1.7 s. In all 9.8 s.",
    "Sag 0.2 s, blackout 0.5 s, recovery 0.2 s. In all 0.9 s.",
    "Sag 0.6 s, blackout 1.3 s, cranking 5.0 s, transfer 0.3 s, recovery 0.9 s. In all 8.1 s.",
    "Sag 2.0 s, cranking 4.5 s, transfer 0.3 s, recovery 1.0 s. In all 7.8 s.",
    "Sag 0.6 s, blackout 1.3 s, cranking 4.2 s, transfer 0.3 s, recovery 1.7 s. In all 8.1 s.",
    "Sag 0.6 s, blackout 1.3 s, cranking 3.8 s, transfer 0.3 s, recovery 0.9 s. In all 6.9 s.",
    "Sag 0.1 s. In all 0.1 s.",
    "Sag 0.6 s, blackout 1.3 s, cranking 3.6 s, transfer 0.3 s, recovery 1.7 s. In all 7.5 s.",
  ]
}

test "only the sample that lost one wire has a line of losses" {
  expect entries_of(tower.studies(), []).flat_map(entry => lines_of(entry)[2..].list())
    == ["L2 alone lost for 6.50 s; All three lost for 320 ms"]
}

test "any loss of one or two wires is logged apart from that of all three" (seed: u32) {
  var dice = random.new(seed)
  var dips = List<Dip>(), totals = Map<Text, Int>(), at = 100
  for _ in 0..dice.below(5) {
    wires = dice.sample(Wire.all, 1 + dice.below(3)).sorted_by(wire => Int(wire))
    name = match wires[..] {
      [wire] => "{wire.label} alone"
      [first, second] => "{first.label} and {second.label}"
      else => "All three"
    }

    ms = 40 + 20 * dice.below(8)
    dips.push(Dip { from: F64(at), to: F64(at + ms), wires })
    totals.get_or_insert(name, 0) += ms
    at += ms + 60 * dice.below(2)
  }

  dips.push(Dip { from: 20.0, to: 80.0, volts: 150.0 })
  line = totals.map((name, ms) => "{name} lost for {ms} ms").join("; ")
  expected: List<Text> = if totals.any((name, _) => name != "All three") { [line] } else { [] }
  expect lines_of(Scene { ms: F64(at + 100), dips }.entry())[2..] == expected
}

test "an event that runs off either end of its capture lasts at least its length" {
  for (from, to) in [(0.0, 700.0), (2300.0, 3000.0)] {
    scene = Scene { ms: 3000.0, dips: [Dip { from, to, volts: 190.0 }] }
    expect lines_of(scene.entry())[1] == "Sag 0.7 s. In all at least 0.7 s."
  }
}

test "verdicts go in their own order, and names in the list's, without what rode through" {
  // L1 is lost for 300 ms, and L2 from then until the capture ends.
  dips = [
    Dip { from: 500.0, to: 800.0, wires: [:l1] },
    Dip { from: 800.0, to: 2000.0, wires: [:l2] },
  ]
  ups = Item {
    ..bearing("UPS", 0),
    tolerance: Tolerance { feed: :l2, limit: 80, ride_through_ms: 9000 },
  }

  items = [
    ups,
    bearing("Fan", 300),
    bearing("Pump", 100),
    bearing("Locks", 900),
    bearing("Lift", 20),
  ]
  expect logs(Scene { ms: 2000.0, dips }, items)[0][2..] == [
    "L1 alone lost for 300 ms; L2 alone lost for 1.20 s",
    "Probably dropped out: Pump; Lift",
    "Too close to call: Fan",
    "Capture too short: UPS",
  ]
}

test "each of a capture's events has all of its warnings, after the verdicts" {
  scene = Scene {
    ms: 8000.0,
    dips: [
      Dip { from: 500.0, to: 700.0 },
      Dip { from: 2000.0, to: 2500.0, volts: 180.0 },
      Dip { from: 3000.0, to: 3200.0, wires: [:l3], volts: 270.0 },
      Dip { from: 6000.0, to: 6040.0 },
    ],
    hertz: [(4000.0, 53.0), (5000.0, 50.0)],
  }

  warnings: List<Text> = [
    "Overvoltage: L3 reached 270 V, from 3.00 s, for 200 ms in all.",
    "Frequency out of range: it reached 53.00 Hz, from 4.00 s, for 1.00 s in all.",
    "Pump: probably dropped out. The longest dip outside any event began at 2.00 s, and lasted 500 ms.",
  ]

  found = logs(scene, [bearing("Pump", 100)], Limits { ..standard, low_volts: 170 })
  expect found.size == 2 and found[0][2..] == warnings
  expect found[1][2] == "Probably dropped out: Pump" and found[1][3..] == warnings
}
