import random
import ../scenes { Dip, Scene }

// It begins partway through a wave, so that no zero crossing falls on a sample.
fn capture_of(scene: Scene) -> Capture { Scene { ..scene, degrees: 22.9 }.recording().capture }

type Volts = Int where 50 <= it <= 300
type Tenths = Int where 400 <= it <= 600

test "a steady wave is measured to 0.5% and 0.03 Hz" (volts: Volts, tenths: Tenths) {
  for rate in [1000.0, 1920.0, 6400.0] {
    hertz = [(0.0, F64(tenths) / 10.0)]
    cycles = measure(capture_of(Scene { ms: 280.0, hertz, volts: F64(volts), rate }))
    expect cycles.size == 14

    // The cycles at each end have no whole wave round them, and their neighbors depend on them.
    for cycle in cycles[4..10] {
      for wire in Wire.all {
        expect (cycle.on(wire).strength - volts * 10).abs() * 20 <= volts + 20
        expect ((cycle.on(wire).frequency else 0) - tenths * 10).abs() <= 3
      }
    }
  }
}

test "each cycle has its own strength" {
  dips = [Dip { from: 40.0, to: 80.0, volts: 115.0 }]
  cycles = measure(capture_of(Scene { ms: 120.0, dips }))
  expect cycles.map(cycle => (cycle.l1.strength + 5) / 10) == [230, 230, 115, 115, 230, 230]
}

test "a clean wave that's too weak has a strength but no frequency" {
  for cycle in measure(capture_of(Scene { ms: 200.0, volts: 45.0 })) {
    expect cycle.l2.strength == 450 and cycle.frequency() is none
  }
}

test "a cut makes up no frequency, wherever in a wave it ends" {
  for offset in 0..40 {
    dips = [Dip { from: 103.0, to: 200.0 + F64(offset) / 2.0 }]
    cycles = measure(capture_of(Scene { ms: 400.0, dips }))
    expect cycles.all(cycle => (cycle.frequency() else 5000) == 5000)
    expect cycles[2].frequency() == 5000 and cycles[14].frequency() == 5000
  }
}

test "noise round zero doesn't add waves" {
  var capture = capture_of(Scene { ms: 400.0, rate: 20_000.0 })
  var noise = random.new(1)
  for edit sample in capture.l1 { sample += i16(noise.between(-100, 100)) }
  for cycle in measure(capture)[2..18] { expect 4930 <= (cycle.l1.frequency else 0) <= 5070 }
}

test "any samples at all can be measured" (samples: List<i16>) {
  cycles = measure(Capture { rate: 500.0, l1: samples, l2: samples, l3: samples })
  expect cycles.size == samples.size / 10
}

test "a jump in phase, as when a fast switch changes source, isn't taken for a frequency" {
  steady = capture_of(Scene { ms: 500.0 })
  for skipped in 3..38 {
    jumped =
      steady.l1[..407].map(sample => sample) + steady.l1[407 + skipped..].map(sample => sample)
    cycles = measure(Capture { rate: 2000.0, l1: jumped, l2: jumped, l3: jumped })
    expect cycles.all(cycle => (cycle.frequency() else 5000) == 5000)
    expect cycles.count(cycle => cycle.frequency() is none) <= 5
  }
}
