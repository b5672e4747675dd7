import random
import ../scenes { Dip, Scene, between, draw_scene }
import ./capture { Signal }
import ./limits { standard }
import ./meter

fn measured(capture: Capture) -> List<Quarter> { quarters_of(capture, meter.measure(capture)) }

fn volts(scene: Scene) -> List<(Int, Int, Int)> {
  measured(scene.recording().capture)
    .map(it => ((it.l1 + 5) / 10, (it.l2 + 5) / 10, (it.l3 + 5) / 10))
}

test "each quarter is within 5% of the real strength, wherever a dip's edges fall" {
  for (length, depth) in [(10, 0), (15, 0), (24, 0), (20, 115), (27, 200)] {
    for from in 100..120 {
      dip = Dip { from: F64(from), to: F64(from + length), volts: F64(depth) }
      for i, found in volts(Scene { ms: 240.0, dips: [dip] }) {
        ms = F64(i) * 5.0 + 2.5

        // Right beside a zero crossing, a sample looks much the same at either level.
        if depth > 0 and (ms.is_near(dip.from, 0.5) or ms.is_near(dip.to, 0.5)) { continue }
        real = if dip.from <= ms < dip.to { depth } else { 230 }
        expect [found.0, found.1, found.2].all(it => (it - real).abs() * 20 <= real)
      }
    }
  }
}

test "a slow wave's strength doesn't ripple, even at the capture's ends" {
  capture = Scene { ms: 200.0, hertz: [(0.0, 45.0)] }.recording().capture
  cycles = meter.measure(capture)
  for i, quarter in measured(capture) { expect quarter.l2 == min(2300, cycles[i / 4].l2.strength) }
}

test "a recorder's offset doesn't lift any quarter above its cycle" {
  var capture = Scene { ms: 200.0, volts: 180.0 }.recording().capture
  for edit sample in capture.l1 { sample += 40 }
  expect measured(capture).all(quarter => 1760 <= quarter.l1 <= 1801)
}

// A recorder's offset of up to 6 V, or else a second harmonic of 2%.
fn draw_leaning(edit dice: random.Rng, scene: Scene) -> Scene {
  phased = Scene { ..scene, degrees: between(edit dice, 0.0, 360.0) }
  if dice.chance(0.5) {
    Scene { ..phased, offset_volts: [-6.0, 6.0, between(edit dice, -6.0, 6.0)][dice.below(3)] }
  } else {
    Scene { ..phased, harmonic: 0.02, harmonic_degrees: between(edit dice, 0.0, 360.0) }
  }
}

// Every limit is compared with these strengths, so this covers the site's and the equipment's.
test "a steady wave reads within 2 V of its RMS, though it leans to one side" (seed: u32) {
  var dice = random.new(seed)
  from = between(edit dice, 100.0, 120.0)
  to = from + between(edit dice, 60.0, [80.0, 300.0][dice.below(2)])
  dip = Dip { from, to, volts: [0.0, between(edit dice, 21.0, 282.0)][dice.below(2)] }
  supply = Scene { ms: to + 100.0, dips: [dip], volts: between(edit dice, 158.0, 282.0) }
  for i, quarter in measured(draw_leaning(edit dice, supply).recording().capture) {
    ms = F64(i) * 5.0 + 2.5
    (real, other) = if from <= ms < to {
      (dip.volts, supply.volts)
    } else {
      (supply.volts, dip.volts)
    }

    to_edge = min((ms - from).abs(), (ms - to).abs())
    if to_edge < 5.0 { continue }

    // A break is sharp, but a dip's edge may blur the cycle that it's in.
    blur = if to_edge < 20.0 and dip.volts > 0.0 { other } else { real }
    for wire in Wire.all {
      volts = F64(quarter.on(wire)) / 10.0
      expect min(real, blur) - 2.0 < volts < max(real, blur) + 2.0
    }
  }
}

test "with noise or at a lower rate, it reads within 8 V" (seed: u32) {
  var dice = random.new(seed)
  supply = Scene {
    ..draw_scene(edit dice, 300.0, []),
    hertz: [],
    volts: between(edit dice, 46.0, 282.0),
  }

  for quarter in measured(draw_leaning(edit dice, supply).recording().capture) {
    for wire in Wire.all {
      expect (F64(quarter.on(wire)) / 10.0).is_near(supply.volts, 8.0)
    }
  }
}

test "a break that falls between two quarters' middles still weakens its cycle" {
  found = volts(Scene { ms: 200.0, dips: [Dip { from: 103.5, to: 106.5, wires: [:l1] }] })
  expect found.any(it => it.0 < 207)
}

test "a signal is read in the middle of each quarter, to the capture's very end" {
  var capture = Scene { ms: 30.0 }.recording().capture
  capture.start = Signal { flips: [15, 46] }
  capture.switch = Signal { flips: [16] }
  quarters = measured(capture)
  expect quarters.map(it => it.is_start_on) == [false, true, true, true, true, false]
  expect quarters.map(it => it.is_on_generator) == [false, false, true, true, true, true]
}

test "a steady frequency is within 2.5% of 50 Hz" {
  for (hertz, is_steady) in [(48.74, false), (48.75, true), (51.25, true), (51.26, false)] {
    quarters = measured(Scene { ms: 200.0, hertz: [(0.0, hertz)] }.recording().capture)
    expect quarters[20].pace.is_steady(standard) == is_steady
  }
}

test "any samples at all can be followed" (samples: List<i16>) {
  quarters = measured(Capture { rate: 600.0, l1: samples, l2: samples, l3: samples })
  expect quarters.size == samples.size / 3
}
