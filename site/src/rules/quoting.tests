import random
import ../scenes { Dip, Scene, between, draw_scene }
import ./meter
import ./sketches { sketch, sketch_cycles }

test "a weak quarter silences its own wire, in its cycle and the one on each side" {
  for (at, decivolts, expected) in [
    (8, 459, [true, false, false, false, true]),
    (11, 0, [true, false, false, false, true]),
    (0, 0, [false, false, true, true, true]),
    (19, 0, [true, true, true, false, false]),
    (9, 460, [true, true, true, true, true]),
  ] {
    var quarters = sketch("=====")
    quarters[at].l2 = decivolts
    cycles = quotable(sketch_cycles("====="), quarters)
    expect cycles.map(cycle => cycle.l2.frequency is not none) == expected
    expect cycles.all(cycle => cycle.l1.frequency == 5000 and cycle.l3.frequency == 5000)
  }
}

test "no frequency is quoted in a break or a deep dip, or is bent by one" (seed: u32) {
  expect_true_frequencies(seed)
}

// At 512 rows a second, this dip's first weak quarter is 15 ms after a cycle whose wave it bends.
test "a dip whose edge is blurred bends no frequency" { expect_true_frequencies(12_297) }

// This goes by the waves that were drawn, and not by the quarters that were measured in them.
fn expect_true_frequencies(seed: u32) {
  var dice = random.new(seed)
  volts = [0.0, between(edit dice, 0.0, 42.0)][dice.below(2)]
  from = between(edit dice, 160.0, 180.0)
  ms = (if volts == 0.0 { 10.0 } else { 20.0 }) + between(edit dice, 0.0, 30.0)
  dip = Dip { from, to: from + ms, volts, wires: dice.sample(Wire.all, 1 + dice.below(3)) }
  scene = draw_scene(edit dice, 420.0, [dip])
  cycles = scene.entry().study.cycles
  undisturbed = meter.measure(Scene { ..scene, dips: [] }.recording().capture)
  for at in 2..cycles.size - 2 {
    ms_apart = max(F64(at * 20) - dip.to, dip.from - F64(at * 20 + 20))
    for wire in Wire.all {
      frequency = cycles[at].on(wire).frequency
      if not dip.wires.has(wire) or ms_apart > 45.0 { expect frequency is not none }
      if dip.wires.has(wire) and ms_apart < 0.0 { expect frequency is none }
      expect frequency is none or frequency == undisturbed[at].on(wire).frequency
    }
  }
}
