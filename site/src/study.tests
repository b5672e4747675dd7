// From waves to the losses that are listed, and the frequencies that are shown.
import random
import ./history { history_of }
import ./rules/limits { standard }
import ./rules/supply { Loss, Wire }
import ./scenes { Dip, On, Scene, between, draw_limits, draw_scene }

// These are the only losses, in this order, and each is as long as given to within a cycle.
fn expect_losses(scene: Scene, expected: [(Loss, F64)], limits: Limits = standard) {
  event = scene.entry(limits: limits).event else panic("an entry was checked for its event")
  listed = event.losses.filter(run => run.label != :nothing)
  expect listed.map(run => run.label) == expected.map(loss => loss.0)
  for i, run in listed { expect F64(run.span.ms()).is_near(expected[i].1, 20.0) }
  expect event.stages.any(run => run.label == :blackout)
    == expected.any(loss => loss.0 == :all_three)
}

test "30 ms without all three wires is a power cut, wherever in a cycle it begins" {
  for step in 0..=40 {
    from = 501.0 + F64(step) / 2.0
    scene = Scene { ms: 2000.0, dips: [Dip { from, to: from + 30.0 }] }
    expect scene.entry().headline() == "Power cut, no changeover"
    expect_losses(scene, [(:all_three, 30.0)])
  }
}

test "a long cut lists no lone wire before it" {
  expect_losses(Scene { ms: 2300.0, dips: [Dip { from: 501.0, to: 801.0 }] }, [(:all_three, 300.0)])
}

test "a short break on one wire is that wire's loss, and no blackout" {
  scene = Scene { ms: 2000.0, dips: [Dip { from: 505.0, to: 535.0, wires: [:l2] }] }
  expect scene.entry().headline() == "L2 alone lost, no changeover"
  expect_losses(scene, [(:one(:l2), 30.0)])
}

test "a wire that goes two cycles before the others is listed alone" {
  dips = [Dip { from: 500.0, to: 840.0, wires: [:l2] }, Dip { from: 540.0, to: 840.0 }]
  expect_losses(Scene { ms: 2300.0, dips }, [(:one(:l2), 40.0), (:all_three, 300.0)])
}

const every_loss: List<Loss> = [
  :all_three, :one(:l1), :one(:l2), :one(:l3), :two(:l1, :l2), :two(:l1, :l3), :two(:l2, :l3),
]

fn break_of(loss: Loss, from: F64, ms: F64) -> Dip {
  Dip { from, to: from + ms, wires: Wire.all.filter(wire => loss.includes(wire)) }
}

// A recorder may miss one sample's worth of a break, so these are that much over a cycle.
fn over_a_cycle(edit dice: random.Rng, rate: F64) -> F64 {
  20.0 + 1000.0 / rate + between(edit dice, 0.0, [2.0, 20.0, 60.0][dice.below(3)])
}

test "breaks of over a cycle are listed as they happened, even one right after another" (
  seed: u32,
) {
  var dice = random.new(seed)
  var scene = draw_scene(edit dice, 0.0, [])
  var expected = List<(Loss, F64)>()

  // They may touch either end of the capture, which needn't be a whole number of cycles long.
  var at = [0.0, between(edit dice, 0.0, 20.0), between(edit dice, 80.0, 100.0)][dice.below(3)]
  for loss in dice.sample(every_loss, 1 + dice.below(3)) {
    ms = over_a_cycle(edit dice, scene.rate)
    scene.dips.push(break_of(loss, at, ms))
    expected.push((loss, ms))
    at += ms
  }

  scene.ms = at + [0.0, between(edit dice, 0.0, 20.0), 100.0][dice.below(3)]
  expect_losses(scene, expected)
  expect_losses(scene, expected, limits: draw_limits(edit dice))
}

test "wires that go and come back together are never listed apart, however briefly" (seed: u32) {
  var dice = random.new(seed)
  loss = every_loss[[0, dice.below(7)][dice.below(2)]]
  var dips = List<Dip>(), at = between(edit dice, 60.0, 80.0)

  // A contact may bounce, and the supply may have been weak already.
  for _ in 0..=dice.below(2) {
    ms = between(edit dice, 1.0, 30.0)
    dips.push(break_of(loss, at, ms))
    at += ms + between(edit dice, 1.0, 30.0)
  }

  dips.push(Dip {
    from: 20.0,
    to: at,
    volts: [200.0, between(edit dice, 50.0, 200.0)][dice.below(2)],
  })

  event = draw_scene(edit dice, at + 60.0, dips).entry().event
  expect event?.losses.all(run => run.label == :nothing or run.label == loss) == true
}

// A shorter break can take one wire's RMS under a raised lost limit, and leave the others over it.
test "by any limits, nor are wires that share one break of 10 ms or more" (seed: u32) {
  var dice = random.new(seed)
  loss = every_loss[[0, dice.below(7)][dice.below(2)]]
  dip = break_of(loss, between(edit dice, 60.0, 80.0), between(edit dice, 10.0, 30.0))
  var scene = draw_scene(edit dice, dip.to + 60.0, [dip])
  scene.volts = between(edit dice, 165.0, 250.0)
  event = scene.entry(limits: draw_limits(edit dice)).event
  expect event?.losses.all(run => run.label == :nothing or run.label == loss) == true
}

test "by any limits, a wire that's fed back to under the lost one is listed alone" (seed: u32) {
  var dice = random.new(seed)
  limits = draw_limits(edit dice)
  wire = Wire.all[dice.below(3)]
  (from, ms) = (between(edit dice, 80.0, 100.0), between(edit dice, 60.0, 200.0))
  volts = (F64(limits.lost_volts) - 4.0) * [1.0, dice.float()][dice.below(2)]
  dips = [Dip { from, to: from + ms, wires: [wire], volts }, break_of(:all_three, from + ms, 100.0)]
  scene = draw_scene(edit dice, from + ms + 200.0, dips)
  expect_losses(scene, [(:one(wire), ms), (:all_three, 100.0)], limits: limits)
}

test "a switch's own break doesn't make a power cut of one lost wire, wherever it falls" {
  for step in 0..40 {
    from = 500.0 + F64(step) / 2.0

    // The signal may be recorded a little after the contacts part.
    for lag in [0.0, 10.0] {
      dips = [Dip { from: 200.0, to: from, wires: [:l2] }, Dip { from, to: from + 60.0 }]
      entry = Scene {
        ms: 1800.0,
        dips,
        start: [On { from: 300.0 }],
        switch: [On { from: from + lag }],
      }.entry()

      expect entry.headline() == "L2 alone lost, generator took over"
      expect history_of([entry]).changeovers.is_empty()
    }
  }
}

test "wires that fade together are lost together" {
  for step in 0..20 {
    var dips = List<Dip>()
    for ms in 0..400 {
      from = 100.0 + F64(ms)
      dips.push(Dip { from, to: from + 1.0, volts: 230.0 * (-F64(ms) / 110.0).exp() })
    }

    scene = Scene { ms: 500.0, dips, hertz: [(200.0, 45.0)], degrees: F64(step) * 9.0 }
    expect_losses(scene, [(:all_three, 147.0)])
  }
}

test "the replay has a frequency away from a short dip to 30 V, and none in it" {
  dips = [Dip { from: 210.0, to: 230.0, wires: [:l2], volts: 30.0 }]
  study = Scene { ms: 400.0, dips }.entry().study
  expect [35, 42, 45, 52].map(at => study.reading_at(at, :l2).frequency) == [5000, none, none, 5000]
  expect study.reading_at(43, :l1).frequency == 5000
}

test "a loss after the capture's last whole cycle has no frequency either" {
  study = Scene { ms: 217.0, dips: [Dip { from: 205.0, to: 217.0 }] }.entry().study
  for wire in Wire.all {
    stretch = study.between(205, 215, wire)
    expect stretch.survey.frequency is none and stretch.is_too_weak
    expect study.reading_at(42, wire).strength == 0
  }
}

test "a wire that's lost by a site's limits has a frequency from 46 V up, and none under that" {
  limits = Limits { ..standard, lost_volts: 150 }
  for (volts, frequency) in [(110.0, some(5000)), (47.0, some(5000)), (45.0, none)] {
    dips = [Dip { from: 100.0, to: 500.0, wires: [:l2], volts }]
    study = Scene { ms: 600.0, dips }.entry(limits: limits).study
    expect study.reading_at(60, :l2).frequency == frequency
  }
}

test "the cursors and the replay read a short dip at its own strength" {
  dips = [Dip { from: 210.0, to: 235.0, wires: [:l2], volts: 115.0 }]
  study = Scene { ms: 400.0, dips }.entry().study
  expect study.reading_at(43, :l2).strength == 1150
  expect study.between(210, 235, :l2).strength == Range { lowest: 1150, highest: 1150 }
  expect study.between(100, 300, :l2).strength == Range { lowest: 1150, highest: 2300 }
}
