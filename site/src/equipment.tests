// From waves to what's said of the equipment.
import random
import ./rules/supply { Wire }
import ./rules/tolerance { Verdict }
import ./scenes { Dip, Scene, between, draw_scene }

test "a break of 24 ms is too close to call for the contactors, wherever in a cycle it begins" {
  for step in 0..=40 {
    from = 508.0 + F64(step) / 2.0
    found = findings(Scene { ms: 2000.0, dips: [Dip { from, to: from + 24.0 }] }.entry(), examples)
    expect found.map(it => it.outcome.verdict) == [:held, :held, :held, :close, :held, :held, :held]
  }
}

test "a shallow dip of one cycle is seen, though it's split between two" {
  entry = Scene { ms: 2000.0, dips: [Dip { from: 510.0, to: 530.0, volts: 200.0 }] }.entry()
  expect findings(entry, [example("Relay", :l1, 90, 20)])[0].outcome.verdict == :close
}

test "in a clean capture, a dip of one cycle need only be half a volt under the limit" {
  for limit in [10, 50, 90] {
    for step in 0..40 {
      from = 100.0 + F64(step) / 2.0
      dips = [Dip { from, to: from + 20.0, volts: F64(limit) * 2.3 - 0.5 }]
      expect verdict(Scene { ms: 240.0, dips }.entry(), :l1, Percent(limit), 20.0) == :close
    }
  }
}

test "a break of half a cycle is seen beside a wire that's nearly flat" {
  for step in 0..10 {
    from = 100.0 + F64(step) / 2.0
    dips = [
      Dip { from, to: from + 10.0, wires: [:l1] },
      Dip { from: 40.0, to: 200.0, wires: [:l2], volts: 12.0 },
    ]
    expect verdict(Scene { ms: 240.0, dips }.entry(), :l1, 10, 10.0) == :close
  }
}

// A break of half a cycle or more, or a dip of a cycle or more that's 4 V or more under the limit,
// since a recorder's noise and a low rate can each put a reading out by 2 V.
fn draw_dip(edit dice: random.Rng, from: F64, limit: Percent) -> Dip {
  highest = F64(limit) * 2.3 - 4.0
  volts = [0.0, highest, between(edit dice, 0.0, highest)][dice.below(3)]
  shortest = if volts == 0.0 { 10.0 } else { 20.0 }
  ms = shortest + between(edit dice, 0.0, [0.0, 20.0, 80.0][dice.below(3)])
  Dip { from, to: from + ms, volts, wires: if dice.chance(0.5) { [:l2] } else { Wire.all } }
}

fn verdict(entry: Entry, feed: Feed, limit: Percent, bears_ms: F64) -> Verdict {
  item = example("Relay", feed, limit, bears_ms.to_int_clamped(0, 1000))
  findings(entry, [item])[0].outcome.verdict
}

test "nothing rides through a dip as long as it bears, anywhere in a capture" (seed: u32) {
  var dice = random.new(seed)
  limit: Percent = 10 + dice.below(81)
  dip = draw_dip(edit dice, between(edit dice, 0.0, [0.0, 120.0][dice.below(2)]), limit)
  ms = dip.to + between(edit dice, 0.0, [0.0, 120.0][dice.below(2)])
  entry = draw_scene(edit dice, max(ms, 100.0), [dip]).entry()
  for feed in [Feed.l2, Feed.three_phase] {
    for share in [0.0, 0.5, 1.0] {
      expect verdict(entry, feed, limit, (dip.to - dip.from) * share) != :held
    }
  }
}

// What's said of computers that bear 120 ms, after two breaks of 90 ms.
fn two_breaks(from: F64, gap: F64) -> Verdict {
  again = from + 90.0 + gap
  dips = [Dip { from, to: from + 90.0 }, Dip { from: again, to: again + 90.0 }]
  verdict(Scene { ms: 400.0, dips }.entry(), :l2, 65, 120.0)
}

test "a gap of under a cycle ends no dip, and one of a cycle does, wherever in a cycle it falls" {
  for step in 0..40 {
    from = 100.0 + F64(step) / 2.0
    expect two_breaks(from, 16.0) == :dropped and two_breaks(from, 19.0) == :dropped

    // If a gap's ends are on quarters' middles, both of those may go to the breaks.
    expect two_breaks(from, if step % 10 == 5 { 25.0 } else { 20.0 }) == :held
  }
}

test "5 ms of full voltage doesn't end a dip to 30 V, wherever in a wave it falls" {
  for step in 0..40 {
    back = 180.0 + F64(step) / 2.0
    dips = [
      Dip { from: 100.0, to: back, volts: 30.0 },
      Dip { from: back + 5.0, to: 290.0, volts: 30.0 },
    ]
    entry = Scene { ms: 400.0, dips, noise_volts: 2.0 }.entry()
    for feed in Feed.all { expect verdict(entry, feed, 40, 130.0) == :dropped }
  }
}

test "a gap of 14 ms ends no dip at 512 rows a second" {
  dips = [
    Dip { from: 95.44, to: 106.94, wires: [:l2] },
    Dip { from: 121.25, to: 153.33, wires: [:l2] },
  ]
  entry = Scene { ms: 253.0, dips, rate: 512.0, degrees: 49.6 }.entry()
  expect verdict(entry, :l2, 16, 57.0) == :close
}

test "nothing rides through a bouncing break that spans as long as it bears" (seed: u32) {
  var dice = random.new(seed)
  limit: Percent = 10 + dice.below(81)
  from = between(edit dice, 80.0, 100.0)
  wires: List<Wire> = if dice.chance(0.5) { [:l2] } else { Wire.all }
  var scene = draw_scene(edit dice, 0.0, []), to = from

  // A recorder may miss a sample's worth of a break at each end of a gap.
  longest_gap = 19.0 - 2000.0 / scene.rate
  for i in 0..2 + dice.below(3) {
    gap = [longest_gap, between(edit dice, 0.0, longest_gap)][dice.below(2)]
    began = if i == 0 { from } else { to + gap }
    to = began + between(edit dice, 10.0, [20.0, 100.0][dice.below(2)])
    scene.dips.push(Dip { from: began, to, wires })
  }

  scene.ms = to + 100.0
  entry = scene.entry()
  for feed in [Feed.l2, Feed.three_phase] {
    expect verdict(entry, feed, limit, to - from) != :held

    // Bounces can make three cycles read level, and then each end may be a cycle out.
    expect verdict(entry, feed, limit, to - from + 20.0) != :dropped
  }
}

// Each is a whole wave long, even at 46 Hz. A dip's ends are less sharp than a break's, so a longer
// gap may, very rarely, fill five quarters.
test "dips that leave some voltage are one dip too, if they're up to 13 ms apart" (seed: u32) {
  var dice = random.new(seed)
  limit: Percent = 10 + dice.below(76)
  var first = draw_dip(edit dice, between(edit dice, 80.0, 100.0), limit)
  first.to += 2.0
  var second = draw_dip(edit dice, first.to + between(edit dice, 0.0, 13.0), limit)
  second.to += 2.0
  entry = draw_scene(edit dice, second.to + 100.0, [first, second]).entry()
  expect verdict(entry, :l2, limit, second.to - first.from) != :held
}

test "two short dips aren't taken for one wave that leans" {
  dips = [Dip { from: 93.6, to: 115.6, volts: 122.5 }, Dip { from: 119.8, to: 141.8, volts: 122.5 }]
  for degrees in 0..180 by 5 {
    entry = Scene { ms: 240.0, dips, rate: 1920.0, degrees: F64(degrees) }.entry()
    expect verdict(entry, :l2, 55, 48.0) != :held
  }
}

test "dips that are 30 ms apart or more are never added together" (seed: u32) {
  var dice = random.new(seed)
  limit: Percent = 10 + dice.below(76)
  first = draw_dip(edit dice, between(edit dice, 80.0, 100.0), limit)
  gap = 30.0 + between(edit dice, 0.0, [0.0, 100.0][dice.below(2)])
  second = draw_dip(edit dice, first.to + gap, limit)
  entry = draw_scene(edit dice, second.to + 100.0, [first, second]).entry()
  dip = findings(entry, [example("Relay", :l2, limit, 0)])[0].outcome.dip
  expect F64(dip.to_ms()) < second.from or F64(dip.from_ms()) > first.to
}

// A dip is timed to within 10 ms, or 16 ms if it's barely one wave long, so that much is allowed on
// each side of the cycle's margin.
test "the verdict follows from how long the dip really lasted" (seed: u32) {
  var dice = random.new(seed)
  limit: Percent = 10 + dice.below(76)
  dip = draw_dip(edit dice, between(edit dice, 80.0, 100.0), limit)
  entry = draw_scene(edit dice, dip.to + 100.0, [dip]).entry()
  ms = dip.to - dip.from
  slack = if dip.volts > 0.0 and ms < 22.0 { 16.0 } else { 10.0 }
  for feed in [Feed.l2, Feed.three_phase] {
    if ms >= 21.0 + slack {
      expect verdict(entry, feed, limit, ms - 21.0 - slack) == :dropped
    }

    expect verdict(entry, feed, limit, ms - 19.0 + slack) == :close
    expect verdict(entry, feed, limit, ms + 20.0 - slack) == :close
    expect verdict(entry, feed, limit, ms + 22.0 + slack) == :held
  }
}

// Its half waves are 141 V and 115 V, as when a transformer draws its inrush, and the limit is 138
// V.
test "a long dip drops the computers, though its waves lean" {
  dips = [Dip { from: 200.0, to: 2200.0, volts: 128.0, lean: 0.1 }]
  outcome = findings(Scene { ms: 2400.0, dips }.entry(), examples)[0].outcome
  expect outcome.verdict == :dropped and F64(outcome.dip.ms()).is_near(2000.0, 20.0)
}

// Only whole waves tell such a dip from its halves, so each end may be a slow wave out.
test "a steady dip is one dip, whatever the shape of its waves" (seed: u32) {
  var dice = random.new(seed)
  limit: Percent = 40 + dice.below(46)
  (lean, offset) = (between(edit dice, -0.2, 0.2), between(edit dice, -15.0, 15.0))

  // The lean and the offset both add to the RMS, which has to stay 4 V under the limit.
  volts = (F64(limit) * 2.3 - 4.0 - offset.abs() * 0.3) / (1.0 + lean * lean).sqrt()
  (from, ms) = (between(edit dice, 100.0, 120.0), between(edit dice, 100.0, 600.0))
  var scene = draw_scene(edit dice, from + ms + 100.0, [Dip { from, to: from + ms, volts, lean }])
  scene.offset_volts = offset
  found = findings(scene.entry(), [example("Relay", :l2, limit, 0)])
  expect F64(found[0].outcome.dip.ms()).is_near(ms, 2000.0 / 46.0)
}

test "a recorder's offset doesn't drop the lift drives, which run on 184 V, or save them" {
  for (volts, offset_volts, lifts) in [
    (188.0, 6.0, Verdict.held),
    (186.0, 3.0, :held),
    (182.0, 6.0, :dropped),
  ] {
    dips = [Dip { from: 1000.0, to: 2000.0, volts }]
    entry = Scene { ms: 4000.0, dips, offset_volts }.entry()
    expect entry.event?.stages.map(run => (run.label, run.span.ms())) == [(:sag, 1000)]
    expect findings(entry, examples).map(it => it.outcome.verdict)
      == [:held, :held, :held, :held, lifts, :held, :held]
  }
}
