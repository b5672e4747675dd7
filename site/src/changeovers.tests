// Draws whole changeovers, and compares the stages that are found with the script of the waves.
import random
import ./history { history_of }
import ./rules/limits { ContactMs, Limits, standard }
import ./rules/stages { Stage }
import ./rules/supply { Wire }
import ./scenes { Dip, On, Scene, between, changeover, draw_scene, second_failure }

// A stage as it really happened. Its end may be found `slack_ms` out.
data Step { stage: Stage, to_ms: F64, slack_ms: F64 }

type Script { scene: Scene, from_ms: F64, steps: List<Step> = [] }

fn Script.new(edit dice: random.Rng) -> Script {
  var scene = draw_scene(edit dice, 0.0, [])
  scene.hertz = [(0.0, between(edit dice, 49.2, 50.8))]
  Script { scene, from_ms: between(edit dice, 100.0, 120.0) }
}

fn Script.now(self) -> F64 { @steps.last()?.to_ms else @from_ms }

// Adds a stage, through which `wires` are at `volts`.
fn Script.add(
  edit self,
  stage: Stage,
  ms: F64,
  slack_ms: F64,
  volts: F64 = 0.0,
  wires: [Wire] = Wire.all,
) {
  (from, to) = (@now(), @now() + ms)
  @scene.dips.push(Dip { from, to, wires, volts })
  @steps.push(Step { stage, to_ms: to, slack_ms })
}

fn draw_ms(edit dice: random.Rng) -> F64 { between(edit dice, 40.0, [60.0, 400.0][dice.below(2)]) }

// A signal is read in the middle of each quarter, from the sample at or before that.
fn Script.signal_slack(self) -> F64 { 2.5 + 1000.0 / @scene.rate }

const break_slack = 5.0
const dip_slack = 10.0

// A cycle's frequency is that of the wave round its middle, so it can be a wave and half a cycle
// out.
const frequency_slack = 32.0

// The mains may sag first, and the controller may wait before it calls the generator.
fn Script.fail_mains(edit self, edit dice: random.Rng) {
  if dice.chance(0.5) {
    @add(:sag, draw_ms(edit dice), break_slack, volts: between(edit dice, 50.0, 200.0))
  }

  @add(:blackout, draw_ms(edit dice), @signal_slack())
}

fn Script.crank(edit self, ms: F64, wires: [Wire] = Wire.all) {
  @scene.start.push(On { from: @now() })
  @add(:cranking, ms, @signal_slack(), wires: wires)
}

fn Script.transfer(edit self, edit dice: random.Rng) {
  @scene.switch.push(On { from: @now() })
  @add(:transfer, draw_ms(edit dice), break_slack)
}

// The new source has a phase of its own, and is low or slow at first.
fn Script.recover(edit self, edit dice: random.Rng) {
  steady_hertz = between(edit dice, 49.2, 50.8)
  @scene.hertz.push((@now() - 20.0, between(edit dice, 25.0, 75.0)))
  ms = between(edit dice, 100.0, 1200.0)
  if dice.chance(0.5) {
    @scene.hertz.push((@now(), steady_hertz))

    // At ten samples to a wave, the step up moves a crossing enough to unsteady the frequency.
    slack = if @scene.rate < 1000.0 { frequency_slack } else { dip_slack }
    @add(:recovery, ms, slack, volts: between(edit dice, 150.0, 200.0))
  } else {
    @scene.hertz.push((@now(), between(edit dice, 44.0, 48.3)))
    @add(:recovery, ms, frequency_slack, volts: @scene.volts)
    @scene.hertz.push((@now(), steady_hertz))
  }
}

fn Script.expect_found(
  edit self,
  headline: Str,
  limits: Limits = standard,
  forgives_brief_sags: Bool = false,
) {
  @scene.ms = @now() + 1100.0
  entry = @scene.entry(limits: limits)
  event = entry.event else panic("an entry was checked for its event")
  expect entry.headline() == headline
  expect F64(event.span.from_ms()).is_near(@from_ms, dip_slack)

  // A break that begins just after a quarter's middle may weaken that quarter, and not empty it.
  first = event.stages[0]
  has_edge =
    @steps[0].stage is :blackout | :transfer and first.label == :sag and first.span.size() == 1
  var stages = event.stages[if has_edge { 1 } else { 0 }..].list()
  if forgives_brief_sags {
    stages.retain(run => run.label != :sag or run.span.size() > 1)
  }

  expect stages.map(run => run.label) == @steps.map(step => step.stage)
  for i, run in stages {
    expect F64(run.span.to_ms()).is_near(@steps[i].to_ms, @steps[i].slack_ms)
  }
}

test "a power cut's stages are those of its script" (seed: u32) {
  var dice = random.new(seed)
  var script = Script(edit dice)
  script.fail_mains(edit dice)
  script.crank(draw_ms(edit dice))
  script.transfer(edit dice)
  script.recover(edit dice)
  script.expect_found("Power cut, generator took over")
}

test "so are a lost wire's, though the switch's contacts part a while after its signal" (
  seed: u32,
) {
  var dice = random.new(seed)
  var script = Script(edit dice)
  wire = Wire.all[dice.below(3)]
  script.add(:sag, draw_ms(edit dice), script.signal_slack(), wires: [wire])
  script.crank(draw_ms(edit dice), wires: [wire])
  script.transfer(edit dice)
  signal_ms = script.scene.switch[0].from
  parted_ms = signal_ms + between(edit dice, 0.0, script.now() - signal_ms - 25.0)
  script.scene.dips.insert(0, Dip {
    from: signal_ms,
    to: parted_ms,
    wires: Wire.all.filter(other => other != wire),
    volts: script.scene.volts,
  })

  script.recover(edit dice)
  script.expect_found("{wire.label} alone lost, generator took over")
}

test "so are those of a cut that ends while the generator is cranking" (seed: u32) {
  var dice = random.new(seed)
  var script = Script(edit dice)
  script.fail_mains(edit dice)
  script.scene.start.push(On { from: script.now() })
  script.add(:cranking, draw_ms(edit dice), break_slack)
  script.recover(edit dice)
  script.expect_found("Power cut, no changeover")
}

test "so are those of a cut whose start signal is a pulse, of any length" (seed: u32) {
  var dice = random.new(seed)
  var script = Script(edit dice)
  script.fail_mains(edit dice)
  called_ms = script.now()
  script.crank(draw_ms(edit dice))
  one_row = 1000.0 / script.scene.rate
  pulse_ms = one_row + between(edit dice, 0.0, [0.0, 5.0, 500.0][dice.below(3)])
  script.scene.start[0].to = called_ms + pulse_ms
  script.transfer(edit dice)
  script.recover(edit dice)
  script.expect_found("Power cut, generator took over")
}

test "so are those of a cut whose generator was called early" (seed: u32) {
  var dice = random.new(seed)
  var script = Script(edit dice)
  script.crank(draw_ms(edit dice))
  script.scene.start[0].from = between(edit dice, 0.0, script.from_ms - 10.0)
  script.transfer(edit dice)
  script.recover(edit dice)
  script.expect_found("Power cut, generator took over")
}

test "so are those of a return to a mains that fails again at once" (seed: u32) {
  var dice = random.new(seed)
  var script = Script(edit dice)
  script.scene.switch.push(On { to: script.from_ms })
  script.add(:transfer, draw_ms(edit dice), break_slack)
  script.add(:recovery, draw_ms(edit dice), break_slack, volts: script.scene.volts)
  script.add(:blackout, draw_ms(edit dice), script.signal_slack())
  script.crank(draw_ms(edit dice))
  script.transfer(edit dice)
  script.recover(edit dice)
  script.expect_found("Switched, then a power cut")
}

test "so are those of a mains that comes back, and fails again before a fresh start" (seed: u32) {
  var dice = random.new(seed)
  var script = Script(edit dice)
  script.fail_mains(edit dice)
  called_ms = script.now()

  // A return goes by the low limit, so its ends are timed as a dip's are.
  script.add(:cranking, draw_ms(edit dice), dip_slack)
  for _ in 0..=dice.below(2) {
    script.add(:recovery, draw_ms(edit dice), dip_slack, volts: script.scene.volts)
    script.add(:blackout, draw_ms(edit dice), break_slack)
  }

  pulse_ms = between(edit dice, 5.0, script.now() - called_ms - 10.0)
  script.scene.start.push(On { from: called_ms, to: called_ms + pulse_ms })
  script.crank(draw_ms(edit dice))
  script.transfer(edit dice)
  script.recover(edit dice)

  // The breaks on each side of a return may weaken a quarter, as the first break may.
  script.expect_found("Power cut, generator took over", forgives_brief_sags: true)
  expect not is_in_the_trend(script.scene)
}

test "so are those of a switch with no break, and a cut over half a second later" (seed: u32) {
  var dice = random.new(seed)
  var script = Script(edit dice)
  if dice.chance(0.5) {
    script.scene.switch.push(On { to: script.from_ms })
  } else {
    script.scene.switch.push(On { from: script.from_ms })
  }

  script.add(:transfer, 20.0, script.signal_slack(), volts: script.scene.volts)
  script.add(:recovery, between(edit dice, 495.0, 980.0), break_slack, volts: script.scene.volts)
  script.add(:blackout, draw_ms(edit dice), break_slack)
  script.recover(edit dice)
  script.expect_found("Switched, then a power cut")
}

test "so are those of a generator that trips after a transfer that only dents the voltage" (
  seed: u32,
) {
  var dice = random.new(seed)
  var script = Script(edit dice)
  volts = between(edit dice, 50.0, 200.0)
  script.add(:sag, draw_ms(edit dice), script.signal_slack(), volts: volts)
  script.scene.start.push(On { from: script.now() })
  script.add(:cranking, draw_ms(edit dice), script.signal_slack(), volts: volts)
  script.scene.switch.push(On { from: script.now() })
  script.add(:transfer, between(edit dice, 515.0, 1500.0), break_slack, volts: volts)
  script.add(:blackout, draw_ms(edit dice), break_slack)
  script.recover(edit dice)
  script.expect_found("Sag, generator took over")
}

test "so are those of a slow switch, whose contacts part at any time that the site allows" (
  seed: u32,
) {
  var dice = random.new(seed)
  var script = Script(edit dice)
  contact_ms: ContactMs = 100 + 10 * dice.below(291)
  wait_ms = (F64(contact_ms) - 10.0) * [1.0, dice.float()][dice.below(2)]
  script.scene.switch.push(On { to: script.from_ms })
  script.add(:transfer, wait_ms + draw_ms(edit dice), break_slack)
  script.scene.dips[0].from += wait_ms
  script.recover(edit dice)
  script.expect_found("Switched back to the mains", limits: Limits { ..standard, contact_ms })
}

test "so are those of a switch that bounces, even past the contact time" (seed: u32) {
  var dice = random.new(seed)
  var script = Script(edit dice)
  script.scene.switch.push(On { to: script.from_ms })

  // A recorder may miss a sample's worth of a break at each end of a gap.
  longest_gap = 19.0 - 2000.0 / script.scene.rate
  var gaps = List<Dip>(), to = script.from_ms + draw_ms(edit dice)
  for _ in 0..=dice.below(3) {
    gap = [longest_gap, between(edit dice, 0.0, longest_gap)][dice.below(2)]
    gaps.push(Dip { from: to, to: to + gap, volts: script.scene.volts })
    to += gap + between(edit dice, 25.0, [30.0, 400.0][dice.below(2)])
  }

  script.add(:transfer, to - script.from_ms, break_slack)
  script.scene.dips = gaps + script.scene.dips
  script.recover(edit dice)
  script.expect_found("Switched back to the mains")
}

test "so are those of a cut that leaves some voltage, and has a spike in its transfer" (seed: u32) {
  var dice = random.new(seed)
  var script = Script(edit dice)
  script.add(:blackout, draw_ms(edit dice), script.signal_slack())
  script.crank(draw_ms(edit dice))
  signal_ms = script.now()
  script.scene.switch.push(On { from: signal_ms })
  script.add(:transfer, 60.0 + draw_ms(edit dice), break_slack)
  script.scene.spike_ms = between(edit dice, signal_ms, script.now() - 35.0)
  script.scene.dips.insert(0, Dip {
    from: signal_ms - 20.0,
    to: script.now() - 20.0,
    volts: between(edit dice, 0.0, 19.0),
  })

  script.recover(edit dice)
  script.expect_found("Power cut, generator took over")
}

test "a healthy supply has no events, even while the generator is tried" (seed: u32) {
  var dice = random.new(seed)
  var scene = draw_scene(edit dice, between(edit dice, 100.0, 600.0), [])
  scene.start = [On { from: between(edit dice, 0.0, scene.ms) }]
  expect scene.study().events.is_empty()
}

test "a start that's marked in just one row is cranking" {
  dips = [Dip { from: 100.0, to: 600.0 }]
  entry = Scene {
    ms: 600.0,
    dips,
    start: [On { from: 200.0, to: 200.5 }],
    switch: [On { from: 500.0 }],
  }.entry()

  expect entry.event?.stages.map(run => (run.label, run.span.ms()))
    == [(:blackout, 100), (:cranking, 300), (:transfer, 100)]
}

// Each stage of the scene's only event, and the time at which it ends.
fn stage_ends(scene: Scene) -> List<(Stage, Int)> {
  event = scene.entry().event else panic("an entry was checked for its event")
  event.stages.map(run => (run.label, run.span.to_ms()))
}

// Both signals go off at 1 s, with no break, and all three wires are lost later.
fn back_to_mains(lost_from: F64, lost_to: F64) -> Scene {
  Scene {
    ms: lost_to + 2000.0,
    dips: [Dip { from: lost_from, to: lost_to }],
    start: [On { to: 1000.0 }],
    switch: [On { to: 1000.0 }],
  }
}

test "a cut that comes 0.9 s after a return to the mains is a blackout, and no slow transfer" {
  scene = back_to_mains(1900.0, 5900.0)
  expect stage_ends(scene)
    == [(:transfer, 1020), (:recovery, 1900), (:blackout, 5900), (:recovery, 5920)]
  expect scene.entry().event?.span.from_ms() == 1000
  expect scene.entry().headline() == "Switched, then a power cut"
}

test "the switch's contacts have half a second to part" {
  for from in [1400, 1500] {
    scene = back_to_mains(F64(from), F64(from + 200))
    expect stage_ends(scene) == [(:transfer, from + 200), (:recovery, from + 220)]
    expect scene.entry().headline() == "Switched back to the mains"
  }

  late = back_to_mains(1600.0, 1800.0)
  expect stage_ends(late)
    == [(:transfer, 1020), (:recovery, 1600), (:blackout, 1800), (:recovery, 1820)]
  expect late.entry().headline() == "Switched, then a power cut"
}

test "a transfer that only dents the voltage is over when the generator trips" {
  dips = [
    Dip { from: 500.0, to: 4500.0, volts: 180.0 },
    Dip { from: 4500.0, to: 6500.0, volts: 190.0 },
    Dip { from: 6500.0, to: 8500.0 },
  ]
  scene = Scene { ms: 10_500.0, dips, start: [On { from: 1500.0 }], switch: [On { from: 4500.0 }] }
  expect stage_ends(scene)
    == [(:sag, 1500), (:cranking, 4500), (:transfer, 6500), (:blackout, 8500), (:recovery, 8520)]
  expect scene.entry().headline() == "Sag, generator took over"
}

test "a loss that's under way at the switch signal is transfer, however long it lasts" {
  dips = [Dip { from: 500.0, to: 6500.0 }]
  expect stage_ends(Scene {
    ms: 8500.0,
    dips,
    start: [On { from: 1500.0 }],
    switch: [On { from: 4500.0 }],
  }) == [(:blackout, 1500), (:cranking, 4500), (:transfer, 6500), (:recovery, 6520)]
}

fn is_in_the_trend(scene: Scene) -> Bool { history_of([scene.entry()]).changeovers.size == 1 }

test "cranking ends where the mains returns, if the generator is then called afresh" {
  expect stage_ends(second_failure) == [
    (:blackout, 1500), (:cranking, 2500), (:recovery, 3300), (:blackout, 4300), (:cranking, 8300),
    (:transfer, 8500), (:recovery, 8520),
  ]
  expect not is_in_the_trend(second_failure)
}

test "it goes on through a return if the start signal stays on" {
  dips = [Dip { from: 2500.0, to: 3300.0, volts: 230.0 }] + changeover.dips
  scene = Scene { ..changeover, dips }
  expect stage_ends(scene)
    == [(:blackout, 1500), (:cranking, 5500), (:transfer, 5700), (:recovery, 5720)]
  expect is_in_the_trend(scene)
}

test "230 V between two breaks is a recovery, and 180 V is a sag" {
  for (volts, stage) in [(230.0, Stage.recovery), (180.0, :sag)] {
    dips = [Dip { from: 800.0, to: 1600.0, volts }, Dip { from: 500.0, to: 1900.0 }]
    expect stage_ends(Scene { ms: 3900.0, dips })
      == [(:blackout, 800), (stage, 1600), (:blackout, 1900), (:recovery, 1920)]
  }
}

fn expect_the_plain_cut(scene: Scene) {
  expect scene.entry().headline() == "Power cut, generator took over" and is_in_the_trend(scene)
  expect scene.entry().event?.span.from_ms() == 500
  expect stage_ends(scene)
    == [(:blackout, 1500), (:cranking, 5500), (:transfer, 5700), (:recovery, 5720)]
}

test "a recorder's offset doesn't make a sag of 212 V" {
  for offset_volts in [6.0, -6.0] {
    expect_the_plain_cut(Scene { ..changeover, ms: 7700.0, volts: 212.0, offset_volts })
  }
}

test "nor does a second harmonic make one of 209 V, at any phase" {
  set_time_limit(2m)
  supply = Scene { ..changeover, ms: 7700.0, volts: 209.0, harmonic: 0.02 }
  for degrees in 0..360 by 30 {
    expect_the_plain_cut(Scene { ..supply, harmonic_degrees: F64(degrees) })
  }
}

test "one row's spike doesn't cut a transfer short" {
  dips = [Dip { from: 500.0, to: 5900.0, volts: 15.0 }]
  expect stage_ends(Scene { ..changeover, ms: 7900.0, dips, spike_ms: 5550.0 })
    == [(:blackout, 1500), (:cranking, 5500), (:transfer, 5900), (:recovery, 5920)]
}

test "nor does one on noisy wires that are too faint for every wave to be timed" {
  dips = [Dip { from: 100.0, to: 400.0, volts: 14.0 }]
  faint = Scene { ms: 420.0, dips, switch: [On { from: 150.0 }], rate: 1000.0, noise_volts: 2.0 }
  for degrees in 0..360 by 10 {
    scene = Scene { ..faint, degrees: F64(degrees), spike_ms: 222.0 }
    expect stage_ends(scene)[..2] == [(:blackout, 150), (:transfer, 400)]
  }
}

// The switch goes back to the mains with a break from 1 s to 1.06 s, and there's a later loss.
fn broken_twice(lost_from: F64, lost_to: F64) -> Scene {
  scene = back_to_mains(lost_from, lost_to)
  Scene { ..scene, dips: scene.dips + [Dip { from: 1000.0, to: 1060.0 }] }
}

test "a switch that bounces is no power cut" {
  scene = broken_twice(1070.0, 1085.0)
  expect scene.entry().headline() == "Switched back to the mains"
  expect stage_ends(scene) == [(:transfer, 1085)]
}

test "a loss that comes 100 ms after the switch's break is one" {
  scene = broken_twice(1160.0, 1460.0)
  expect scene.entry().headline() == "Switched, then a power cut"
  expect stage_ends(scene)
    == [(:transfer, 1060), (:recovery, 1160), (:blackout, 1460), (:recovery, 1480)]
}
