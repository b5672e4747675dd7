// Lets a test describe what a supply did, and makes the waves that a recorder would have captured.
import math { tau }
import random
import test_tabs { BrowserTab, open_tab }
import ./entries { Entry, entries_of }
import ./equipment { Item }
import ./files/capture_csv
import ./files/dates { find_stamp }
import ./files/recording { Recording }
import ./rules/capture { Capture, Rate, Signal }
import ./rules/limits { Hertz, Limits, standard }
import ./rules/supply { Wire }
import ./study { Study }
import ./tabs { drop }

// Times are in milliseconds. At 0 V, it's a break.
pub data Dip {
  from: F64,
  to: F64,
  wires: List<Wire> = Wire.all,
  volts: F64 = 0.0,
  lean: F64 = 0.0,  // The share by which each wave's upper half is stronger, and its lower weaker.
}

// A time for which a signal is on. It runs to any end of the capture that isn't given.
pub data On { from: F64 = 0.0, to: F64 = F64.infinity() }

pub data Scene {
  ms: F64,
  dips: List<Dip> = [],          // The first that applies is the one that counts.
  hertz: List<(F64, F64)> = [],  // From each of these times on, a frequency other than 50 Hz.
  start: List<On> = [],
  switch: List<On> = [],  // While it's on, the building is on the generator.
  rate: Rate = 2000.0,
  degrees: F64 = 0.0,  // How far L1 is through its wave at time 0.
  volts: F64 = 230.0,
  noise_volts: F64 = 0.0,
  offset_volts: F64 = 0.0,
  harmonic: F64 = 0.0,  // The share of each wave that's added at twice its frequency.
  harmonic_degrees: F64 = 0.0,
  spike_ms: F64? = none,  // The first row from then on has 200 V added to L1.
  recorded: Text = "2027-01-05",
}

// Draws all that shouldn't matter to what's found: the recorder, the phase and the supply's health.
pub fn draw_scene(edit dice: random.Rng, ms: F64, dips: [Dip]) -> Scene {
  Scene {
    ms,
    dips,
    hertz: [(0.0, [50.0, 50.0, between(edit dice, 46.0, 52.0)][dice.below(3)])],
    rate: [500.0, 512.0, 1000.0, 1920.0, 2000.0][dice.below(5)],
    degrees: between(edit dice, 0.0, 360.0),
    volts: between(edit dice, 220.0, 250.0),
    noise_volts: [0.0, 2.0][dice.below(2)],
  }
}

// Each limit is at an end of its range as often as it's anywhere in it.
pub fn draw_limits(edit dice: random.Rng) -> Limits {
  Limits {
    low_volts: draw_in(edit dice, 160, 220),
    high_volts: draw_in(edit dice, 240, 280),
    lost_volts: draw_in(edit dice, 23, 150),
    slowest_hertz: Hertz.units(draw_in(edit dice, 4500, 4950)),
    fastest_hertz: Hertz.units(draw_in(edit dice, 5050, 5500)),
    contact_ms: 10 * draw_in(edit dice, 10, 300),
  }
}

fn draw_in(edit dice: random.Rng, least: Int, most: Int) -> Int {
  if dice.chance(0.5) { [least, most][dice.below(2)] } else { least + dice.below(most - least + 1) }
}

pub fn between(edit dice: random.Rng, low: F64, high: F64) -> F64 {
  low + dice.float() * (high - low)
}

pub fn Scene.recording(self) -> Recording {
  var wires: List<List<i16>> = [[], [], []]
  var start = Signal {}, switch = Signal {}
  var turns = @degrees / 360.0, noise = random.new(1)
  for i in 0..(@ms * @rate / 1000.0).round().to_int_clamped(0, 1_000_000) {
    ms = F64(i) * 1000.0 / @rate
    start.note(i, @start.any(it => it.from <= ms < it.to))
    switch.note(i, @switch.any(it => it.from <= ms < it.to))
    for n, wire in Wire.all {
      dip = @dips.first_where(dip => dip.from <= ms < dip.to and dip.wires.has(wire))
      angle = tau * (turns - F64(n) / 3.0)
      shape = angle.sin() + @harmonic * (2.0 * angle + tau * @harmonic_degrees / 360.0).sin()
      wave = (dip?.volts else @volts) * 2.0.sqrt() * shape
      bias = (dip?.lean else 0.0) * wave.abs() + @offset_volts
      has_spike = wire == :l1 and @spike_ms is some(at) and at <= ms < at + 1000.0 / @rate
      spike = if has_spike { 200.0 } else { 0.0 }
      volts = wave + bias + spike + between(edit noise, -@noise_volts, @noise_volts)
      wires[n].push(i16((volts * 10.0).round().to_int_clamped(-30_000, 30_000)))
    }

    turns += (@hertz.last_where(change => change.0 <= ms)?.1 else 50.0) / @rate
  }

  Recording {
    name: "scene",
    recorded: find_stamp(@recorded),
    capture: Capture { rate: @rate, l1: wires[0], l2: wires[1], l3: wires[2], start, switch },
  }
}

pub fn Scene.study(self, limits: Limits = standard) -> Study {
  Study("scene", @recording(), limits)
}

// Newest first.
pub fn Scene.entries(self, limits: Limits = standard, items: [Item] = []) -> List<Entry> {
  entries_of([Frozen.of(@study(limits: limits))], items)
}

// The entry for the scene's only event.
pub fn Scene.entry(self, limits: Limits = standard) -> Entry {
  entries = @entries(limits: limits)
  expect entries.size == 1 and entries[0].event is not none
  entries[0]
}

pub fn Scene.file(self) -> Text { capture_csv.write(@recording()) }

// Opens the page, and drops the scene's file on it.
pub fn Scene.open(self, name: Str = "scene.csv") -> BrowserTab {
  tab = open_tab("/")
  tab.resize(1366, 900)
  drop(tab, [(Text(name), @file())])
  tab
}

// All three wires are lost from 0.5 s to 5.7 s. The start comes at 1.5 s, and the switch at 5.5 s.
pub const changeover = Scene {
  ms: 8700.0,
  dips: [Dip { from: 500.0, to: 5700.0 }],
  start: [On { from: 1500.0 }],
  switch: [On { from: 5500.0 }],
}

// The mains is back from 2.5 s to 3.3 s, and the generator is called afresh at 4.3 s.
pub const second_failure = Scene {
  ms: 10_500.0,
  dips: [Dip { from: 500.0, to: 2500.0 }, Dip { from: 3300.0, to: 8500.0 }],
  start: [On { from: 1500.0, to: 2600.0 }, On { from: 4300.0 }],
  switch: [On { from: 8300.0 }],
}
