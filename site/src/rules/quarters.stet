// Follows each wire's strength through every 5 ms of a capture, keeping its sudden changes sharp.
import ./capture { Capture }
import ./gaps { with_short_gaps }
import ./meter { Squares, Wave, usual_length, waves_in }
import ./supply {
  Cycle, Decivolts, Pace, Quarter, Wire, dead_below, quarter_ms, quarters_per_cycle,
}

// Two half waves that are within 10 V of each other may differ only by ripple.
pub const most_ripple = 100

// An offset of 6 V keeps them 11 V apart, wave after wave. At over 15 V, it's the supply that's
// lopsided, and its weak halves count.
const most_lean = 150

// A steady wave's halves all differ by the same amount, to within 1.5 V.
const most_spread = 15

// Under 20 V, some waves make no crossing, so two may pass for one. A window that followed them
// would spread a spike over a whole cycle.
const faintest_wave = 200

// The quarters run on past the last whole cycle, since a break may be there.
pub fn quarters_of(capture: Capture, cycles: [Cycle]) -> List<Quarter> {
  claim cycles.size * 4 <= result.size < cycles.size * 4 + 4
  claim keeps_low_cycles(result, cycles)
  claim keeps_level_cycles(result, cycles)

  in_cycles = cycles.size * quarters_per_cycle
  count = (capture.ms() / F64(quarter_ms)).to_int_clamped(in_cycles, in_cycles + 3)
  middles = List.filled_by(count, i => capture.position_at((F64(i) + 0.5) * F64(quarter_ms)))
  l1 = strengths_of(capture, :l1, middles)
  l2 = strengths_of(capture, :l2, middles)
  l3 = strengths_of(capture, :l3, middles)
  samples = middles.map(middle => middle.to_int_clamped(0, capture.size() - 1))
  sharp = List.filled_by(count, i => {
    sample = samples[i]
    with_breaks(capture, sample, Quarter {
      l1: l1[i],
      l2: l2[i],
      l3: l3[i],
      pace: Pace(cycles.get(i / quarters_per_cycle)?.frequency()),
      is_start_on: capture.start.is_on_or_pulsed(samples.get(i - 1) else -1, sample),
      is_on_generator: capture.switch.is_on(sample),
    })
  })

  with_short_gaps(capture, with_weak_cycles(sharp, cycles))
}

// Each wire has a quarter that's as weak as its cycle, or 23 V, in that cycle or right beside it.
// So by any limits, a cycle that's low has a low quarter there.
pub spec fn keeps_low_cycles(quarters: [Quarter], cycles: [Cycle]) -> Bool {
  every at, cycle in cycles {
    every wire: Wire { is_as_weak_near(quarters, at, wire, cycle.on(wire).strength) }
  }
}

spec fn is_as_weak_near(quarters: [Quarter], cycle: Int, wire: Wire, strength: Int) -> Bool {
  any at in max(cycle * 4 - 1, 0)..min(cycle * 4 + 5, quarters.size) {
    quarters[at].on(wire) <= max(strength, 230)
  }
}

// Where three cycles in a row are within 10 V of each other, each of their quarters is at most the
// strongest of them, or 23 V. So a dip that the strength line shows isn't cut in pieces.
pub spec fn keeps_level_cycles(quarters: [Quarter], cycles: [Cycle]) -> Bool {
  every at in 0..cycles.size * 4 {
    every wire: Wire { is_under_level(quarters[at].on(wire), cycles, at / 4, wire) }
  }
}

spec fn is_under_level(strength: Int, cycles: [Cycle], cycle: Int, wire: Wire) -> Bool {
  every first in max(cycle - 2, 0)..min(cycle + 1, cycles.size - 2) {
    a = cycles[first].on(wire).strength
    b = cycles[first + 1].on(wire).strength
    c = cycles[first + 2].on(wire).strength
    if (a - b).abs() <= 100 and (b - c).abs() <= 100 and (a - c).abs() <= 100 {
      strength <= 230 or strength <= a or strength <= b or strength <= c
    }
  }
}

// A wire is at 0 V if it's flat for most of the half cycle round the sample. That finds a break
// that's too short for an RMS. If one wire falls just short, more is asked of the others, so that
// wires which were cut together don't fall on different sides of the line.
fn with_breaks(capture: Capture, sample: Size, quarter: Quarter) -> Quarter {
  shares = Wire.all.map(wire => flat_share(capture, wire, sample))
  enough = if shares.any(share => 0.35 < share <= 0.5) { 0.7 } else { 0.5 }
  Quarter {
    ..quarter,
    l1: if shares[0] > enough { 0 } else { quarter.l1 },
    l2: if shares[1] > enough { 0 } else { quarter.l2 },
    l3: if shares[2] > enough { 0 } else { quarter.l3 },
  }
}

fn flat_share(capture: Capture, wire: Wire, sample: Size) -> F64 {
  reach = capture.position_at(F64(quarter_ms)).to_int_clamped(0, capture.size())
  around = capture.samples(wire)[max(sample - reach, 0)..min(sample + reach + 1, capture.size())]
  F64(around.count(is_flat)) / F64(around.size)
}

// Within 10 V of zero, where even a wave of 23 V only spends a fifth of its time.
fn is_flat(sample: i16) -> Bool { -100 <= sample <= 100 }

fn strengths_of(capture: Capture, wire: Wire, middles: [F64]) -> List<Decivolts> {
  samples = capture.samples(wire)
  squares = Squares(samples)
  waves = waves_in(samples, capture.rate)
    .filter(wave => squares.rms((wave.from + wave.to) / 2.0, wave.to - wave.from) >= faintest_wave)
  lengths =
    List.filled_by(waves.size, i => usual_length(waves[max(i - 2, 0)..min(i + 3, waves.size)]))

  // Half a wave is the shortest window whose RMS doesn't depend on where in the wave it begins. So
  // at the capture's ends it's moved inward, and not cut short.
  halves = middles.map(middle => {
    reach =
      nearest(waves, middle).map(i => lengths[i] / 4.0) else capture.position_at(F64(quarter_ms))
    half_wave(squares, max(min(middle, squares.end() - reach), reach), 2.0 * reach)
  })

  windows = halves.map(half => half.strength)
  List.filled_by(halves.size, i => if halves[i].is_steady {
    windows[i]
  } else {
    without_ripple(sharpened(windows, i), windows, i)
  })
}

fn nearest(waves: [Wave], position: F64) -> Size? {
  next = waves.partition_point(wave => wave.to <= position)
  first = max(next - 1, 0)
  first + try waves[first..min(next + 1, waves.size)].find_min_by(
    wave => (wave.from + wave.to - 2.0 * position).abs()
  )
}

data HalfWave { strength: Decivolts, is_steady: Bool }

// A recorder's offset or a second harmonic makes a wave lean, so that every other half is stronger.
// Where five halves in a row agree on that lean, it's taken out. A dip's edge or a short break
// doesn't repeat like that, so it stays as sharp as it was.
fn half_wave(squares: Squares, middle: F64, length: F64) -> HalfWave {
  before = (middle / length - 0.5).to_int_clamped(0, 4)
  after = ((squares.end() - middle) / length - 0.5).to_int_clamped(0, 4)
  halves =
    List.filled_by(before + 1 + after, i => squares.rms(middle + F64(i - before) * length, length))

  for first in 0..halves.size - 4 {
    [a, b, c, d, e] = halves[first..first + 5] else panic("there are five")
    low = min(min(a - b, c - b), min(c - d, e - d))
    high = max(max(a - b, c - b), max(c - d, e - d))
    lean = 0.clamp(low, high)
    if high - low > most_spread or lean.abs() > most_lean { continue }
    excess = (if (before - first) % 2 == 0 { lean } else { -lean }) / 2
    return HalfWave { strength: halves[before] - excess, is_steady: true }
  }

  HalfWave { strength: halves[before], is_steady: false }
}

// Near a sudden change, a quarter's own window takes in some of the other side. The window before
// it ends at its middle, and the one after begins there, so one of those is clear of the change.
// That's the one that agrees with a neighbor, while the other is partway up a slope.
fn sharpened(windows: [Decivolts], at: Size) -> Decivolts {
  if at < 2 or at + 2 >= windows.size { return windows[at] }
  before = side(windows[at], windows[at - 1], windows[at - 2])
  after = side(windows[at], windows[at + 1], windows[at + 2])
  if before.slope * 3 < after.slope { return before.strength }
  if after.slope * 3 < before.slope { after.strength } else { windows[at] }
}

data Side { slope: Int, strength: Decivolts }

fn side(own: Decivolts, next: Decivolts, beyond: Decivolts) -> Side {
  (inner, outer) = ((next - own).abs(), (next - beyond).abs())
  Side { slope: min(inner, outer), strength: if inner <= outer { min(own, next) } else { next } }
}

// A dip may be too short for its lean to show, and its stronger halves mustn't end it. So where the
// two halves of a wave are nearly equal, a quarter is no stronger than their mean.
fn without_ripple(strength: Decivolts, windows: [Decivolts], at: Size) -> Decivolts {
  if windows.size < 5 { return strength }
  middle = at.clamp(2, windows.size - 3)
  (before, after) = (windows[middle - 1], windows[middle + 1])
  if (before - after).abs() > most_ripple { strength } else { min(strength, (before + after) / 2) }
}

// A break of a few milliseconds can weaken a cycle and miss the middle of every quarter. Then the
// cycle's strength stands for its quarters, as a dip that's never under 23 V.
fn with_weak_cycles(quarters: [Quarter], cycles: [Cycle]) -> List<Quarter> {
  require quarters.size >= cycles.size * quarters_per_cycle
  claim result.size == quarters.size
  claim keeps_low_cycles(result, cycles)
  claim keeps_level_cycles(result, cycles)

  lowered = List.filled_by(quarters.size, at => Quarter {
    ..quarters[at],
    l1: capped(quarters, cycles, at, :l1),
    l2: capped(quarters, cycles, at, :l2),
    l3: capped(quarters, cycles, at, :l3),
  })

  prove every at, cycle in cycles {
    every wire: Wire {
      lowered[at * 4].on(wire) <= max(cycle.on(wire).strength, 230)
        or is_as_weak_near(quarters, at, wire, cycle.on(wire).strength)
    }
  }

  lowered
}

fn capped(quarters: [Quarter], cycles: [Cycle], at: Size, wire: Wire) -> Decivolts {
  require at < quarters.size
  claim result <= quarters[at].on(wire)
  claim if cycles.get(at / 4) is some(cycle) {
    result <= max(cycle.on(wire).strength, 230)
      or is_as_weak_near(quarters, at / 4, wire, cycle.on(wire).strength)
  }

  claim is_under_level(result, cycles, at / 4, wire)

  own = under_level(quarters[at].on(wire), cycles, at / quarters_per_cycle, wire)
  cycle = cycles.get(at / quarters_per_cycle) else return own
  ceiling = max(cycle.on(wire).strength, dead_below)
  first = at / quarters_per_cycle * quarters_per_cycle
  nearby = quarters[max(first - 1, 0)..min(first + quarters_per_cycle + 1, quarters.size)]
  if nearby.any(quarter => quarter.on(wire) <= ceiling) { own } else { min(own, ceiling) }
}

// A lopsided wave's halves may differ by far more than ripple. While the cycles hold level, a
// quarter that's stronger than they are is only the larger half, and not the end of a dip.
fn under_level(strength: Decivolts, cycles: [Cycle], cycle: Size, wire: Wire) -> Decivolts {
  claim result <= strength and is_under_level(result, cycles, cycle, wire)

  var least = strength
  for first in max(cycle - 2, 0)..min(cycle + 1, cycles.size - 2) {
    a = cycles[first].on(wire).strength
    b = cycles[first + 1].on(wire).strength
    c = cycles[first + 2].on(wire).strength
    level = max(a, max(b, c))
    if level - min(a, min(b, c)) <= most_ripple { least = min(least, max(level, dead_below)) }
  }

  least
}
