// Follows one wire's strength from its samples to each quarter of a cycle, keeping its sudden
// changes sharp. There are four steps, and each may overrule those before it:
//
// 1. `half_waves` takes the RMS of the half wave round each quarter's middle, less any steady lean.
// 2. Where the wave isn't steady, `sharpened` takes the reading from one side of a sudden change,
//    and then `without_brief_lean` may lower it.
// 3. In a break, which `wires_in_a_break` finds, it's 0 V, whatever the RMS was.
// 4. `under_ceilings` lowers what's stronger than its whole cycles allow, but never to under 23 V.
//
// A wave *leans* if every other half of it is stronger, as with a recorder's offset, a second
// harmonic or a transformer's inrush. Step 1 takes out a small lean that lasts, and step 2 one
// that's too brief to be sure of. A large lean is real, so its weaker halves count, and step 4 only
// keeps its stronger ones from ending a dip.
import ./capture { Capture }
import ./meter { Squares, Wave, usual_length, waves_in }
import ./supply { Cycle, Decivolts, Wire, dead_below, quarter_ms, quarters_per_cycle }

// For each quarter, `middles` has its position among the samples, and `breaks` its broken wires.
pub fn strengths_of(
  capture: Capture,
  wire: Wire,
  middles: [F64],
  breaks: [List<Wire>],
  cycles: [Cycle],
) -> List<Decivolts> {
  require middles.size == breaks.size and middles.size >= cycles.size * quarters_per_cycle
  claim result.size == middles.size
  claim keeps_to_cycles(result, cycles, wire)

  halves = half_waves(capture, wire, middles)
  windows = halves.map(half => half.strength)
  sharp = List.filled_by(middles.size, at => if halves[at].is_steady {
    windows[at]
  } else {
    without_brief_lean(sharpened(windows, at), windows, at)
  })

  broken: List<Decivolts> =
    List.filled_by(middles.size, at => if breaks[at].has(wire) { 0 } else { sharp[at] })
  under_ceilings(broken, cycles, wire)
}

// Step 1.

// Under 20 V, some waves make no crossing, so two may pass for one. A window that followed them
// would spread a spike over a whole cycle.
const faintest_wave = 200

// A lean is steady if this many pairs of neighboring halves agree on it, to within 1.5 V.
const agreeing_pairs = 4
const most_spread = 15

// An offset of 6 V keeps the halves 11 V apart. At over 15 V, it's the supply itself that leans.
const most_steady_lean = 150

data HalfWave { strength: Decivolts, is_steady: Bool }

fn half_waves(capture: Capture, wire: Wire, middles: [F64]) -> List<HalfWave> {
  samples = capture.samples(wire)
  squares = Squares(samples)
  waves = waves_in(samples, capture.rate)
    .filter(wave => squares.rms((wave.from + wave.to) / 2.0, wave.to - wave.from) >= faintest_wave)
  lengths =
    List.filled_by(waves.size, i => usual_length(waves[max(i - 2, 0)..min(i + 3, waves.size)]))

  // Half a wave is the shortest window whose RMS doesn't depend on where in the wave it begins. So
  // at the capture's ends it's moved inward, and not cut short.
  middles.map(middle => {
    reach =
      nearest(waves, middle).map(i => lengths[i] / 4.0) else capture.position_at(F64(quarter_ms))
    half_wave(squares, max(min(middle, squares.end() - reach), reach), 2.0 * reach)
  })
}

fn nearest(waves: [Wave], position: F64) -> Size? {
  next = waves.partition_point(wave => wave.to <= position)
  first = max(next - 1, 0)
  first + try waves[first..min(next + 1, waves.size)].find_min_by(
    wave => (wave.from + wave.to - 2.0 * position).abs()
  )
}

fn half_wave(squares: Squares, middle: F64, length: F64) -> HalfWave {
  // The halves on each side that could agree with this one, as far as the capture has them.
  before = (middle / length - 0.5).to_int_clamped(0, agreeing_pairs)
  after = ((squares.end() - middle) / length - 0.5).to_int_clamped(0, agreeing_pairs)
  row = List.filled_by(
    before + 1 + after,
    i => squares.rms(middle + F64(i - before) * length, length),
  )

  match steady_lean(row, before) {
    some(lean) => HalfWave { strength: row[before] - lean / 2, is_steady: true }
    none => HalfWave { strength: row[before], is_steady: false }
  }
}

// In a row of half waves, how much stronger the one at `own` is than its neighbors, if enough of
// the row agrees. A dip's edge or a short break doesn't repeat like that, so it stays as sharp as
// it was.
fn steady_lean(row: [Decivolts], own: Size) -> Int? {
  for first in 0..row.size - agreeing_pairs {
    var least = Int.max_value(), most = Int.min_value()
    for at in first..first + agreeing_pairs {
      fall = row[at] - row[at + 1]
      pairs_lean = if (at - own) % 2 == 0 { fall } else { -fall }
      (least, most) = (min(least, pairs_lean), max(most, pairs_lean))
    }

    // Of the leans between those, it's the one that changes the reading least.
    lean = 0.clamp(least, most)
    if most - least <= most_spread and lean.abs() <= most_steady_lean { return lean }
  }

  none
}

// Step 2.

// A side is clear of a change if the other's slope is over this many times its own.
const steeper_by = 3

// Two half waves that are within 10 V of each other may differ only by a lean.
const most_brief_lean = 100

// Near a sudden change, a quarter's own window takes in some of the other side. The window before
// it ends at its middle, and the one after begins there, so one of those is clear of the change.
// That's the one that agrees with a neighbor, while the other is partway up a slope.
fn sharpened(windows: [Decivolts], at: Size) -> Decivolts {
  if at < 2 or at + 2 >= windows.size { return windows[at] }
  before = side(windows[at], windows[at - 1], windows[at - 2])
  after = side(windows[at], windows[at + 1], windows[at + 2])
  if before.slope * steeper_by < after.slope { return before.strength }
  if after.slope * steeper_by < before.slope { after.strength } else { windows[at] }
}

data Side { slope: Int, strength: Decivolts }

fn side(own: Decivolts, next: Decivolts, beyond: Decivolts) -> Side {
  (inner, outer) = ((next - own).abs(), (next - beyond).abs())
  Side { slope: min(inner, outer), strength: if inner <= outer { min(own, next) } else { next } }
}

// A dip may be too short for its lean to be steady, and its stronger halves mustn't end it. So
// where the two halves of a wave are nearly equal, a quarter is no stronger than their mean.
fn without_brief_lean(strength: Decivolts, windows: [Decivolts], at: Size) -> Decivolts {
  if windows.size < 5 { return strength }
  middle = at.clamp(2, windows.size - 3)
  (before, after) = (windows[middle - 1], windows[middle + 1])
  if (before - after).abs() > most_brief_lean { return strength }
  min(strength, (before + after) / 2)
}

// Step 3.

// Shares of half a cycle for which a wire is flat.
const flat_in_a_break = 0.5
const nearly_a_break = 0.35
const flat_beyond_doubt = 0.7

// A wire is in a break if it's flat for most of the half cycle round the sample. That finds one
// that's too short for an RMS. If a wire falls just short, more is asked of the others, so that
// wires which were cut together don't fall on different sides of the line.
pub fn wires_in_a_break(capture: Capture, sample: Size) -> List<Wire> {
  shares = Wire.all.map(wire => flat_share(capture, wire, sample))
  is_in_doubt = shares.any(share => nearly_a_break < share <= flat_in_a_break)
  enough = if is_in_doubt { flat_beyond_doubt } else { flat_in_a_break }
  Wire.all.filter(wire => shares[Int(wire)] > enough)
}

fn flat_share(capture: Capture, wire: Wire, sample: Size) -> F64 {
  reach = capture.position_at(F64(quarter_ms)).to_int_clamped(0, capture.size())
  around = capture.samples(wire)[max(sample - reach, 0)..min(sample + reach + 1, capture.size())]
  F64(around.count(is_flat)) / F64(around.size)
}

// Within 10 V of zero, where even a wave of 23 V only spends a fifth of its time.
fn is_flat(sample: i16) -> Bool { -100 <= sample <= 100 }

// Step 4.

// Three cycles in a row are level if they're within 10 V of each other.
const level_within = 100

const no_ceiling = Int.max_value()

// A cycle may put two ceilings on its quarters, and the lower one counts.
fn under_ceilings(strengths: [Decivolts], cycles: [Cycle], wire: Wire) -> List<Decivolts> {
  require strengths.size >= cycles.size * quarters_per_cycle
  claim result.size == strengths.size
  claim keeps_to_cycles(result, cycles, wire)
  claim every at, strength in strengths { min(strength, 230) <= result[at] <= strength }

  ceilings = List.filled_by(
    cycles.size,
    cycle => min(level_ceiling(cycles, cycle, wire), weak_ceiling(strengths, cycles, cycle, wire)),
  )

  lowered: List<Decivolts> = List.filled_by(
    strengths.size,
    at => min(strengths[at], ceilings.get(at / quarters_per_cycle) else no_ceiling),
  )

  // If a cycle has no weak quarter near it already, its first one now is.
  prove every at, cycle in cycles {
    lowered[at * 4] <= max(cycle.on(wire).strength, 230)
      or weak_ceiling(strengths, cycles, at, wire) == no_ceiling
  }

  lowered
}

// While the cycles hold level, a quarter that's stronger than they are is only the stronger half of
// a wave that leans, and not the end of a dip.
fn level_ceiling(cycles: [Cycle], cycle: Size, wire: Wire) -> Int {
  claim result >= 230 and is_under_level(result, cycles, cycle, wire)

  var ceiling = no_ceiling
  for first in max(cycle - 2, 0)..min(cycle + 1, cycles.size - 2) {
    early = cycles[first].on(wire).strength
    middle = cycles[first + 1].on(wire).strength
    late = cycles[first + 2].on(wire).strength
    (weakest, strongest) = (min(early, min(middle, late)), max(early, max(middle, late)))
    if strongest - weakest <= level_within { ceiling = min(ceiling, max(strongest, dead_below)) }
  }

  ceiling
}

// A break of a few milliseconds can weaken a cycle and miss the middle of every quarter. If no
// quarter in the cycle or right beside it is as weak, the cycle's strength stands for its quarters.
fn weak_ceiling(strengths: [Decivolts], cycles: [Cycle], cycle: Size, wire: Wire) -> Int {
  require cycle < cycles.size and strengths.size >= cycles.size * quarters_per_cycle

  ceiling = max(cycles[cycle].on(wire).strength, dead_below)
  first = cycle * quarters_per_cycle
  nearby = strengths[max(first - 1, 0)..min(first + quarters_per_cycle + 1, strengths.size)]
  if nearby.any(strength => strength <= ceiling) { no_ceiling } else { ceiling }
}

// One wire's part of what `quarters_of` claims.
spec fn keeps_to_cycles(strengths: [Decivolts], cycles: [Cycle], wire: Wire) -> Bool {
  (every at in 0..cycles.size * 4 { is_under_level(strengths[at], cycles, at / 4, wire) })
    and every at, cycle in cycles {
      any near in max(at * 4 - 1, 0)..min(at * 4 + 5, strengths.size) {
        strengths[near] <= max(cycle.on(wire).strength, 230)
      }
    }
}

pub spec fn is_under_level(strength: Int, cycles: [Cycle], cycle: Int, wire: Wire) -> Bool {
  every first in max(cycle - 2, 0)..min(cycle + 1, cycles.size - 2) {
    a = cycles[first].on(wire).strength
    b = cycles[first + 1].on(wire).strength
    c = cycles[first + 2].on(wire).strength
    if (a - b).abs() <= 100 and (b - c).abs() <= 100 and (a - c).abs() <= 100 {
      strength <= 230 or strength <= a or strength <= b or strength <= c
    }
  }
}
