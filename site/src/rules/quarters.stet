// Follows each wire's strength through every 5 ms of a capture, keeping its sudden changes sharp.
import ./capture { Capture }
import ./meter { least_swing, rms }
import ./supply {
  Cycle, Decivolts, Quarter, Wire, cycle_ms, fastest_steady, quarter_ms, quarters_per_cycle,
  slowest_steady,
}

// The quarters run on past the last whole cycle, since a break may be there.
pub fn quarters_of(capture: Capture, cycles: [Cycle]) -> List<Quarter> {
  count = (capture.ms() / F64(quarter_ms) + 0.04).floor().to_int_clamped(0, capture.size())
  middles = List.filled_by(count, i => capture.position_at((F64(i) + 0.5) * F64(quarter_ms)))
  half_waves = half_waves_of(cycles, count, capture.rate)
  wires = Wire.all.map(wire => strengths_of(capture, cycles, wire, middles, half_waves))
  List.filled_by(count, i => Quarter {
    l1: wires[0][i],
    l2: wires[1][i],
    l3: wires[2][i],
    is_frequency_steady: cycles.get(i / quarters_per_cycle)?.frequency() is some(frequency)
      and slowest_steady <= frequency <= fastest_steady,
    is_start_on: capture.start.is_on(middles[i].to_int_clamped()),
    is_on_generator: capture.switch.is_on(middles[i].to_int_clamped()),
  })
}

// How many samples there are to half a wave in each quarter, by the nearest cycle that was timed.
fn half_waves_of(cycles: [Cycle], count: Size, rate: F64) -> List<F64> {
  var timed = List<(Int, Int)>()
  for at, cycle in cycles {
    if cycle.frequency() is some(frequency) { timed.push((at, frequency)) }
  }

  List.filled_by(count, i => {
    cycle = i / quarters_per_cycle
    next = timed.partition_point(((at, _)) => at < cycle)
    around = timed[max(next - 1, 0)..min(next + 1, timed.size)]
    frequency = around.min_by(((at, _)) => (at - cycle).abs())?.1 else 5000
    rate * 100.0 / F64(frequency) / 2.0
  })
}

fn strengths_of(
  capture: Capture,
  cycles: [Cycle],
  wire: Wire,
  middles: [F64],
  half_waves: [F64],
) -> List<Decivolts> {
  samples = capture.samples(wire)

  // Half a wave is the shortest window whose RMS doesn't depend on where in the wave it begins. So
  // at the capture's ends it's moved inward, and not cut short.
  windows = List.filled_by(middles.size, i => {
    reach = half_waves[i] / 2.0
    rms(samples, max(min(middles[i], F64(samples.size) - reach), reach), half_waves[i])
  })

  half_cycle = capture.position_at(F64(cycle_ms) / 2.0).to_int_clamped(1, 1_000_000)
  sharp: List<Decivolts> = List.filled_by(middles.size, i => {
    if is_in_break(samples, middles[i].to_int_clamped(0, samples.size - 1), half_cycle) {
      0
    } else {
      sharpened(windows, i)
    }
  })

  List.filled_by(sharp.size, i => match cycles.get(i / quarters_per_cycle) {
    some(cycle) => limited(sharp, i, cycle.on(wire).strength)
    none => sharp[i]
  })
}

// Whether the sample is one of `least` in a row that stay near zero, as no live wave's do for half
// a cycle. This finds a break that's too short to fill any of the windows.
fn is_in_break(samples: [i16], at: Size, least: Size) -> Bool {
  var from = at, to = at
  while to - from < least and to < samples.size and Int(samples[to]).abs() <= least_swing {
    to += 1
  }

  if to == at { return false }
  while to - from < least and from > 0 and Int(samples[from - 1]).abs() <= least_swing { from -= 1 }

  to - from == least
}

// Near a sudden change, a quarter's own window takes in some of the other side. The window before
// it ends at its middle, and the one after begins there, so one of those is clear of the change.
// That's the one that agrees with a neighbor, while the other is partway up a slope.
fn sharpened(windows: [Decivolts], at: Size) -> Decivolts {
  if at < 2 or at + 2 >= windows.size { return windows[at] }
  (before, own, after) = (windows[at - 1], windows[at], windows[at + 1])
  slope_before = min((before - own).abs(), (before - windows[at - 2]).abs())
  slope_after = min((after - own).abs(), (after - windows[at + 2]).abs())
  if slope_before * 3 < slope_after {
    before
  } else if slope_after * 3 < slope_before {
    after
  } else {
    own
  }
}

// A quarter is only put above its cycle's RMS where a step accounts for that, to a weaker quarter
// in or beside the cycle. Otherwise a ripple of a few percent could be taken for the end of a dip,
// and a break that fell between two quarters' middles would be missed.
fn limited(sharp: [Decivolts], at: Size, cycle_rms: Decivolts) -> Decivolts {
  first = at - at % quarters_per_cycle
  nearby = sharp[max(first - 1, 0)..min(first + quarters_per_cycle + 1, sharp.size)]
  has_step = nearby.any(other => other <= cycle_rms and other * 20 < sharp[at] * 19)
  if has_step { sharp[at] } else { min(sharp[at], cycle_rms) }
}
