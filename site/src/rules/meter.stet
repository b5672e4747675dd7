// Measures each wire's strength and frequency, once for every 20 ms of a capture.
import ./capture { Capture }
import ./supply {
  Centihertz, Cycle, Decivolts, Reading, Wire, cycle_ms, dead_below, too_weak_below,
}

// A wave has to swing this far to each side of zero to count, so that noise makes no crossings.
const least_swing = 200

// One wave, between two positions among the samples.
pub data Wave { from: F64, to: F64, frequency: Centihertz }

pub fn measure(capture: Capture) -> List<Cycle> {
  (l1, l2, l3) = (readings(capture, :l1), readings(capture, :l2), readings(capture, :l3))
  List.filled_by(capture.cycle_count(), i => Cycle { l1: l1[i], l2: l2[i], l3: l3[i] })
}

fn samples_per_cycle(capture: Capture) -> F64 { capture.position_at(F64(cycle_ms)) }

fn readings(capture: Capture, wire: Wire) -> List<Reading> {
  samples = capture.samples(wire)
  step = samples_per_cycle(capture)
  squares = Squares(samples)
  crossings = rising_crossings(samples)
  middles = List.filled_by(capture.cycle_count(), i => (F64(i) + 0.5) * step)
  waves = middles.map(middle => wave_around(crossings, middle, capture.rate))
  rough = middles.map(middle => squares.rms(middle, step))

  // A laboring generator's waves last more than 20 ms, and a window that cut one short would make
  // its strength ripple. So wherever there's a wave to follow, the window is as long as that.
  strengths = List.filled_by(middles.size, i => match waves[i] {
    some(wave) if stays_above(dead_below, wave, rough, step) => squares.rms(
      middles[i],
      usual_length(waves[max(i - 2, 0)..min(i + 3, waves.size)].filter_map(it => it)),
    )
    else => rough[i]
  })

  List.filled_by(middles.size, i => match waves[i] {
    some(wave) if stays_above(too_weak_below, wave, strengths, step) =>
      Reading(strengths[i], wave.frequency)
    else => Reading(strengths[i], none)
  })
}

// All the waves that can be timed, in order, including those too weak for a frequency to be quoted.
pub fn waves_in(samples: [i16], rate: F64) -> List<Wave> {
  crossings = rising_crossings(samples)
  crossings.filter_map(crossing => wave_around(crossings, crossing, rate))
}

// A dip's edge can move a crossing, the more so with an offset. So a window takes its length from
// the median of a few waves in a row.
pub fn usual_length(waves: [Wave]) -> F64 {
  waves.map(wave => wave.to - wave.from).sorted()[waves.size / 2]
}

// Where each wave rises through zero.
fn rising_crossings(samples: [i16]) -> List<F64> {
  var crossings = List<F64>()
  var has_been_below = false
  var latest = 0.0
  for i in 1..samples.size {
    (before, now) = (samples[i - 1], samples[i])
    if before < -least_swing { has_been_below = true }
    if before < 0 <= now { latest = F64(i) - F64(now) / (F64(now) - F64(before)) }
    if has_been_below and now > least_swing {
      crossings.push(latest)
      has_been_below = false
    }
  }

  crossings
}

fn wave_around(crossings: [F64], position: F64, rate: F64) -> Wave? {
  next = crossings.partition_point(crossing => crossing <= position)
  if next == 0 { return none }
  (from, to) = (crossings[next - 1], try crossings.get(next))
  if not is_regular(crossings, next - 1) { return none }
  frequency = try Centihertz.of((100.0 * rate / (to - from)).round().to_int_clamped())
  Wave { from, to, frequency }
}

// A change of source makes the phase jump, which leaves a wave or two of any length. So a wave is
// only believed if it's one of three in a row whose lengths are within 4%.
fn is_regular(crossings: [F64], wave: Size) -> Bool {
  for first in max(wave - 2, 0)..min(wave + 1, crossings.size - 3) {
    [a, b, c] = [0, 1, 2].map(i => crossings[first + i + 1] - crossings[first + i]) else continue
    if max(a, max(b, c)) <= 1.04 * min(a, min(b, c)) { return true }
  }

  false
}

// The cycle on each side has to be strong too, since a supply that's switched on or off partway
// through a wave makes a crossing that has nothing to do with its frequency.
fn stays_above(least: Int, wave: Wave, strengths: [Decivolts], step: F64) -> Bool {
  first = (wave.from / step - 1.0).floor().to_int_clamped(0, strengths.size)
  end = (wave.to / step + 1.0).ceil().to_int_clamped(first, strengths.size)
  strengths[first..end].all(strength => strength >= least)
}

// The sum of a wire's squared samples up to each one, which gives any window's RMS at once.
pub type Squares { sums: List<F64> }

pub fn Squares.new(samples: [i16]) -> Squares {
  var sums = List.filled(samples.size + 1, 0.0)
  for i, sample in samples { sums[i + 1] = sums[i] + F64(sample) * F64(sample) }

  Squares { sums }
}

pub fn Squares.end(self) -> F64 { F64(@sums.size - 1) }

pub fn Squares.rms(self, middle: F64, length: F64) -> Decivolts {
  (from, to) = (max(middle - length / 2.0, 0.0), min(middle + length / 2.0, @end()))
  ((@up_to(to) - @up_to(from)) / (to - from)).sqrt().round().to_int_clamped(0, 40_000)
}

// A sample that's only partly before the position counts in part.
fn Squares.up_to(self, position: F64) -> F64 {
  whole = position.to_int_clamped(0, @sums.size - 2)
  @sums[whole] + (position - F64(whole)) * (@sums[whole + 1] - @sums[whole])
}
