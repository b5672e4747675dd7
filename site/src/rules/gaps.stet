// Tells a short gap, which is one of under a cycle, from a longer one. No power supply refills in a
// moment, and a spike or a bouncing contact is no supply. So a short gap doesn't end an item's dip
// or the switch's break, and it isn't a return.
import ./capture { Capture }
import ./supply { Quarter, Wire, cycle_ms, quarter_ms, quarters_per_cycle }

// The most quarters that a short gap can fill.
pub const longest_short_gap = quarters_per_cycle

// A steady wave is within 20 V of the opposite of what it was half a cycle before.
const most_mismatch = 200.0

// No equipment needs more than 90% of nominal, whatever the site calls low.
const fussiest_limit = 2070

// Whether the gap from the quarter at `from`, up to the one at `to`, is under a cycle.
pub fn is_short_gap(quarters: [Quarter], from: Size, to: Size) -> Bool {
  require from <= to <= quarters.size

  size = to - from
  size < longest_short_gap or size == longest_short_gap and quarters[from].begins_short_gap
}

// A gap can fill four quarters and be well short of a cycle, so the waves are asked which do. This
// changes no strength.
pub fn with_short_gaps(capture: Capture, quarters: [Quarter]) -> List<Quarter> {
  claim result.size == quarters.size
  claim every at, quarter in result {
    every wire: Wire { quarter.on(wire) == quarters[at].on(wire) }
  }

  List.filled_by(quarters.size, at => Quarter {
    ..quarters[at],
    begins_short_gap: 0 < at < quarters.size - longest_short_gap
      and quarters[at - 1].weakest() < fussiest_limit
      and quarters[at + longest_short_gap].weakest() < fussiest_limit
      and not has_whole_wave(capture, F64(at * quarter_ms)),
  })
}

// Whether a wave whose second half mirrors its first begins within half a quarter of `from_ms`.
fn has_whole_wave(capture: Capture, from_ms: F64) -> Bool {
  (half_ms, slack_ms) = (F64(cycle_ms) / 2.0, F64(quarter_ms) / 2.0)
  first = capture.position_at(from_ms - slack_ms).to_int_clamped(0, capture.size())
  end = capture.position_at(from_ms + slack_ms + half_ms).to_int_clamped(first, capture.size())
  needed = capture.position_at(half_ms).round().to_int_clamped()
  var mirrored = 0
  for sample in first..end {
    later_ms = capture.ms_at(sample) + half_ms
    is_mirrored = Wire.all.all(
      wire => (F64(capture.samples(wire)[sample]) + capture.decivolts_at(wire, later_ms)).abs()
        <= most_mismatch
    )

    mirrored = if is_mirrored { mirrored + 1 } else { 0 }
    if mirrored == needed { return true }
  }

  false
}
