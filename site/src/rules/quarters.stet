// Says what the wires and the signals did in every 5 ms of a capture. strengths.stet has the steps
// by which a wire's strength is found.
import ./capture { Capture }
import ./gaps { with_short_gaps }
import ./strengths { is_under_level, strengths_of, wires_in_a_break }
import ./supply { Cycle, Pace, Quarter, Wire, quarter_ms, quarters_per_cycle }

// The quarters run on past the last whole cycle, since a break may be there.
pub fn quarters_of(capture: Capture, cycles: [Cycle]) -> List<Quarter> {
  claim cycles.size * 4 <= result.size < cycles.size * 4 + 4
  claim keeps_low_cycles(result, cycles)
  claim keeps_level_cycles(result, cycles)

  in_cycles = cycles.size * quarters_per_cycle
  count = (capture.ms() / F64(quarter_ms)).to_int_clamped(in_cycles, in_cycles + 3)
  middles = List.filled_by(count, i => capture.position_at((F64(i) + 0.5) * F64(quarter_ms)))
  samples = middles.map(middle => middle.to_int_clamped(0, capture.size() - 1))
  breaks = samples.map(sample => wires_in_a_break(capture, sample))
  l1 = strengths_of(capture, :l1, middles, breaks, cycles)
  l2 = strengths_of(capture, :l2, middles, breaks, cycles)
  l3 = strengths_of(capture, :l3, middles, breaks, cycles)
  quarters = List.filled_by(count, i => Quarter {
    l1: l1[i],
    l2: l2[i],
    l3: l3[i],
    pace: Pace(cycles.get(i / quarters_per_cycle)?.frequency()),
    is_start_on: capture.start.is_on_or_pulsed(samples.get(i - 1) else -1, samples[i]),
    is_on_generator: capture.switch.is_on(samples[i]),
  })

  with_short_gaps(capture, quarters)
}

// Each wire has a quarter that's as weak as its cycle, or 23 V, in that cycle or right beside it.
// So by any limits, a cycle that's low has a low quarter there.
pub spec fn keeps_low_cycles(quarters: [Quarter], cycles: [Cycle]) -> Bool {
  every at, cycle in cycles {
    every wire: Wire { is_as_weak_near(quarters, at, wire, cycle.on(wire).strength) }
  }
}

spec fn is_as_weak_near(quarters: [Quarter], cycle: Int, wire: Wire, strength: Int) -> Bool {
  any at in max(cycle * 4 - 1, 0)..min(cycle * 4 + 5, quarters.size) {
    quarters[at].on(wire) <= max(strength, 230)
  }
}

// Where three cycles in a row are within 10 V of each other, each of their quarters is at most the
// strongest of them, or 23 V. So a dip that the strength line shows isn't cut in pieces.
pub spec fn keeps_level_cycles(quarters: [Quarter], cycles: [Cycle]) -> Bool {
  every at in 0..cycles.size * 4 {
    every wire: Wire { is_under_level(quarters[at].on(wire), cycles, at / 4, wire) }
  }
}
