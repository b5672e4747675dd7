// Sums up one wire's frequency over the cycles between the cursors.
import ./runs { CycleSpan }
import ./supply { Cycle, Wire, cycle_ms }

pub data Range { lowest: Int, highest: Int }

pub data Survey {
  frequency: Range?,
  timed_count: Size,  // How many of the cycles have a frequency.
}

// Of `count` cycles, those that are mostly between two times, or else the one that's halfway.
pub fn cycles_between(from_ms: Size, to_ms: Size, count: Size) -> CycleSpan {
  require from_ms <= to_ms and count > 0
  claim result.from < result.to <= count

  from = min((from_ms + cycle_ms / 2) / cycle_ms, count)
  to = min((to_ms + cycle_ms / 2) / cycle_ms, count)
  if from < to { return CycleSpan { from, to } }
  middle = min((from_ms + to_ms) / 2 / cycle_ms, count - 1)
  CycleSpan { from: middle, to: middle + 1 }
}

pub fn survey(cycles: [Cycle], wire: Wire) -> Survey {
  // Each end of a quoted range was measured in a cycle that was strong enough.
  claim if result.frequency is some(range) {
    is_measured(cycles, wire, range.lowest) and is_measured(cycles, wire, range.highest)
  }

  frequencies = cycles.filter_map(cycle => cycle.on(wire).frequency)
  Survey { frequency: range_of(frequencies), timed_count: frequencies.size }
}

spec fn is_measured(cycles: [Cycle], wire: Wire, frequency: Int) -> Bool {
  any cycle in cycles {
    cycle.on(wire).strength >= 460 and cycle.on(wire).frequency == frequency
  }
}

pub fn range_of(values: [Int]) -> Range? {
  Range { lowest: try values.min(), highest: try values.max() }
}
