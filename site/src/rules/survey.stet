// Sums up one wire over the cycles between the cursors.
import ./supply { Cycle, Wire }

pub data Range { lowest: Int, highest: Int }

pub data Survey {
  strength: Range,
  frequency: Range?,
  timed_count: Size,  // How many of the cycles have a frequency.
}

pub fn survey(cycles: [Cycle], wire: Wire) -> Survey {
  require cycles.size > 0
  claim every cycle in cycles {
    result.strength.lowest <= cycle.on(wire).strength <= result.strength.highest
  }

  // Each end of a quoted range was measured in a cycle that was strong enough.
  claim if result.frequency is some(range) {
    is_measured(cycles, wire, range.lowest) and is_measured(cycles, wire, range.highest)
  }

  frequencies = cycles.filter_map(cycle => cycle.on(wire).frequency)
  Survey {
    strength: range_of(cycles.map(cycle => cycle.on(wire).strength)) else panic("there's a cycle"),
    frequency: range_of(frequencies),
    timed_count: frequencies.size,
  }
}

spec fn is_measured(cycles: [Cycle], wire: Wire, frequency: Int) -> Bool {
  any cycle in cycles {
    cycle.on(wire).strength >= 460 and cycle.on(wire).frequency == frequency
  }
}

fn range_of(values: [Int]) -> Range? {
  Range { lowest: try values.min(), highest: try values.max() }
}
