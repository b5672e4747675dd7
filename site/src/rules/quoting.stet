// Decides which of the timed frequencies may be quoted. A break of half a cycle leaves the cycle's
// RMS far above 46 V, so this goes by the quarters.
import ./runs { CycleSpan }
import ./supply { Cycle, Quarter, Reading, Wire, quarters_per_cycle, too_weak_below }

// Whether no cycle has a frequency on a wire that's under 46 V in it, or in a cycle beside it.
pub spec fn quotes_nothing_weak(cycles: [Cycle], quarters: [Quarter]) -> Bool {
  every at, cycle in cycles {
    every wire: Wire {
      cycle.on(wire).frequency is none or is_strong_round(quarters, at, wire)
    }
  }
}

pub spec fn is_strong_round(quarters: [Quarter], cycle: Int, wire: Wire) -> Bool {
  every at, quarter in quarters {
    if cycle * 4 - 4 <= at < cycle * 4 + 8 { quarter.on(wire) >= 460 }
  }
}

pub fn quotable(timed: [Cycle], quarters: [Quarter]) -> List<Cycle> {
  claim result.size == timed.size
  claim quotes_nothing_weak(result, quarters)

  // Nothing else is changed or held back.
  claim every at, cycle in result {
    every wire: Wire {
      cycle.on(wire).strength == timed[at].on(wire).strength
        and if is_strong_round(quarters, at, wire) { cycle.on(wire) == timed[at].on(wire) }
    }
  }

  List.filled_by(timed.size, at => {
    cycle = CycleSpan { from: at, to: at + 1 }
    Cycle {
      l1: quoted(timed[at].l1, is_weak_near(quarters, cycle, :l1)),
      l2: quoted(timed[at].l2, is_weak_near(quarters, cycle, :l2)),
      l3: quoted(timed[at].l3, is_weak_near(quarters, cycle, :l3)),
    }
  })
}

fn quoted(reading: Reading, is_weak: Bool) -> Reading {
  if is_weak { Reading(reading.strength, none) } else { reading }
}

// Whether the wire is too weak in these cycles, or in the one on each side. A cycle is timed by the
// wave round its middle, which reaches into its neighbors, and a break there bends the figure.
pub fn is_weak_near(quarters: [Quarter], cycles: CycleSpan, wire: Wire) -> Bool {
  claim every at in cycles.from..cycles.to { result or is_strong_round(quarters, at, wire) }

  from = ((cycles.from - 1) * quarters_per_cycle).clamp(0, quarters.size)
  to = min((cycles.to + 1) * quarters_per_cycle, quarters.size)
  quarters[from..to].any(quarter => quarter.on(wire) < too_weak_below)
}
