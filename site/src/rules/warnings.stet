// Finds swells and wrong frequencies. Either can ruin equipment, but no stage fits them, so they
// aren't events.
import ./events { Event }
import ./limits { Limits }
import ./runs { lasts }
import ./supply { Cycle, Wire, cycle_ms, nominal_centihertz, quarters_per_cycle }

const fewest_cycles = 3

pub type Trouble = overvoltage(Wire) | frequency

// It sums up all the stretches of one trouble. `worst` is in decivolts, or else in centihertz.
pub data Warning { trouble: Trouble, worst: Int, from_ms: Int, ms: Int }

pub fn find_warnings(cycles: [Cycle], events: [Event], limits: Limits) -> List<Warning> {
  claim every trouble: Trouble {
    (any warning in result { warning.trouble == trouble })
      == any at in 0..cycles.size { is_in_a_stretch(trouble, cycles, events, at, limits) }
  }

  claim every warning in result { sums_up(warning, cycles, events, cycles.size, limits) }
  claim every i, warning in result {
    every earlier in 0..i { result[earlier].trouble != warning.trouble }
  }

  troubles = [Trouble.overvoltage(:l1), :overvoltage(:l2), :overvoltage(:l3), :frequency]
  troubles.filter_map(trouble => warning_of(trouble, cycles, events, limits))
}

fn warning_of(trouble: Trouble, cycles: [Cycle], events: [Event], limits: Limits) -> Warning? {
  claim (result is none)
    == every at in 0..cycles.size { not is_in_a_stretch(trouble, cycles, events, at, limits) }
  claim if result is some(warning) {
    warning.trouble == trouble and sums_up(warning, cycles, events, cycles.size, limits)
  }

  figures = List.filled_by(cycles.size, at => bad_figure(trouble, cycles, events, at, limits))
  are_bad = figures.map(figure => figure is not none)
  var found: Warning? = none
  for at, figure in figures {
    invariant match found {
      some(warning) => warning.trouble == trouble and sums_up(warning, cycles, events, at, limits)
      none => count_in_stretches(trouble, cycles, events, at, limits) == 0
        and every earlier in 0..at {
          not is_in_a_stretch(trouble, cycles, events, earlier, limits)
        }
    }

    prove is_in_a_stretch(trouble, cycles, events, at, limits)
      == (figure is not none and lasts(are_bad, at, fewest_cycles))

    worst = figure else continue
    if not lasts(are_bad, at, fewest_cycles) { continue }
    var warning = found else Warning { trouble, worst, from_ms: at * cycle_ms, ms: 0 }
    if badness(trouble, worst) > badness(trouble, warning.worst) { warning.worst = worst }
    warning.ms += cycle_ms
    found = warning
  }

  found
}

// The cycle's worst figure, if the cycle has this trouble.
fn bad_figure(
  trouble: Trouble,
  cycles: [Cycle],
  events: [Event],
  at: Size,
  limits: Limits,
) -> Int? {
  require at < cycles.size
  claim (result is not none) == has_trouble(trouble, cycles, events, at, limits)
  claim if result is some(figure) {
    is_read_in(cycles[at], trouble, figure, limits)
      and is_no_worse(cycles[at], trouble, figure, limits)
  }

  match trouble {
    :overvoltage(wire) => {
      strength = cycles[at].on(wire).strength
      if strength > limits.high_above() { strength } else { none }
    }
    :frequency => {
      quoted = Wire.all.filter_map(wire => cycles[at].on(wire).frequency)
      wrong = quoted.filter(frequency => not limits.is_steady_at(frequency))
      furthest = try wrong.max_by(frequency => badness(trouble, frequency))
      (from, to) = (at * quarters_per_cycle, (at + 1) * quarters_per_cycle)
      if events.any(it => it.span.from < to and from < it.span.to) { none } else { furthest }
    }
  }
}

fn badness(trouble: Trouble, figure: Int) -> Int {
  if trouble == :frequency { (figure - nominal_centihertz).abs() } else { figure }
}

// Whether the cycle at `at` is one of three in a row that have the trouble.
spec fn is_in_a_stretch(
  trouble: Trouble,
  cycles: [Cycle],
  events: [Event],
  at: Int,
  limits: Limits,
) -> Bool {
  any first in max(at - 2, 0)..min(at + 1, cycles.size - 2) {
    every near in first..first + 3 { has_trouble(trouble, cycles, events, near, limits) }
  }
}

spec fn has_trouble(
  trouble: Trouble,
  cycles: [Cycle],
  events: [Event],
  at: Int,
  limits: Limits,
) -> Bool {
  match trouble {
    :overvoltage(wire) => cycles[at].on(wire).strength > limits.high_volts * 10
    :frequency => (every event in events {
      event.span.to <= at * 4 or at * 4 + 4 <= event.span.from
    })
      and any wire: Wire {
        cycles[at].on(wire).frequency is some(quoted) and is_wrong(quoted, limits)
      }
  }
}

spec fn is_wrong(frequency: Int, limits: Limits) -> Bool {
  frequency < limits.slowest_hertz.units or frequency > limits.fastest_hertz.units
}

// Of the stretches' cycles before `end`, the warning gives the first, their time and the worst.
spec fn sums_up(
  warning: Warning,
  cycles: [Cycle],
  events: [Event],
  end: Int,
  limits: Limits,
) -> Bool {
  Warning { trouble, worst, from_ms, ms } = warning
  ms == count_in_stretches(trouble, cycles, events, end, limits) * 20
    and (any at in 0..end {
      is_in_a_stretch(trouble, cycles, events, at, limits) and from_ms == at * 20
    })
    and (any at in 0..end {
      is_in_a_stretch(trouble, cycles, events, at, limits)
        and is_read_in(cycles[at], trouble, worst, limits)
    })
    and every at in 0..end {
      if is_in_a_stretch(trouble, cycles, events, at, limits) {
        from_ms <= at * 20 and is_no_worse(cycles[at], trouble, worst, limits)
      }
    }
}

spec fn count_in_stretches(
  trouble: Trouble,
  cycles: [Cycle],
  events: [Event],
  end: Int,
  limits: Limits,
) -> Int {
  range_list(0, end).count(at => is_in_a_stretch(trouble, cycles, events, at, limits))
}

spec fn is_read_in(cycle: Cycle, trouble: Trouble, figure: Int, limits: Limits) -> Bool {
  match trouble {
    :overvoltage(wire) => cycle.on(wire).strength == figure
    :frequency => is_wrong(figure, limits) and any wire: Wire { cycle.on(wire).frequency == figure }
  }
}

spec fn is_no_worse(cycle: Cycle, trouble: Trouble, figure: Int, limits: Limits) -> Bool {
  match trouble {
    :overvoltage(wire) => cycle.on(wire).strength <= figure
    :frequency => every wire: Wire {
      if cycle.on(wire).frequency is some(quoted) and is_wrong(quoted, limits) {
        (quoted - 5000).abs() <= (figure - 5000).abs()
      }
    }
  }
}
