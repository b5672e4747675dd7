// A recording with everything that's been measured in it.
import ./files/recording { Recording }
import ./rules/events { Event, find_events }
import ./rules/limits { Limits }
import ./rules/meter
import ./rules/quarters { keeps_level_cycles, keeps_low_cycles, quarters_of }
import ./rules/quoting { is_strong_round, is_weak_near, quotable, quotes_nothing_weak }
import ./rules/supply { Cycle, Quarter, Reading, Wire, quarter_ms, quarters_per_cycle }
import ./rules/survey { Range, Survey, cycles_between, range_of, survey }
import ./rules/warnings { Warning, find_warnings }

// The replay shows a cycle's strength, which is steadier, if it's within 10 V of the quarter's.
const most_disagreement = 100

pub type Study {
  pub readonly id: Text,
  pub readonly recording: Recording,
  pub readonly cycles: List<Cycle>,
  pub readonly quarters: List<Quarter>,
  pub readonly limits: Limits,
  pub readonly events: List<Event>,
  pub readonly warnings: List<Warning>,
}
  claim @events == find_events(@quarters, @limits)
  claim @warnings == find_warnings(@cycles, @events, @limits)
  claim @cycles.size * 4 <= @quarters.size < @cycles.size * 4 + 4
  claim keeps_low_cycles(@quarters, @cycles)
  claim keeps_level_cycles(@quarters, @cycles)
  // Every frequency on the page comes from these cycles.
  claim quotes_nothing_weak(@cycles, @quarters)

pub fn Study.new(id: Str, take recording: Recording, limits: Limits) -> Study {
  timed = meter.measure(recording.capture)
  quarters = quarters_of(recording.capture, timed)
  cycles = quotable(timed, quarters)
  events = find_events(quarters, limits)
  warnings = find_warnings(cycles, events, limits)
  Study { id, recording, cycles, quarters, limits, events, warnings }
}

// Measuring takes a while and goes by no limits, so only the judging is done again.
pub fn all_judged_by(studies: [Frozen<Study>], limits: Limits) -> List<Frozen<Study>> {
  claim result.size == studies.size
  claim every i, study in result {
    study.limits == limits
      and study.id == studies[i].id
      and study.cycles == studies[i].cycles
      and study.quarters == studies[i].quarters
  }

  studies.map(study => if study.limits == limits {
    study
  } else {
    Frozen.of(study.judged_by(limits))
  })
}

fn Study.judged_by(self, limits: Limits) -> Study {
  events = find_events(@quarters, limits)
  Study { ..self, limits, warnings: find_warnings(@cycles, events, limits), events }
}

// What the replay shows of a wire during one quarter.
pub fn Study.reading_at(self, at: Size, wire: Wire) -> Reading {
  require at < @quarters.size and @cycles.size > 0
  claim if @quarters[at].on(wire) < 460 { result.frequency is none }
  claim is_true_of(result.strength, @quarters[at].on(wire), @limits)

  // A cycle that's partly in a break or a dip has a strength that's true of neither part.
  reading = @cycles[min(at / quarters_per_cycle, @cycles.size - 1)].on(wire)
  strength = @quarters[at].on(wire)
  agrees = (reading.strength - strength).abs() <= most_disagreement
    and (reading.strength < @limits.lost_below()) == (strength < @limits.lost_below())
  if agrees { reading } else { Reading(strength, reading.frequency) }
}

// `is_too_weak` is true if any part of it is.
pub data Stretch { strength: Range, survey: Survey, cycle_count: Size, is_too_weak: Bool }

// What the readout shows of a wire between the cursors.
pub fn Study.between(self, from_ms: Size, to_ms: Size, wire: Wire) -> Stretch {
  require from_ms <= to_ms and @cycles.size > 0
  claim if is_weak_throughout(@quarters, from_ms, to_ms, wire) {
    result.survey.frequency is none and result.is_too_weak
  }

  // Each end of the range of strength is true of some moment between the cursors.
  claim if from_ms < @quarters.size * 5 {
    is_seen_between(result.strength.lowest, @quarters, from_ms, to_ms, wire, @limits)
      and is_seen_between(result.strength.highest, @quarters, from_ms, to_ms, wire, @limits)
  }

  // And no such moment is over 10 V outside it, or on a side of the lost limit that it misses.
  claim every at, quarter in @quarters {
    if is_between(at, from_ms, to_ms) {
      result.strength.lowest - 100 <= quarter.on(wire) <= result.strength.highest + 100
        and if quarter.on(wire) < @limits.lost_volts * 10 {
          result.strength.lowest < @limits.lost_volts * 10
        } else {
          result.strength.highest >= @limits.lost_volts * 10
        }
    }
  }

  covered = cycles_between(from_ms, to_ms, @cycles.size)

  // Each of these cycles has a quarter between the cursors, in it or in the cycle after it.
  prove every at in covered.from..covered.to {
    if is_weak_throughout(@quarters, from_ms, to_ms, wire) {
      @quarters[max(at * 4, from_ms / 5)].on(wire) < 460
        and not is_strong_round(@quarters, at, wire)
    }
  }

  first = min(from_ms / quarter_ms, @quarters.size - 1)
  end = to_ms.ceil_div(quarter_ms).clamp(first + 1, @quarters.size)
  strengths = List.filled_by(end - first, i => @reading_at(first + i, wire).strength)
  Stretch {
    strength: range_of(strengths) else panic("there's a quarter"),
    survey: survey(@cycles[covered.from..covered.to], wire),
    cycle_count: covered.size(),
    is_too_weak: is_weak_near(@quarters, covered, wire),
  }
}

// A strength that's shown is within 10 V of the quarter's, and agrees on whether the wire is lost.
spec fn is_true_of(shown: Int, strength: Int, limits: Limits) -> Bool {
  (shown - strength).abs() <= 100
    and (shown < limits.lost_volts * 10) == (strength < limits.lost_volts * 10)
}

spec fn is_seen_between(
  shown: Int,
  quarters: [Quarter],
  from_ms: Int,
  to_ms: Int,
  wire: Wire,
  limits: Limits,
) -> Bool {
  any at, quarter in quarters {
    is_between(at, from_ms, to_ms) and is_true_of(shown, quarter.on(wire), limits)
  }
}

spec fn is_weak_throughout(quarters: [Quarter], from_ms: Int, to_ms: Int, wire: Wire) -> Bool {
  from_ms < quarters.size * 5 and every at, quarter in quarters {
    if is_between(at, from_ms, to_ms) { quarter.on(wire) < 460 }
  }
}

// Whether any of a quarter is between the cursors. If they're together, it's the one they're in.
spec fn is_between(at: Int, from_ms: Int, to_ms: Int) -> Bool {
  from_ms < at * 5 + 5 and (at * 5 < to_ms or at * 5 <= from_ms)
}
