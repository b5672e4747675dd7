// A recording with everything that's been measured in it.
import ./files/recording { Recording }
import ./rules/events { Event, find_events }
import ./rules/meter
import ./rules/quarters { quarters_of }
import ./rules/quoting { quotable, quotes_nothing_weak }
import ./rules/supply { Cycle, Quarter }

pub type Study {
  pub readonly id: Text,
  pub readonly recording: Recording,
  pub readonly cycles: List<Cycle>,
  pub readonly quarters: List<Quarter>,
  pub readonly events: List<Event>,
}
  claim @events == find_events(@quarters)
  // Every frequency on the page comes from these cycles.
  claim quotes_nothing_weak(@cycles, @quarters)

pub fn Study.new(id: Str, take recording: Recording) -> Study {
  timed = meter.measure(recording.capture)
  quarters = quarters_of(recording.capture, timed)
  cycles = quotable(timed, quarters)
  Study { id, recording, events: find_events(quarters), cycles, quarters }
}
