// A recording with everything that's been measured in it.
import ./files/recording { Recording }
import ./rules/events { Event, find_events }
import ./rules/meter
import ./rules/supply { Cycle }

pub type Study {
  pub readonly id: Text,
  pub readonly recording: Recording,
  pub readonly cycles: List<Cycle>,
  pub readonly events: List<Event>,
}
  claim @events == find_events(@cycles)

pub fn Study.new(id: Str, take recording: Recording) -> Study {
  cycles = meter.measure(recording.capture)
  Study { id, recording, events: find_events(cycles), cycles }
}
