// The changeovers that can be compared, and how each stage has drifted across them.
import ./entries { Entry }
import ./files/recording { Stamp }
import ./rules/events { Event }
import ./rules/stages { Stage }
import ./rules/supply { quarter_ms }
import ./rules/trend { StageDrift, drift_of, is_comparable }

pub data Changeover { key entry_id: Text, recorded: Stamp, event: Event }

pub fn Changeover.ms_in(self, stage: Stage) -> Size { @event.quarters_in(stage) * quarter_ms }

// The changeovers are oldest first. There are no drifts until there are enough to compare.
pub data History { changeovers: List<Changeover>, drifts: List<StageDrift>, undated_count: Int }

pub fn history_of(newest_first: [Entry]) -> History {
  var changeovers = List<Changeover>()
  var undated_count = 0
  for entry in newest_first.reversed() {
    event = entry.event else continue
    if not is_comparable(event, entry.study.quarters) { continue }
    match entry.study.recording.recorded {
      some(recorded) => changeovers.push(Changeover { entry_id: entry.id, recorded, event })
      none => undated_count += 1
    }
  }

  drifts = Stage.all.filter_map(stage => drift_in(changeovers, stage))
  History { changeovers, drifts, undated_count }
}

fn drift_in(changeovers: [Changeover], stage: Stage) -> StageDrift? {
  StageDrift { stage, drift: try drift_of(changeovers.map(it => it.ms_in(stage))) }
}
