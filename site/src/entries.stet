// The list of events, across captures.
import ./rules/events { Event }
import ./study { Study }
import ./wording

// A capture with no event has one entry all the same, so that it can still be seen.
pub data Entry { key id: Text, study: Frozen<Study>, event: Event? }

pub fn Entry.headline(self) -> Text {
  claim (result == "Nothing happened") == (@event is none and @study.warnings.is_empty())

  if @event is some(event) { return wording.headline(event, @study.quarters) }
  if @study.warnings.any(warning => warning.trouble is :overvoltage(_)) { return "Overvoltage" }
  if @study.warnings.is_empty() { "Nothing happened" } else { "Frequency out of range" }
}

// Newest first, after any captures that have yet to be given a date.
pub fn entries_of(studies: [Frozen<Study>]) -> List<Entry> {
  var entries = List<Entry>()
  for study in studies.sorted_by(study => order_of(study.value)) {
    if study.events.is_empty() {
      entries.push(Entry { id: "{study.id}/0", study, event: none })
    }

    for i, event in study.events { entries.push(Entry { id: "{study.id}/{i}", study, event }) }
  }

  entries.reversed()
}

fn order_of(study: Study) -> (Bool, Int, Text, Text) {
  recorded = study.recording.recorded
  (recorded is none, recorded?.sort_key() else 0, study.recording.name, study.id)
}
