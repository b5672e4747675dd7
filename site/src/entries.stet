// The list of events, across captures.
import ./equipment { Item }
import ./rules/events { Event, find_events }
import ./rules/limits { standard }
import ./rules/tolerance { Outcome, no_dropout_is_hidden }
import ./study { Study }
import ./wording

// A piece of equipment doesn't ride through the dips that touch none of a capture's events.
pub data DipWarning { item: Item, outcome: Outcome }

// A capture with no event has one entry all the same, so that it can still be seen.
pub data Entry { key id: Text, study: Frozen<Study>, event: Event?, dip_warnings: List<DipWarning> }

pub fn Entry.warning_count(self) -> Int { @study.warnings.size + @dip_warnings.size }

pub fn Entry.headline(self) -> Text {
  spec has_only_dips = @event is none and @study.warnings.is_empty()
  claim (result == "Nothing happened") == (has_only_dips and @dip_warnings.is_empty())
  claim (result == "Dip outside any event") == (has_only_dips and not @dip_warnings.is_empty())

  if @event is some(event) { return wording.headline(event, @study.quarters) }
  if @study.warnings.any(warning => warning.trouble is :overvoltage(_)) { return "Overvoltage" }
  if not @study.warnings.is_empty() { return "Frequency out of range" }
  if @dip_warnings.is_empty() { "Nothing happened" } else { "Dip outside any event" }
}

fn dip_warnings_of(study: Study, items: [Item]) -> List<DipWarning> {
  claim hides_no_dropout(study, items, result)

  // Just the equipment that doesn't ride through has a warning, and only one.
  claim result.map(warning => warning.item) == items.filter(
    item => item.tolerance.judge_outside(study.quarters, study.events).verdict != :held
  )
  claim every warning in result {
    warning.outcome == warning.item.tolerance.judge_outside(study.quarters, study.events)
  }

  prove every item in items {
    every usual in find_events(study.quarters, standard) {
      if item.tolerance.judge(study.quarters, usual.span).verdict == :dropped {
        item.tolerance.judge_outside(study.quarters, study.events).verdict == :dropped
          or drops_in_one_of(study.events, study, item)
      }
    }
  } by {
    no_dropout_is_hidden(item.tolerance, study.quarters, usual.span, study.events)
  }

  items
    .map(item => DipWarning {
      item,
      outcome: item.tolerance.judge_outside(study.quarters, study.events),
    })
    .filter(warning => warning.outcome.verdict != :held)
}

// What probably dropped out by the standard limits still does, in an event or in a warning.
spec fn hides_no_dropout(study: Study, items: [Item], warnings: [DipWarning]) -> Bool {
  every item in items {
    if drops_in_one_of(find_events(study.quarters, standard), study, item) {
      drops_in_one_of(study.events, study, item)
        or any warning in warnings { warning.item == item and warning.outcome.verdict == :dropped }
    }
  }
}

spec fn drops_in_one_of(events: [Event], study: Study, item: Item) -> Bool {
  any event in events {
    item.tolerance.judge(study.quarters, event.span).verdict == :dropped
  }
}

// Newest first, after any captures that have yet to be given a date.
pub fn entries_of(studies: [Frozen<Study>], items: [Item]) -> List<Entry> {
  claim every entry in result {
    entry.dip_warnings == dip_warnings_of(entry.study.value, items)
  }

  var entries = List<Entry>()
  for study in studies.sorted_by(study => order_of(study.value)) {
    dip_warnings = dip_warnings_of(study.value, items)
    if study.events.is_empty() {
      entries.push(Entry { id: study.id, study, event: none, dip_warnings })
    }

    for event in study.events {
      id = "{study.id}/{event.span.from}-{event.span.to}"
      entries.push(Entry { id, study, event, dip_warnings })
    }
  }

  entries.reversed()
}

// A quarter of a capture. New limits may add, join or remove events, so that's how one is kept
// open.
pub data Place { study_id: Text, at: Size }

pub fn Entry.place(self) -> Place { Place { study_id: @study.id, at: @event?.span.from else 0 } }

// The entry of that capture that's nearest to the place.
pub fn entry_at(entries: [Entry], place: Place) -> Entry? {
  claim (result is none) == every entry in entries { entry.study.id != place.study_id }
  claim if result is some(entry) { entry.study.id == place.study_id }

  entries.filter(entry => entry.study.id == place.study_id).min_by(entry => match entry.event {
    some(event) => max(event.span.from - place.at, place.at + 1 - event.span.to)
    none => 0
  })
}

fn order_of(study: Study) -> (Bool, (Int, Int), Text, Text) {
  recorded = study.recording.recorded
  (recorded is none, recorded?.sort_key() else (0, 0), study.recording.name, study.id)
}
