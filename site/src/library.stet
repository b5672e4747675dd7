// The captures that the page has, the limits that they go by, and the event that's open.
import json
import storage
import ./entries { Entry, Place, entries_of, entry_at }
import ./equipment
import ./files/recording { Recording, Stamp }
import ./history { history_of }
import ./rules/limits { Limits, standard }
import ./samples/tower
import ./study { Study, all_judged_by }

// The samples are never mixed with someone's own captures, whose trends they would spoil.
pub table Shelf | label: Str {
  samples       | "Sample tower"
  own           | "My captures"
}

pub var shelf = Shelf.from_name(Storage.get(:local, "shelf") else "") else Shelf.samples
var measured = List<Frozen<Study>>()
var chosen: Place? = none
var was_shelf_refused = false

live samples = tower.studies()
live saved = storage.records<Recording>("captures", on.outside_change: study_saved())
live saved_limits = storage.slot("limits", standard)

// A slot that's damaged while the page is open would keep its last sound value.
pub live are_limits_unreadable = @saved_limits.is_unreadable
pub live site_limits = if @are_limits_unreadable { standard } else { @saved_limits.value }
pub live shelf_limits = if @shelf == :own { @site_limits } else { standard }
live own = all_judged_by(@measured, @site_limits)

pub live is_loading = @shelf == :own and @saved.is_loading
pub live unreadable_count = @saved.unreadable.size

// Captures are in one kind of storage, and the shelf, equipment and limits in another.
pub live is_storage_refused = @saved.is_unavailable or @was_shelf_refused
pub live entries = entries_of(if @shelf == :own { @own } else { @samples }, equipment.items)
pub live changeovers = history_of(@entries)

pub live current: Entry? = match @chosen {
  some(place) => entry_at(@entries, place) else @entries.first()
  none => @entries.first()
}

task study_once_read {
  run while not @saved.is_loading

  study_saved()
}

// Measuring takes a while, so a study is kept for as long as its recording is unchanged. The
// samples that are saved under an id never change.
fn study_saved() {
  @measured = @saved.all.map((id, recording) => {
    known = @own.first_where(
      study => study.id == id
        and study.recording.name == recording.name
        and study.recording.recorded == recording.recorded
    )
    known else Frozen.of(Study(id, recording, @site_limits))
  })
}

pub fn open(id: Str) {
  @chosen = @entries.first_where(entry => entry.id == id)?.place()
}

pub fn set_limits(limits: Limits) {
  @chosen = @current?.place()
  @saved_limits.set(limits)

  // A slot doesn't save the value that it has already, even over damaged text.
  if @are_limits_unreadable and Storage.set(:local, "limits", json.encode(limits)) {
    @saved_limits.read_again()
  }
}

pub fn show(next: Shelf) {
  @shelf = next
  @was_shelf_refused = not Storage.set(:local, "shelf", next.name)
}

// The page has the same capture already. Counted twice, it would skew the trends.
pub data Twin { name: Text }

pub fn Twin.complaint(self) -> Text { "You already have this capture, as \"{@name}\"." }

// Saves a recording, and opens its first event.
pub fn put(id: Str, take recording: Recording) fails Twin {
  await until not @saved.is_loading
  for _, other in @saved.all {
    if other.capture.is_same_as(recording.capture) { fail Twin { name: other.name } }
  }

  @saved.set(id, recording)
  study_saved()
  show(:own)
  @chosen = Place { study_id: id, at: 0 }
}

pub fn describe(id: Str, name: Str, recorded: Stamp?) {
  @saved.change(id, recording => {
    recording.name = name
    recording.recorded = recorded
  })

  // A new date may put another event first, and this one should stay open.
  @chosen = @current?.place()
  study_saved()
}

pub fn remove(id: Str) {
  @saved.remove(id)
  study_saved()
}
