// The captures that the page has, and the event that's open.
import ./entries { Entry, entries_of }
import ./history { history_of }
import ./samples/tower

var samples = tower.studies()
var chosen_id: Text? = none

pub live entries = entries_of(@samples)

pub live changeovers = history_of(@entries)

pub live current: Entry? = match @entries.first_where(entry => entry.id == @chosen_id) {
  some(chosen) => chosen
  none => @entries.first()
}

pub fn open(id: Str) { @chosen_id = id }
