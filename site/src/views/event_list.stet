import icons { Icon }
import ../entries { Entry }
import ../equipment
import ../library
import ../rules/events { Event, LossTotal }
import ../wording

pub view EventList() {
  live longest = library.entries.map(entry => entry.event?.span.size() else 0).max() else 0

  <ol class="events" aria-label="Events">
    for entry in library.entries {
      <li><EventCard entry={entry} longest={@longest}/></li>
    }
  </ol>
}

view EventCard(entry: Entry, longest: Int) {
  <button
    class="plain event-card"
    aria-current={if library.current?.id == entry.id { "true" } else { "false" }}
    on.click={library.open(entry.id)}
  >
    <strong>{entry.headline()}</strong>
    <span class="when">
      <span>{wording.stamp(entry.study.recording.recorded)}</span>
      if entry.event is some(event) {
        <span class="length">{wording.duration(event.span.ms())}</span>
      }
    </span>
    if entry.event is some(event) {
      <StageBar event={event} longest={longest}/>
      <span class="losses">
        for i, total in event.loss_totals() key i {
          <span class="loss" class.partial={suggests_a_fault(total)}>
            {wording.loss_total(total)}
          </span>
        }
        <Toll entry={entry}/>
      </span>
    }
    if entry.warning_count() > 0 {
      <span class="badge danger">
        <Icon name={icons.triangle_alert}/>
        {entry.warning_count().with_noun("warning", "warnings")}
      </span>
    }
  </button>
}

view Toll(entry: Entry) {
  live findings = equipment.findings(entry, equipment.items)
  live dropped = equipment.count_dropped(@findings)
  live uncertain = equipment.count_uncertain(@findings)

  if @dropped > 0 {
    <span class="toll danger">"{@dropped} dropped out"</span>
  } else if @uncertain > 0 {
    <span class="toll warning">"{@uncertain} uncertain"</span>
  } else if not @findings.is_empty() {
    <span class="toll success">"Nothing dropped out"</span>
  }
}

// Wires seldom fade at the very same instant. A cycle or two without one of them is listed like any
// other loss, but it isn't made to look like a blown fuse.
fn suggests_a_fault(total: LossTotal) -> Bool { total.loss != :all_three and total.ms > 40 }

// All the bars are drawn to one scale, on which `longest` quarters fill the width.
pub view StageBar(event: Event, longest: Int) {
  <span class="stage-bar" aria-hidden="true">
    for run in event.stages key run.span.from {
      share = 100.0 * F64(run.span.size()) / F64(max(longest, 1))
      <span class="stage-{run.label.name}" style.width="{share.round_to(2)}%"></span>
    }
  </span>
}
