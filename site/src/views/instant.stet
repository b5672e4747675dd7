// What the building is going through at one moment of the capture.
import ../entries { Entry }
import ../equipment { Item }
import ../rules/stages { Stage }
import ../rules/supply { Wire, quarter_ms }
import ../study { Study }
import ../wording
import ./building { Building }

data Dropout { name: Text, at_ms: Int }

pub view Instant(entry: Entry, ms: F64) {
  live index = (ms / F64(quarter_ms)).to_int_clamped(0, entry.study.quarters.size - 1)
  live quarter = entry.study.quarters[@index]
  live dropouts = dropouts_in(entry, equipment.items)
  live so_far = @dropouts.filter(dropout => F64(dropout.at_ms) <= ms)

  <div class="instant">
    <div class="drawing"><Building quarter={@quarter} limits={entry.study.limits}/></div>
    <div class="readings">
      <p class="now">
        if stage_at(entry, @index) is some(stage) {
          <strong class="marked stage-{stage.name}">{stage.label}</strong>
        } else {
          <strong>
            if @quarter.is_on_generator { "On generator" } else { "On mains" }
          </strong>
        }
        <span>{wording.seconds((ms / 10.0).round().to_int_clamped() * 10)}</span>
      </p>
      <Wires study={entry.study.value} index={@index}/>
      if not @dropouts.is_empty() {
        <p class="now"><span>"Dropped so far"</span><span>{@so_far.size}</span></p>
        <ul class="dropouts">
          for i, dropout in @so_far key i { <li>{dropout.name}</li> }
        </ul>
      }
    </div>
  </div>
}

view Wires(study: Study, index: Size) {
  <ul class="wires">
    for wire in Wire.all {
      reading = study.reading_at(index, wire)
      <li>
        <span class="marked wire-{wire.name}">{wire.label}</span>
        <b>{wording.volts(reading.strength)}</b>
        <span>
          match reading.frequency {
            some(frequency) => "{wording.hertz(frequency)}"
            none => if reading.is_too_weak() { "too weak" } else { "not timed" }
          }
        </span>
      </li>
    }
  </ul>
}

fn stage_at(entry: Entry, index: Int) -> Stage? {
  runs = entry.study.events.flat_map(event => event.stages)
  runs.first_where(run => run.span.from <= index < run.span.to)?.label
}

// In the order that they dropped.
fn dropouts_in(entry: Entry, items: [Item]) -> List<Dropout> {
  event = entry.event else return []
  found = items.filter_map(item => Dropout {
    name: item.name,
    at_ms: try item.tolerance.drops_at_ms(entry.study.quarters, event.span),
  })

  found.sorted_by(dropout => dropout.at_ms)
}
