// What each wire does at the cursors, and between them.
import fields
import extra/data_table
import ../rules/quoting { is_weak_near }
import ../rules/supply { Wire, too_weak_below }
import ../rules/survey { Survey, survey }
import ../scope/focus { Focus }
import ../study { Study }
import ../wording

data Line { wire: Wire, at_a: Text, at_b: Text, lowest: Text, highest: Text, frequency: Text }
Line is fields.Fields

pub view Readout(study: Study, focus: Focus) {
  live columns = [
    data_table.column("wire", "Wire", sortable: false, cell_class: "card-top"),
    figure_column("at_a", "Instant at A"),
    figure_column("at_b", "Instant at B"),
    figure_column("lowest", "Lowest RMS"),
    figure_column("highest", "Highest RMS"),
    figure_column("frequency", "Frequency from A to B"),
  ]
  live lines = Wire.all.map(wire => line_for(study, focus, wire))
  live table = data_table.table(@lines, line => line.wire.name, @columns)

  <data_table.Table id="readout" table={@table} label="Between the cursors">
    view cell(line, field) {
      if field == "wire" {
        <strong class="marked wire-{line.wire.name}">{line.wire.label}</strong>
      } else {
        {@table.cell_text(line, field)}
      }
    }
  </data_table.Table>
}

fn figure_column(field: Str, label: Str) -> data_table.Column {
  data_table.column(field, label, sortable: false, numeric: true)
}

fn line_for(study: Study, focus: Focus, wire: Wire) -> Line {
  span = focus.cycles(study.cycles.size)
  found = survey(study.cycles[span.from..span.to], wire)
  Line {
    wire,
    at_a: wording.signed_volts(study.recording.capture.decivolts_at(wire, focus.at(:a))),
    at_b: wording.signed_volts(study.recording.capture.decivolts_at(wire, focus.at(:b))),
    lowest: wording.volts(found.strength.lowest),
    highest: wording.volts(found.strength.highest),
    frequency: frequency_text(found, span.size(), is_weak_near(study.quarters, span, wire)),
  }
}

fn frequency_text(found: Survey, cycle_count: Size, has_weak_quarter: Bool) -> Text {
  range = found.frequency else {
    is_too_weak = has_weak_quarter or found.strength.lowest < too_weak_below
    return if is_too_weak { "Too weak to measure" } else { "No clean wave to time" }
  }

  (lowest, highest) = (wording.hertz(range.lowest), wording.hertz(range.highest))
  figures = if lowest == highest { lowest } else { "{lowest} to {highest}" }
  if found.timed_count == cycle_count { return figures }
  "{figures}, in {found.timed_count} of {cycle_count} cycles"
}
