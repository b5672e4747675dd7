// What each wire does at the cursors, and between them.
import fields
import extra/data_table
import ../rules/supply { Wire }
import ../scope/focus { Focus }
import ../study { Stretch, Study }
import ../wording

data Line { wire: Wire, at_a: Text, at_b: Text, lowest: Text, highest: Text, frequency: Text }
Line is fields.Fields

pub view Readout(study: Study, focus: Focus) {
  live columns = [
    data_table.column("wire", "Wire", sortable: false, cell_class: "card-top"),
    figure_column("at_a", "Instant at A"),
    figure_column("at_b", "Instant at B"),
    figure_column("lowest", "Lowest RMS"),
    figure_column("highest", "Highest RMS"),
    figure_column("frequency", "Frequency from A to B"),
  ]
  live lines = Wire.all.map(wire => line_for(study, focus, wire))
  live table = data_table.table(@lines, line => line.wire.name, @columns)

  <data_table.Table id="readout" table={@table} label="Between the cursors">
    view cell(line, field) {
      if field == "wire" {
        <strong class="marked wire-{line.wire.name}">{line.wire.label}</strong>
      } else {
        {@table.cell_text(line, field)}
      }
    }
  </data_table.Table>
}

fn figure_column(field: Str, label: Str) -> data_table.Column {
  data_table.column(field, label, sortable: false, numeric: true)
}

fn line_for(study: Study, focus: Focus, wire: Wire) -> Line {
  stretch = study.between(focus.from().to_int_clamped(), focus.to().to_int_clamped(), wire)
  Line {
    wire,
    at_a: wording.signed_volts(study.recording.capture.decivolts_at(wire, focus.at(:a))),
    at_b: wording.signed_volts(study.recording.capture.decivolts_at(wire, focus.at(:b))),
    lowest: wording.volts(stretch.strength.lowest),
    highest: wording.volts(stretch.strength.highest),
    frequency: frequency_text(stretch),
  }
}

fn frequency_text(stretch: Stretch) -> Text {
  Stretch { survey, cycle_count, is_too_weak, .. } = stretch
  range = survey.frequency else {
    return if is_too_weak { "Too weak to measure" } else { "No clean wave to time" }
  }

  (lowest, highest) = (wording.hertz(range.lowest), wording.hertz(range.highest))
  figures = if lowest == highest { lowest } else { "{lowest} to {highest}" }
  if survey.timed_count == cycle_count { return figures }
  "{figures}, in {survey.timed_count} of {cycle_count} cycles"
}
