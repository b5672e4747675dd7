// An event's stages, and its lost wires, as two tables.
import fields
import extra/data_table
import ../rules/events { Event }
import ../rules/runs { Span }
import ../rules/stages { Stage }
import ../rules/supply { cycle_ms }
import ../wording

data Line { name: Text, stage: Stage?, span: Span }
Line is fields.Fields

pub view Timeline(event: Event, on.inspect: Span) {
  live stage_lines =
    event.stages.map(run => Line { name: run.label.label, stage: run.label, span: run.span })
  live loss_lines = event.losses
    .filter(run => run.label != :nothing)
    .map(run => Line { name: wording.wires(run.label), stage: none, span: run.span })

  <div class="pair">
    <section id="stages" class="panel">
      <h2>"Stages"</h2>
      <Lines lines={@stage_lines} heading="Stage" empty="" on.inspect={on.inspect(value)}/>
      <p class="footnote">"Together they last {wording.duration(event.span.ms())}."</p>
    </section>
    <section id="losses" class="panel">
      <h2>"Lost wires"</h2>
      <Lines
        lines={@loss_lines}
        heading="Wires"
        empty="No wire fell below 23 V."
        on.inspect={on.inspect(value)}
      />
      <p class="footnote">
        "A wire is lost under 23 V. Wires seldom fade at the same instant, so one may be listed alone for a cycle or two beside a full cut."
      </p>
    </section>
  </div>
}

view Lines(lines: List<Line>, heading: Str, empty: Str, on.inspect: Span) {
  live columns = [
    data_table.column("name", heading, sortable: false),
    data_table.column("span.from", "From", sortable: false, numeric: true),
    data_table.column("span.to", "To", sortable: false, numeric: true),
    data_table.column("length", "Length", numeric: true, has_data: false),
  ]
  live table = data_table.table(lines, line => "{line.span.from}", @columns)

  <data_table.Table table={@table} label={heading} empty={empty} cards={false}>
    view cell(line, field) {
      match field {
        "name" => <button class="plain row-link" on.click={on.inspect(line.span)}>
          if line.stage is some(stage) {
            <span class="marked stage-{stage.name}">{line.name}</span>
          } else {
            {line.name}
          }
        </button>
        "span.from" => "{wording.moment(line.span.from * cycle_ms)}"
        "span.to" => "{wording.moment(line.span.to * cycle_ms)}"
        else => <strong>{wording.duration(line.span.ms())}</strong>
      }
    }
  </data_table.Table>
  if @table.page_count > 1 { <data_table.Footer table={@table}/> }
}
