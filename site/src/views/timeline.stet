// An event's stages, and its lost wires, as two tables.
import fields
import extra/data_table
import ../rules/events { Event }
import ../rules/limits { Limits }
import ../rules/runs { Span }
import ../rules/stages { Stage }
import ../rules/supply { Quarter }
import ../wording

data Line { name: Text, stage: Stage?, span: Span }
Line is fields.Fields

// The children go under the table of stages.
pub view Timeline(
  quarters: [Quarter],
  event: Event,
  limits: Limits,
  children: view(),
  on.inspect: Span,
) {
  live stage_lines =
    event.stages.map(run => Line { name: run.label.label, stage: run.label, span: run.span })
  live loss_lines = event.losses
    .filter(run => run.label != :nothing)
    .map(run => Line { name: wording.wires(run.label), stage: none, span: run.span })
  live has_fallen = quarters[event.span.from..event.span.to].any(it => it.loss(limits) != :nothing)

  <div class="pair">
    <section id="stages" class="panel">
      <h2>"Stages"</h2>
      <Lines lines={@stage_lines} heading="Stage" empty="" on.inspect={on.inspect(value)}/>
      <p class="footnote">"Together they last {wording.duration(event.span.ms())}."</p>
      children()
    </section>
    <section id="losses" class="panel">
      <h2>"Lost wires"</h2>
      <Lines
        lines={@loss_lines}
        heading="Wires"
        empty={
          if @has_fallen {
            "No wire was lost for long enough to list."
          } else {
            "No wire fell below {limits.lost_volts} V."
          }
        }
        on.inspect={on.inspect(value)}
      />
      <p class="footnote">
        "A wire is lost under {limits.lost_volts} V. A loss that's shorter than a cycle may not be listed. Wires that fade at different rates may be listed one by one."
      </p>
    </section>
  </div>
}

view Lines(lines: List<Line>, heading: Str, empty: Str, on.inspect: Span) {
  live columns = [
    data_table.column("name", heading, sortable: false),
    data_table.column("span.from", "From", sortable: false, numeric: true),
    data_table.column("span.to", "To", sortable: false, numeric: true),
    data_table.column("length", "Length", numeric: true, has_data: false),
  ]
  live table = data_table.table(lines, line => "{line.span.from}", @columns)

  <data_table.Table table={@table} label={heading} empty={empty} cards={false}>
    view cell(line, field) {
      match field {
        "name" => <button class="plain row-link" on.click={on.inspect(line.span)}>
          if line.stage is some(stage) {
            <span class="marked stage-{stage.name}">{line.name}</span>
          } else {
            {line.name}
          }
        </button>
        "span.from" => "{wording.seconds(line.span.from_ms())}"
        "span.to" => "{wording.seconds(line.span.to_ms())}"
        else => <strong>{wording.duration(line.span.ms())}</strong>
      }
    }
  </data_table.Table>
  if @table.page_count > 1 { <data_table.Footer table={@table}/> }
}
