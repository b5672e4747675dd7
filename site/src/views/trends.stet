// Which stage is getting slower, across the changeovers.
import fields
import icons { Icon }
import extra/data_table
import ../history { Changeover, History }
import ../library
import ../rules/stages { Stage }
import ../rules/trend { Direction, fewest_to_compare, slowing }
import ../wording
import ./event_list { StageBar }

// The main finding, for the top of the list of events.
pub view TrendNotice(history: History) {
  worst = slowing(history.drifts).first() else return

  <a class="notice stage-{worst.stage.name}" href="#trends">
    <Icon name={icons.trending_up}/>
    <span>
      <strong>"{worst.stage.label} is getting slower"</strong>
      <small>
        "From {wording.duration(worst.drift.earlier_ms)} to {wording.duration(worst.drift.later_ms)}"
      </small>
    </span>
  </a>
}

pub view Trends(history: History) {
  live count = history.changeovers.size

  <section id="trends" class="panel">
    <h2>"Which stage is getting slower?"</h2>
    <p class="answer">{answer(history)}</p>
    <div class="pair">
      if @count > 0 { <Changeovers changeovers={history.changeovers}/> }
      if not history.drifts.is_empty() { <Drifts history={history}/> }
    </div>
    <p class="footnote">
      "Only whole cuts of all three wires in which the generator started and took over are compared, unless it was told to start before the event, or there's a recovery before the first transfer. "
      if not history.drifts.is_empty() {
        "Earlier is the median of the first {@count / 2}, and later of the last {@count / 2}. A change counts if it's over 10% and over 40 ms. "
      }
      if history.undated_count > 0 { "Left out for want of a date: {history.undated_count}." }
    </p>
  </section>
}

fn answer(history: History) -> Text {
  if history.drifts.is_empty() {
    return "It takes {fewest_to_compare} changeovers to tell, and you have {history.changeovers.size}."
  }

  slower = slowing(history.drifts)
  if slower.is_empty() { return "None of them is clearly slower than it was." }
  slower
    .map(
      it => "{it.stage.label} takes {wording.duration(it.drift.change_ms())} longer than it did."
    )
    .join(" ")
}

view Changeovers(changeovers: [Changeover]) {
  live longest = changeovers.map(it => it.event.span.size()).max() else 0

  fn open(id: Str) {
    library.open(id)
    Window.scroll_to("event")
  }

  <ol class="changeovers" aria-label="Changeovers, oldest first">
    for changeover in changeovers {
      <li>
        <button class="plain" on.click={open(changeover.entry_id)}>
          <span>{wording.day(changeover.recorded.date)}</span>
          <StageBar event={changeover.event} longest={@longest}/>
          <span class="total">{wording.duration(changeover.event.span.ms())}</span>
        </button>
      </li>
    }
  </ol>
}

data Line { stage: Stage, earlier_ms: Int, later_ms: Int, direction: Direction }
Line is fields.Fields

view Drifts(history: History) {
  live columns = [
    data_table.column("stage", "Stage"),
    data_table.column("each", "Each time", cell_class: "wide-only", has_data: false),
    data_table.column("earlier_ms", "Earlier"),
    data_table.column("later_ms", "Later"),
    data_table.column("direction", "Trend"),
  ]
  live lines = history.drifts.map(it => Line {
    stage: it.stage,
    earlier_ms: it.drift.earlier_ms,
    later_ms: it.drift.later_ms,
    direction: it.drift.direction(),
  })

  live table = data_table.table(@lines, line => line.stage.name, @columns)

  <data_table.Table table={@table} label="Stages, earlier and later">
    view cell(line, field) {
      match field {
        "stage" => <span class="marked stage-{line.stage.name}">{line.stage.label}</span>
        "each" => <Sparkline stage={line.stage} changeovers={history.changeovers}/>
        "earlier_ms" => "{wording.duration(line.earlier_ms)}"
        "later_ms" => "{wording.duration(line.later_ms)}"
        else => <span class="badge" class.danger={line.direction == :slower}>
          {line.direction.label}
        </span>
      }
    }
  </data_table.Table>
}

// Its bottom edge is zero, so that a steady stage looks level.
view Sparkline(stage: Stage, changeovers: [Changeover]) {
  live lengths = changeovers.map(it => F64(it.ms_in(stage)))
  live longest = changeovers.map(it => it.ms_in(stage)).max() else 0
  live points = List.filled_by(@lengths.size, i => {
    x = 2.0 + 60.0 * F64(i) / F64(max(@lengths.size - 1, 1))
    y = 22.0 - 20.0 * @lengths[i] / F64(max(@longest, 1))
    "{x.round_to(1)},{y.round_to(1)}"
  })

  <svg class="sparkline stage-{stage.name}" width="64" height="24" aria-hidden="true">
    <polygon points="2,22 {@points.join(" ")} 62,22"/>
    <polyline points={@points.join(" ")}/>
  </svg>
}
