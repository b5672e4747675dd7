// What probably dropped out during an event, with the controls for the list of equipment.
import fields
import icons { Icon }
import extra/data_table
import widgets/toasts
import ../equipment { Finding, Item }
import ../rules/runs { Span }
import ../rules/supply { Quarter }
import ../rules/tolerance { Verdict }
import ../wording
import ./dip_chart { DipChart }
import ./equipment_form { EquipmentForm }

type Form = adding | editing(Item)

// What the table sorts by.
data Line { number: Int, name: Text, dip_ms: Int, verdict: Verdict }
Line is fields.Fields

pub view Dropouts(
  quarters: [Quarter],
  event: Span,
  findings: List<Finding>,
  has_warning: Bool,
  on.inspect: Span,
) {
  var form: Form? = none

  <section id="dropouts" class="panel">
    <header>
      <h2>"What dropped out"</h2>
      <button class="small" on.click={@form = :adding}>
        <Icon name={icons.plus}/>"Add equipment"
      </button>
    </header>
    if has_warning {
      <p class="alert warning">
        "These verdicts go by dips alone. They take no account of what this capture's warnings show, which may have harmed equipment too."
      </p>
    }
    <div class="beside">
      <Findings
        findings={findings}
        on.inspect={on.inspect(value)}
        on.change={@form = :editing(value)}
      />
      <DipChart quarters={quarters} event={event} findings={findings}/>
    </div>
    <p class="footnote">
      "A dip within 20 ms of a limit is too close to call. A break of under 10 ms, or a dip of under 20 ms, may be missed. "
      "Dips that are under 20 ms apart count as one, gaps included. "
      if equipment.has_examples {
        "The tolerances that came with this page are only examples, so enter your own."
      }
    </p>
  </section>
  match @form {
    some(:adding) => <EquipmentForm key="new" item={none} on.close={@form = none}/>
    some(:editing(item)) => <EquipmentForm key={item.id} item={item} on.close={@form = none}/>
    none => {}
  }
}

view Findings(findings: List<Finding>, on.inspect: Span, on.change: Item) {
  live columns = [
    data_table.column("name", "Equipment", cell_class: "card-top"),
    data_table.column("dip_ms", "Longest dip"),
    data_table.column("verdict", "Verdict"),
    data_table.actions_column("Edit or remove", width: 80),
  ]
  live table = data_table.table(findings.map(line_for), line => "{line.number}", @columns)

  <div>
    <data_table.Table
      table={@table}
      label="Equipment"
      empty="Add some equipment to see what would ride this out."
    >
      view cell(line, field) {
        Finding { number, item, outcome } = findings.get(line.number - 1) else return
        match field {
          "name" => <span class="named">
            <span class="number-tag">{number}</span>
            <span>{item.name} <small>{wording.tolerance(item.tolerance)}</small></span>
          </span>
          "dip_ms" => if line.dip_ms == 0 {
            "None"
          } else {
            <button
              class="link"
              aria-label="Show the dip for {item.name}"
              on.click={on.inspect(outcome.dip)}
            >
              {wording.duration(line.dip_ms)}
            </button>
          }
          "verdict" => <span class="badge {tone(line.verdict)}">{line.verdict.label}</span>
          else => <Buttons item={item} position={number - 1} on.change={on.change(item)}/>
        }
      }
    </data_table.Table>
    if @table.page_count > 1 { <data_table.Footer table={@table}/> }
  </div>
}

view Buttons(item: Item, position: Size, on.change) {
  <span class="buttons">
    <button class="small icon ghost" aria-label="Edit {item.name}" on.click={on.change()}>
      <Icon name={icons.pencil}/>
    </button>
    <button
      class="small icon ghost"
      aria-label="Remove {item.name}"
      on.click={remove(item, position)}
    >
      <Icon name={icons.trash}/>
    </button>
  </span>
}

action remove(item: Item, position: Size) {
  overlap if running

  equipment.remove(item.id)
  if await toasts.show_with_button("Removed {item.name}.", "Undo") { equipment.put(item, position) }
}

fn line_for(finding: Finding) -> Line {
  Line {
    number: finding.number,
    name: finding.item.name,
    dip_ms: finding.outcome.dip.ms(),
    verdict: finding.outcome.verdict,
  }
}

table tone(verdict: Verdict) -> Literal {
  :dropped           => "danger"
  :close or :unknown => "warning"
  :held              => "success"
}
