// How the page measures, and what it needs in a file.
import icons { Icon }
import widgets/dialog
import ../library
import ../rules/limits { Limits }
import ../rules/stages { Stage }
import ../wording { Limit }
import ./loading { FileFormat }

pub view GuideButton() {
  var is_open = false

  <button class="ghost" on.click={@is_open = true}><Icon name={icons.info}/>"How it works"</button>
  if @is_open {
    <dialog.Sheet side={:right} aria-label="How it works" on.close={@is_open = false}>
      <div class="guide">
        <header>
          <h2>"How it works"</h2>
          <button class="small" on.click={@is_open = false}>"Close"</button>
        </header>
        <Explanation limits={library.shelf_limits}/>
        <h3>"Your own captures"</h3>
        <p>"Load CSV files like this one. They stay in this browser, and are sent nowhere."</p>
        <FileFormat/>
      </div>
    </dialog.Sheet>
  }
}

view Explanation(limits: Limits) {
  <p>
    "Each wire is measured every 20 ms, which is one cycle of a 230 V, 50 Hz supply. Strength is the RMS voltage. Frequency is timed from one rising zero crossing to the next, and never below 46 V."
  </p>
  <p>
    "A cycle's RMS blurs a short break, so stages, lost wires and dips are timed in quarters of a cycle. Any loss of over 20 ms is listed. Equipment is judged by any break of 10 ms or more, and any dip of 20 ms or more. For equipment, a dip ends only when the supply has been back for a whole cycle."
  </p>
  <p>
    "An event begins when any wire falls below {limits.low_volts} V, or when the switch moves. It ends where the supply begins a whole steady second, at {limits.low_volts} to {limits.high_volts} V and {Limit.slowest.number_in(limits)} to {Limit.fastest.figure_in(limits)}. It goes on if a wire is low within {Limit.contact.figure_in(limits)} of the switch's latest move."
  </p>
  <p>
    "A wire that's over {limits.high_volts} V for three cycles in a row gets a warning. So does a frequency that's outside its range for as long, unless that's during an event. So does equipment that doesn't ride through a dip outside any event."
  </p>
  <p>"Your own captures go by the site limits, which you can set under My captures."</p>
  <h3>"The stages"</h3>
  <dl>
    for stage in Stage.all {
      <dt class="marked stage-{stage.name}">{stage.label}</dt>
      <dd>{meaning(stage, limits)}</dd>
    }
  </dl>
  <p>"An event may skip a stage, or come back to one. Every moment of it is in just one stage."</p>
}

fn meaning(stage: Stage, limits: Limits) -> Text {
  match stage {
    :sag => "The supply is in trouble, but at least one wire still has voltage."
    :blackout => "All three wires are lost, and no start or transfer is under way."
    :cranking => "From the start signal until the switch is told to move. If the mains returns and the generator is then called afresh, the earlier cranking ends at that return."
    :transfer => "From the switch signal to the end of its break, if that begins within {Limit.contact.figure_in(limits)}."
    :recovery => "Voltage is back, but its strength or frequency isn't steady yet, or it's lost again before it has settled."
  }
}
