// The form for the limits that my captures are judged by.
import icons { Icon }
import widgets/dialog
import ../library
import ../rules/limits {
  ContactMs, FastHertz, HighVolts, Limits, LostVolts, LowVolts, SlowHertz, standard,
}
import ../wording { Limit, refusal }

var is_open = false

pub fn open() { @is_open = true }

pub view LimitsButton() {
  <button class="small" on.click={open()}>
    <Icon name={icons.sliders_horizontal}/>"Site limits"
  </button>
}

// It's drawn once for the whole page, since saving may take away whatever opened it.
pub view LimitsDialog() {
  if @is_open {
    <dialog.Dialog class="limits" aria-label="Site limits" on.close={@is_open = false}>
      <LimitsForm before={library.site_limits} on.close={@is_open = false}/>
    </dialog.Dialog>
  }
}

view LimitsForm(before: Limits, on.close) {
  var low: LowVolts? = before.low_volts
  var high: HighVolts? = before.high_volts
  var lost: LostVolts? = before.lost_volts
  var slowest: SlowHertz? = before.slowest_hertz
  var fastest: FastHertz? = before.fastest_hertz
  var contact: ContactMs? = before.contact_ms

  fn save_entries() {
    save(Limits {
      low_volts: @low else return,
      high_volts: @high else return,
      lost_volts: @lost else return,
      slowest_hertz: @slowest else return,
      fastest_hertz: @fastest else return,
      contact_ms: @contact else return,
    })
  }

  fn save(limits: Limits) {
    library.set_limits(limits)
    on.close()
  }

  <form on.submit={save_entries()}>
    <h2>"Site limits"</h2>
    <p class="footnote">
      "Saving judges all of your captures afresh. The sample tower keeps the standard limits."
    </p>
    <div class="fields">
      <Field limit={:low} is_refused={@low is none}>
        <input id="low" required autofocus inputmode="numeric" value={edit @low}/>
      </Field>
      <Field limit={:high} is_refused={@high is none}>
        <input id="high" required inputmode="numeric" value={edit @high}/>
      </Field>
      <Field limit={:lost} is_refused={@lost is none}>
        <input id="lost" required inputmode="numeric" value={edit @lost}/>
      </Field>
      <Field limit={:slowest} is_refused={@slowest is none}>
        <input id="slowest" required inputmode="decimal" value={edit @slowest}/>
      </Field>
      <Field limit={:fastest} is_refused={@fastest is none}>
        <input id="fastest" required inputmode="decimal" value={edit @fastest}/>
      </Field>
      <Field limit={:contact} is_refused={@contact is none}>
        <input id="contact" required inputmode="numeric" value={edit @contact}/>
      </Field>
    </div>
    <footer>
      <button type="button" class="ghost" on.click={save(standard)}>"Back to standard"</button>
      <button type="button" on.click={on.close()}>"Cancel"</button>
      <button class="primary">"Save"</button>
    </footer>
  </form>
}

view Field(limit: Limit, is_refused: Bool, children: view()) {
  <label>
    "{limit.label}, in {limit.unit}"
    children()
    if is_refused { <small class="danger">{refusal_of(limit)}</small> }
    <small>"{purpose(limit)} The standard is {limit.figure_in(standard)}."</small>
  </label>
}

table purpose(limit: Limit) -> Str {
  :low     => "A wire under this begins an event, and keeps it from ending."
  :high    => "A wire over this gets a warning, and keeps an event from ending."
  :lost    => "A wire under this is listed as lost, and not just as sagging."
  :slowest => "A slower supply hasn't recovered, and gets a warning outside an event."
  :fastest => "A faster supply hasn't recovered, and gets a warning outside an event."
  :contact => "A break that begins this soon after the switch signal is the switch's own, and no power cut."
}

table refusal_of(limit: Limit) -> Text {
  :low     => refusal<LowVolts>
  :high    => refusal<HighVolts>
  :lost    => refusal<LostVolts>
  :slowest => refusal<SlowHertz>
  :fastest => refusal<FastHertz>
  :contact => refusal<ContactMs>
}
