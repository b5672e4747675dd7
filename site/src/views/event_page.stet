// Everything about the event that's open.
import ../entries { DipWarning, Entry }
import ../equipment { Finding, Item }
import ../library
import ../rules/events { Event }
import ../rules/runs { Span }
import ../rules/stages { Stage, is_started_early }
import ../rules/supply { quarter_ms }
import ../scope/focus { Focus }
import ../wording
import ./capture_actions { CaptureActions }
import ./dropouts { Dropouts }
import ./equipment_form { EquipmentForm }
import ./limits_form
import ./log_button { LogButton }
import ./scope { Scope }
import ./timeline { Timeline }

pub view EventPage(entry: Entry) {
  var focus = Focus(entry.study.recording.capture.ms(), entry.event?.span)
  live recording = entry.study.recording
  live changed_limits = wording.changed_limits(entry.study.limits)
  live findings = equipment.findings(entry, equipment.items)

  fn inspect(span: Span) {
    @focus.inspect(span)
    Window.scroll_into_view("scope")
  }

  <header class="event-heading">
    <hgroup>
      <h2>{entry.headline()}</h2>
      <p>"{wording.stamp(@recording.recorded)} · {@recording.name}"</p>
      if not @changed_limits.is_empty() {
        <p id="changed-limits">"By this site's limits: {@changed_limits.join(", ")}"</p>
      }
    </hgroup>
    <CaptureActions study={entry.study.value}/>
  </header>
  <Cautions entry={entry}/>
  if entry.event is some(event) {
    <Figures entry={entry} event={event} findings={@findings}/>
  }
  <Scope entry={entry} focus={edit @focus}/>
  if entry.event is some(event) {
    <Timeline
      quarters={entry.study.quarters}
      event={event}
      limits={entry.study.limits}
      on.inspect={inspect(value)}
    >
      <LogButton entry={entry} event={event} findings={@findings}/>
    </Timeline>
    <Dropouts
      quarters={entry.study.quarters}
      event={event.span}
      findings={@findings}
      has_warning={not entry.study.warnings.is_empty()}
      on.inspect={inspect(value)}
    />
  }
}

view Cautions(entry: Entry) {
  live quarters = entry.study.quarters

  for i, warning in entry.study.warnings key i {
    <p class="alert danger">{wording.warning(warning)}</p>
  }
  <DipWarnings warnings={entry.dip_warnings}/>
  if not @quarters.any(quarter => quarter.is_steady(entry.study.limits)) {
    <p class="alert warning">
      "This capture is never near 230 V and 50 Hz. Check that it holds instantaneous volts, from each wire to neutral."
    </p>
  }

  event = entry.event else return

  if event.span.from == 0 {
    <RunsOff>"The capture begins during this event, so its start is missing."</RunsOff>
  }
  if is_started_early(@quarters, event.span) {
    <p class="alert warning">
      "The generator was told to start before the {if event.span.from == 0 { "capture" } else { "event" }}, so part of its cranking is missing. This changeover is left out of the trend."
    </p>
  }
  if event.recovers_before_transfer() {
    <p class="alert warning">
      "The supply came back between two losses before the switch moved, so this changeover is left out of the trend."
    </p>
  }
  if event.span.to == @quarters.size {
    <RunsOff>
      "The capture ends before a whole second of steady supply, so this event may have gone on."
    </RunsOff>
  }
}

// A capture with no event has no list of equipment, so each warning has its own way to the form.
view DipWarnings(warnings: [DipWarning]) {
  var editing: Item? = none

  for i, warning in warnings key i {
    <p class="alert danger">
      <span>
        "{wording.dip_warning(warning.item.name, warning.outcome)} "
        <button
          class="link"
          aria-label="Edit the tolerance of {warning.item.name}"
          on.click={@editing = warning.item}
        >
          "Edit the tolerance"
        </button>
      </span>
    </p>
  }
  if @editing is some(item) {
    <EquipmentForm key={item.id} item={item} on.close={@editing = none}/>
  }
}

// An event also runs off its capture if the site's usual supply is outside the limits.
view RunsOff(children: view()) {
  <p class="alert warning">
    <span>
      children()
      if library.shelf == :own {
        " If that's this site's usual supply, "
        <button class="link" on.click={limits_form.open()}>"change the site limits"</button>
        "."
      }
    </span>
  </p>
}

view Figures(entry: Entry, event: Event, findings: [Finding]) {
  live uncertain = equipment.count_uncertain(findings)
  live longest = Stage.all.max_by(stage => event.quarters_in(stage)) else Stage.sag
  live partial = event.loss_totals().filter(total => total.loss != :all_three)

  <dl class="figures">
    <Figure label="Length" note={wording.cycles(event.span.ms())}>
      if not event.is_whole(entry.study.quarters) { "≥ " }
      {wording.duration(event.span.ms())}
    </Figure>
    <Figure label="Longest stage" note={@longest.label}>
      {wording.duration(event.quarters_in(@longest) * quarter_ms)}
    </Figure>
    <Figure label="All three wires lost" note="Each under {entry.study.limits.lost_volts} V">
      {duration_or_never(event.ms_without(:all_three))}
    </Figure>
    <Figure
      label="One or two wires lost"
      note={@partial.map(total => wording.wires(total.loss)).join(", ")}
    >
      {duration_or_never(@partial.sum(total => total.ms))}
    </Figure>
    if not findings.is_empty() {
      <Figure
        label="Probably dropped out"
        note={if @uncertain > 0 { "{@uncertain} more uncertain" } else { "" }}
      >
        "{equipment.count_dropped(findings)} of {findings.size}"
      </Figure>
    }
  </dl>
}

view Figure(label: Str, note: Str, children: view()) {
  <div><dt>{label}</dt><dd class="value">children()</dd><dd class="note">{note}</dd></div>
}

fn duration_or_never(ms: Int) -> Text {
  if ms == 0 { "Never" } else { wording.duration(ms) }
}
