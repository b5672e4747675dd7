// An event as plain lines, for the generator's logbook or a message.
import ./entries { Entry }
import ./equipment { Finding }
import ./rules/events { Event, LossTotal }
import ./rules/tenths { nearest_tenths, tenths_that_add_up }
import ./rules/tolerance { Verdict }
import ./wording

pub fn text(entry: Entry, event: Event, findings: [Finding]) -> Text {
  var lines: List<Text> = [
    "{wording.stamp(entry.study.recording.recorded)}: {entry.headline()}",
    stages_line(event, event.is_whole(entry.study.quarters)),
  ]
  losses = losses_to_log(event)
  if not losses.is_empty() { lines.push(losses.map(wording.loss_total).join("; ")) }

  for verdict in [Verdict.dropped, :close, :unknown] {
    names = findings.filter(it => it.outcome.verdict == verdict).map(it => it.item.name)
    if not names.is_empty() { lines.push("{verdict.label}: {names.join("; ")}") }
  }

  lines += entry.study.warnings.map(wording.warning)
  lines += entry.dip_warnings.map(it => wording.dip_warning(it.item.name, it.outcome))
  lines.join("\n")
}

fn losses_to_log(event: Event) -> List<LossTotal> {
  // Losing one wire is reported separately from losing all three in the log too.
  claim if any run in event.losses { run.label is :one(_) | :two(_, _) } {
    result == event.loss_totals()
  } else {
    result.is_empty()
  }

  if event.losses.all(run => run.label is :nothing | :all_three) { [] } else { event.loss_totals() }
}

fn stages_line(event: Event, is_whole: Bool) -> Text {
  Times { stages, length } = times_of(event)
  parts = List.filled_by(stages.size, i => {
    label = event.stages[i].label.label
    "{if i == 0 { label } else { label.lower_ascii() }} {seconds(stages[i])}"
  })

  "{parts.join(", ")}. {if is_whole { "In all" } else { "In all at least" }} {seconds(length)}."
}

// In tenths of a second.
data Times { stages: List<Int>, length: Int }

fn times_of(event: Event) -> Times {
  // An event's stages add up to its length in the log too.
  claim result.stages.sum() == result.length
  claim result.length * 100 - 50 <= event.span.size() * 5 < result.length * 100 + 50
  claim result.stages.size == event.stages.size
  claim every i, run in event.stages { (result.stages[i] * 100 - run.span.size() * 5).abs() < 100 }

  Times {
    stages: tenths_that_add_up(event.stages.map(run => run.span.ms())),
    length: nearest_tenths(event.span.ms()),
  }
}

fn seconds(tenths: Int) -> Text { "{tenths / 10}.{tenths % 10} s" }
