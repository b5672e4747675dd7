// How the page puts its figures and findings into words.
import fields
import time
import ./files/recording { Stamp }
import ./rules/events { Event, LossTotal }
import ./rules/limits { Limits, standard }
import ./rules/supply { Loss, Quarter, cycle_ms }
import ./rules/tolerance { Outcome, Tolerance }
import ./rules/warnings { Warning }

pub fn duration(ms: Int) -> Text {
  if ms.abs() < 1000 { "{ms} ms" } else { seconds(ms) }
}

// Nothing is rounded away, so that the stages that are shown add up to the length that's shown.
pub fn seconds(ms: Int) -> Text {
  "{(F64(ms) / 1000.0).to_fixed(if ms % 10 == 0 { 2 } else { 3 })} s"
}

// Cursors can be placed to a tenth of a millisecond.
pub fn fine_duration(ms: F64) -> Text {
  if ms < 999.95 { "{ms.to_fixed(1)} ms" } else { "{(ms / 1000.0).to_fixed(3)} s" }
}

pub fn cycles(ms: Int) -> Text {
  if ms % cycle_ms == 0 { return (ms / cycle_ms).with_noun("cycle", "cycles") }
  "{F64(ms) / F64(cycle_ms)} cycles"
}

pub fn volts(decivolts: Int) -> Text { "{(decivolts + 5) / 10} V" }

pub fn signed_volts(decivolts: F64) -> Text {
  whole = (decivolts / 10.0).round().to_int_clamped()
  if whole < 0 { "−{-whole} V" } else if whole > 0 { "+{whole} V" } else { "0 V" }
}

pub fn hertz(centihertz: Int) -> Text { "{(F64(centihertz) / 100.0).to_fixed(2)} Hz" }

pub fn day(date: time.Date) -> Text {
  "{date.day} {time.month_names[date.month - 1].first_bytes(3)} {date.year}"
}

pub fn stamp(recorded: Stamp?) -> Text {
  known = recorded else return "No date"
  clock = known.clock_text() else return day(known.date)
  "{day(known.date)}, {clock}"
}

// A limit that someone entered is never rounded.
pub fn tolerance(limits: Tolerance) -> Text {
  time = match limits.ride_through_ms {
    ms if ms > 0 and ms % 60_000 == 0 => "{ms / 60_000} min"
    ms if ms > 0 and ms % 1000 == 0 => "{ms / 1000} s"
    ms => "{ms} ms"
  }

  "{limits.feed.label} · bears {time} under {limits.limit}%"
}

// What a field says when it refuses an entry. It's the message of the type's own `where`, so a
// range and its wording are changed in one place.
pub const refusal<T: fields.Fields>: Text = match fields.shape<T>() {
  :checked(_, some(rule)) => rule.message
  else => panic("the type has no `where` with a message")
}

pub table Limit | label: Str       | unit: Str {
  low           | "Low under"      | "V"
  high          | "High over"      | "V"
  lost          | "Lost under"     | "V"
  slowest       | "Slowest steady" | "Hz"
  fastest       | "Fastest steady" | "Hz"
  contact       | "Contact time"   | "ms"
}

pub fn Limit.number_in(self, limits: Limits) -> Text {
  match self {
    :low => "{limits.low_volts}"
    :high => "{limits.high_volts}"
    :lost => "{limits.lost_volts}"
    :slowest => "{F64(limits.slowest_steady()) / 100.0}"
    :fastest => "{F64(limits.fastest_steady()) / 100.0}"
    :contact => limits.contact_ms.with_commas()
  }
}

pub fn Limit.figure_in(self, limits: Limits) -> Text { "{@number_in(limits)} {@unit}" }

// Each limit that isn't standard, as "low under 196 V".
pub fn changed_limits(limits: Limits) -> List<Text> {
  Limit.all
    .filter(limit => limit.number_in(limits) != limit.number_in(standard))
    .map(limit => "{limit.label.lower_ascii()} {limit.figure_in(limits)}")
}

pub fn wires(loss: Loss) -> Text {
  match loss {
    :nothing => "No wire"
    :one(wire) => "{wire.label} alone"
    :two(first, second) => "{first.label} and {second.label}"
    :all_three => "All three"
  }
}

pub fn loss_total(total: LossTotal) -> Text { "{wires(total.loss)} lost for {duration(total.ms)}" }

pub fn warning(found: Warning) -> Text {
  worst = match found.trouble {
    :overvoltage(wire) => "Overvoltage: {wire.label} reached {volts(found.worst)}"
    :frequency => "Frequency out of range: it reached {hertz(found.worst)}"
  }

  "{worst}, from {seconds(found.from_ms)}, for {duration(found.ms)} in all."
}

pub fn dip_warning(name: Str, outcome: Outcome) -> Text {
  Outcome { verdict, dip } = outcome
  "{name}: {verdict.label.lower_ascii()}. The longest dip outside any event began at {seconds(dip.from_ms())}, and lasted {duration(dip.ms())}."
}

pub fn headline(event: Event, quarters: [Quarter]) -> Text {
  if event.is_switch_then_cut() { return "Switched, then a power cut" }
  match (cause(event), event.ending(quarters)) {
    (some(cause), :to_generator) => "{cause}, generator took over"
    (some(cause), :to_mains) => "{cause}, mains took over"
    (some(cause), :same_source) => "{cause}, no changeover"
    (some(cause), :unsettled) => "{cause}, unfinished"
    (none, :to_generator) => "Switched to the generator"
    (none, :to_mains) => "Switched back to the mains"
    (none, _) => "Switched, unfinished"
  }
}

// What went wrong before the switch moved, if anything did. The switch's own break isn't a cause.
fn cause(event: Event) -> Text? {
  switched_at = event.before_switch().to
  if switched_at == event.span.from { return none }
  losses = event.losses.filter(run => run.label != :nothing and run.span.from < switched_at)
  if losses.any(run => run.label == :all_three) { return "Power cut" }
  longest = losses.max_by(run => run.span.size()) else return "Sag"
  "{wires(longest.label)} lost"
}
