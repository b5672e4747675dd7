// Says which stage of a changeover is getting slower.
import ./events { Event }
import ./stages { Stage, is_started_early }
import ./supply { Quarter }

pub const fewest_to_compare = 4

// An end of a stage may be out by a cycle, so a change of two cycles is noise.
const noise_ms = 40

// Only like is compared with like: a cut of all three wires, captured whole, in which the generator
// was started and took over. When one wire is lost there's no blackout, and the wait is all in the
// sag. After an early start, part of the cranking is missing. After a return of the mains, the
// stages are those of two cuts.
pub fn is_comparable(event: Event, quarters: [Quarter]) -> Bool {
  claim not (result and event.is_switch_then_cut())

  // In what's compared, nothing recovers until the switch has moved.
  claim every i, run in event.stages {
    if result and run.label == :recovery {
      any earlier in 0..i { event.stages[earlier].label == :transfer }
    }
  }

  switched_at = event.before_switch().to
  event.is_whole(quarters)
    and event.ending(quarters) == :to_generator
    and event.stages.first_where(run => run.label is :cranking | :transfer)?.label == :cranking
    and not is_started_early(quarters, event.span)
    and not event.recovers_before_transfer()
    and event.losses.any(run => run.label == :all_three and run.span.from < switched_at)
}

pub table Direction | label: Str {
  slower            | "Slower"
  level             | "No clear change"
  faster            | "Faster"
}

// A stage's usual length in the earlier half of the changeovers, and in the later half.
pub data Drift { earlier_ms: Int, later_ms: Int }

pub fn Drift.change_ms(self) -> Int { @later_ms - @earlier_ms }

pub fn Drift.direction(self) -> Direction {
  claim (result == :slower) == (@later_ms > @earlier_ms + 40 and @later_ms * 10 > @earlier_ms * 11)
  claim (result == :faster) == (@later_ms < @earlier_ms - 40 and @later_ms * 10 < @earlier_ms * 9)

  change = @change_ms()
  if change.abs() <= noise_ms or change.abs() * 10 <= @earlier_ms { return :level }
  if change > 0 { :slower } else { :faster }
}

// The lengths are oldest first. With an odd number, the middle one belongs to neither half.
pub fn drift_of(lengths_ms: [Size]) -> Drift? {
  claim (result is none) == (lengths_ms.size < 4)
  claim if result is some(drift) {
    is_median(drift.earlier_ms, lengths_ms[..lengths_ms.size / 2])
      and is_median(drift.later_ms, lengths_ms[(lengths_ms.size + 1) / 2..])
  }

  if lengths_ms.size < fewest_to_compare { return none }
  half = lengths_ms.size / 2
  Drift {
    earlier_ms: median(lengths_ms[..half]),
    later_ms: median(lengths_ms[lengths_ms.size - half..]),
  }
}

// A median isn't moved by one bad morning, as a mean would be.
fn median(values: [Size]) -> Int {
  require values.size > 0
  claim is_median(result, values)

  sorted = values.sorted()
  (sorted[(sorted.size - 1) / 2] + sorted[sorted.size / 2]) / 2
}

// No more than half of the values are under it, and no more than half are over it.
spec fn is_median(middle: Int, values: [Size]) -> Bool {
  values.count(value => value < middle) * 2 <= values.size
    and values.count(value => value > middle) * 2 <= values.size
}

pub data StageDrift { stage: Stage, drift: Drift }

// The stages that are getting slower, beginning with the one that has lost the most time.
pub fn slowing(drifts: [StageDrift]) -> List<StageDrift> {
  claim is_permutation(result, drifts.filter(it => it.drift.direction() == :slower))
  claim every it in result { it.drift.later_ms > it.drift.earlier_ms + 40 }
  claim every i in 1..result.size {
    result[i - 1].drift.change_ms() >= result[i].drift.change_ms()
  }

  drifts.filter(it => it.drift.direction() == :slower).sorted_by(it => -it.drift.change_ms())
}
