// Compares a capture's dips with what a piece of equipment can ride through.
import json { Json }
import ./events { Event }
import ./gaps { is_short_gap, longest_short_gap }
import ./runs { Span }
import ./supply { Decivolts, Quarter, Wire, cycle_ms, nominal_decivolts, quarters_per_cycle }

// A limit may be over what the site calls low, so a dip under it may reach outside an event.
pub type Percent = Int where 10 <= it <= 90, "Enter a whole number from 10 to 90."
pub type RideThrough = Int where 0 <= it <= 3_600_000, "Enter a whole number from 0 to 3,600,000."

pub table Feed | label: Str {
  l1           | "L1"
  l2           | "L2"
  l3           | "L3"
  three_phase  | "All three"
}

// It drops out if its supply stays below `limit` for longer than `ride_through_ms`.
pub data Tolerance { feed: Feed, limit: Percent, ride_through_ms: RideThrough }
pub Tolerance is Json

// A three-phase load needs every wire, so it goes by the weakest.
pub fn Feed.strength(self, quarter: Quarter) -> Decivolts {
  claim every wire: Wire {
    if @includes(wire) { result <= quarter.on(wire) }
  }

  claim any wire: Wire { @includes(wire) and result == quarter.on(wire) }

  match self {
    :l1 => quarter.l1
    :l2 => quarter.l2
    :l3 => quarter.l3
    :three_phase => quarter.weakest()
  }
}

spec fn Feed.includes(self, wire: Wire) -> Bool {
  self == :three_phase or (self, wire) is (:l1, :l1) | (:l2, :l2) | (:l3, :l3)
}

pub fn decivolts_at(limit: Percent) -> Int { limit * nominal_decivolts / 100 }

// The feed is below the limit at both ends, and is never back for a whole cycle between them.
spec fn is_one_dip(quarters: [Quarter], from: Int, to: Int, feed: Feed, limit: Percent) -> Bool {
  from < to
    and is_below(quarters[from], feed, limit)
    and is_below(quarters[to - 1], feed, limit)
    and every at in from + 1..to - 4 { not is_back_for_a_cycle(quarters, at, feed, limit) }
}

// Four quarters are a cycle, unless they're a whole gap and the waves show that it was shorter.
spec fn is_back_for_a_cycle(quarters: [Quarter], at: Int, feed: Feed, limit: Percent) -> Bool {
  is_short = quarters[at].begins_short_gap
    and is_below(quarters[at - 1], feed, limit)
    and is_below(quarters[at + 4], feed, limit)
  not is_short and every near in at..at + 4 { not is_below(quarters[near], feed, limit) }
}

spec fn is_below(quarter: Quarter, feed: Feed, limit: Percent) -> Bool {
  feed.strength(quarter) < limit * 23
}

// The dips under the limit that are at least partly in the event, in order. Each is whole.
fn dips_of(quarters: [Quarter], event: Span, feed: Feed, limit: Percent) -> List<Span> {
  require event.to <= quarters.size
  claim every dip in result {
    is_one_dip(quarters, dip.from, dip.to, feed, limit) and dip.overlaps(event)
  }

  claim every from in 0..event.to {
    every to in event.from + 1..=quarters.size {
      if is_one_dip(quarters, from, to, feed, limit) { is_in_one_of(result, from, to) }
    }
  }

  dips_within(quarters, reach_of(quarters, event, feed, limit), feed, limit)
    .filter(dip => dip.overlaps(event))
}

spec fn is_in_one_of(dips: [Span], from: Int, to: Int) -> Bool {
  any dip in dips { dip.from <= from and to <= dip.to }
}

// The event, widened until no dip under the limit can cross either end.
pub fn reach_of(quarters: [Quarter], event: Span, feed: Feed, limit: Percent) -> Span {
  require event.to <= quarters.size
  claim result.from <= event.from and event.to <= result.to <= quarters.size
  claim every at in max(result.from - 5, 0)..result.from { not is_below(quarters[at], feed, limit) }
  claim every at in result.to..min(result.to + 5, quarters.size) {
    not is_below(quarters[at], feed, limit)
  }

  var from = event.from, to = event.to
  for at in reverse 0..event.from {
    if from - at > longest_short_gap + 1 { break }
    if feed.strength(quarters[at]) < decivolts_at(limit) { from = at }
  }

  for at in event.to..quarters.size {
    if at - to > longest_short_gap { break }
    if feed.strength(quarters[at]) < decivolts_at(limit) { to = at + 1 }
  }

  Span { from, to }
}

// The dips under the limit, gaps included, as far as they're in the span.
fn dips_within(quarters: [Quarter], span: Span, feed: Feed, limit: Percent) -> List<Span> {
  require span.to <= quarters.size
  claim every dip in result {
    span.from <= dip.from
      and dip.to <= span.to
      and is_one_dip(quarters, dip.from, dip.to, feed, limit)
  }

  claim every from in span.from..span.to {
    every to in from..=span.to {
      if is_one_dip(quarters, from, to, feed, limit) { is_in_one_of(result, from, to) }
    }
  }

  claim every dip in result {
    every other in result { dip == other or not dip.overlaps(other) }
  }

  var dips = List<Span>()
  var latest = Span { from: span.from, to: span.from }
  for at in span.from..span.to {
    invariant span.from <= latest.from and latest.to <= at
    invariant if latest.size() == 0 {
      dips.is_empty() and latest.from == span.from
    } else {
      is_one_dip(quarters, latest.from, latest.to, feed, limit)
    }

    invariant every since in latest.to..at { not is_below(quarters[since], feed, limit) }
    invariant every dip in dips {
      span.from <= dip.from
        and dip.to <= latest.from
        and is_one_dip(quarters, dip.from, dip.to, feed, limit)
    }

    // A whole cycle parts the latest dip from any earlier one.
    invariant (every before in span.from..latest.from {
      not is_below(quarters[before], feed, limit)
    })
      or latest.from - 4 > span.from and is_back_for_a_cycle(quarters, latest.from - 4, feed, limit)
    invariant every from in span.from..latest.from {
      every to in from..=latest.from {
        if is_one_dip(quarters, from, to, feed, limit) { is_in_one_of(dips, from, to) }
      }
    }

    if feed.strength(quarters[at]) >= decivolts_at(limit) { continue }
    if latest.size() > 0 and is_short_gap(quarters, latest.to, at) {
      latest.to = at + 1
    } else {
      if latest.size() > 0 { dips.push(latest) }
      latest = Span { from: at, to: at + 1 }
    }
  }

  if latest.size() > 0 { dips.push(latest) }
  dips
}

// The longest dip that's at least partly in the event. It's empty if there's none.
pub fn longest_dip(quarters: [Quarter], event: Span, feed: Feed, limit: Percent) -> Span {
  require event.to <= quarters.size
  claim result.size() == 0
    or is_one_dip(quarters, result.from, result.to, feed, limit) and result.overlaps(event)
  claim every from in 0..event.to {
    every to in event.from + 1..=quarters.size {
      if is_one_dip(quarters, from, to, feed, limit) { to - from <= result.size() }
    }
  }

  longest_of(dips_of(quarters, event, feed, limit))
}

// Of two that are as long, it's the first.
fn longest_of(dips: [Span]) -> Span { dips.min_by(dip => -dip.size()) else Span { from: 0, to: 0 } }

pub table Verdict | label: Str {
  dropped         | "Probably dropped out"
  close           | "Too close to call"
  unknown         | "Capture too short"
  held            | "Rode through"
}

pub data Outcome { verdict: Verdict, dip: Span }

pub fn Tolerance.judge(self, quarters: [Quarter], event: Span) -> Outcome {
  require event.to <= quarters.size
  claim result.dip == longest_dip(quarters, event, @feed, @limit)

  // Nothing rides through dips that are under a cycle apart, and together span as long as it bears.
  claim every from in 0..event.to {
    every to in event.from + 1..=quarters.size {
      if result.verdict == :held and is_one_dip(quarters, from, to, @feed, @limit) {
        (to - from) * 5 < @ride_through_ms
      }
    }
  }

  spec is_cut_off = any from in 0..event.to {
    any to in event.from + 1..=quarters.size {
      (from < 4 or to > quarters.size - 4) and is_one_dip(quarters, from, to, @feed, @limit)
    }
  }

  claim follows_from_its_dip(result, self, is_cut_off)

  @outcome_of(dips_of(quarters, event, @feed, @limit), quarters.size)
}

// Judges the dips that touch no event, by the same rules.
pub fn Tolerance.judge_outside(self, quarters: [Quarter], events: [Event]) -> Outcome {
  claim result.dip.size() == 0 or is_stray(quarters, result.dip.from, result.dip.to, self, events)
  claim every from in 0..quarters.size {
    every to in from..=quarters.size {
      if is_stray(quarters, from, to, self, events) { to - from <= result.dip.size() }
    }
  }

  spec is_cut_off = any from in 0..quarters.size {
    any to in from..=quarters.size {
      (from < 4 or to > quarters.size - 4) and is_stray(quarters, from, to, self, events)
    }
  }

  claim follows_from_its_dip(result, self, is_cut_off)

  dips = dips_within(quarters, Span { from: 0, to: quarters.size }, @feed, @limit)
  strays = dips.filter(dip => not events.any(event => dip.overlaps(event.span)))
  @outcome_of(strays, quarters.size)
}

// What drops out in any part of a capture does so in an event or outside them, wherever those are.
pub proof fn no_dropout_is_hidden(
  tolerance: Tolerance,
  quarters: [Quarter],
  part: Span,
  events: [Event],
) {
  require part.to <= quarters.size and every event in events { event.span.to <= quarters.size }
  claim if tolerance.judge(quarters, part).verdict == :dropped {
    tolerance.judge_outside(quarters, events).verdict == :dropped
      or any event in events { tolerance.judge(quarters, event.span).verdict == :dropped }
  }

  dip = tolerance.judge(quarters, part).dip
  prove dip.size() == 0
    or is_stray(quarters, dip.from, dip.to, tolerance, events)
    or any event in events {
      tolerance.judge(quarters, event.span).dip.size() >= dip.size()
    }
}

// It's a dip, and no dip that holds it is even partly in an event.
spec fn is_stray(
  quarters: [Quarter],
  from: Int,
  to: Int,
  tolerance: Tolerance,
  events: [Event],
) -> Bool {
  is_one_dip(quarters, from, to, tolerance.feed, tolerance.limit) and every first in 0..=from {
    every end in to..=quarters.size {
      if is_one_dip(quarters, first, end, tolerance.feed, tolerance.limit) {
        every event in events { end <= event.span.from or event.span.to <= first }
      }
    }
  }
}

// Nothing rides through a dip whose start or end wasn't captured. Otherwise, a cycle to spare is
// enough.
spec fn follows_from_its_dip(outcome: Outcome, tolerance: Tolerance, is_cut_off: Bool) -> Bool {
  ms = outcome.dip.size() * 5
  (outcome.verdict == :dropped) == (ms > tolerance.ride_through_ms + 20)
    and (outcome.verdict == :held)
      == (not is_cut_off and (ms == 0 or ms + 20 < tolerance.ride_through_ms))
    and (outcome.verdict == :unknown) == (is_cut_off and outcome.verdict != :dropped)
}

fn Tolerance.outcome_of(self, dips: [Span], quarter_count: Size) -> Outcome {
  dip = longest_of(dips)

  // A dip that ends within a cycle of the limit could have gone either way.
  margin = dip.ms() - @ride_through_ms
  verdict: Verdict = if margin > cycle_ms {
    :dropped
  } else if dips.any(it => runs_off_the_capture(it, quarter_count)) {
    :unknown
  } else if dip.size() > 0 and margin >= -cycle_ms {
    :close
  } else {
    :held
  }

  Outcome { verdict, dip }
}

// Nobody can say how long a dip lasted if the recorder started or stopped during it. That may have
// been in a gap, unless a whole cycle was captured on that side.
fn runs_off_the_capture(dip: Span, quarter_count: Size) -> Bool {
  dip.from < quarters_per_cycle or dip.to > quarter_count - quarters_per_cycle
}

// When the equipment's ride-through ran out, in milliseconds from the start of the capture. That
// may be in an earlier dip than the longest, or before the event.
pub fn Tolerance.drops_at_ms(self, quarters: [Quarter], event: Span) -> Int? {
  dips = dips_of(quarters, event, @feed, @limit)
  fatal = try dips.first_where(dip => dip.ms() > @ride_through_ms + cycle_ms)
  fatal.from_ms() + @ride_through_ms
}
