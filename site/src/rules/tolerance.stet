// Compares an event's dips with what a piece of equipment can ride through.
import json { Json }
import ./runs { Span }
import ./supply { Decivolts, Quarter, Wire, cycle_ms, nominal_decivolts, quarters_per_cycle }

// An event begins under 90%, so no dip that a limit in this range cares about is outside one.
pub type Percent = Int where 10 <= it <= 90, "Enter a whole number from 10 to 90."
pub type RideThrough = Int where 0 <= it <= 3_600_000, "Enter a whole number from 0 to 3,600,000."

pub table Feed | label: Str {
  l1           | "L1"
  l2           | "L2"
  l3           | "L3"
  three_phase  | "All three"
}

// It drops out if its supply stays below `limit` for longer than `ride_through_ms`.
pub data Tolerance { feed: Feed, limit: Percent, ride_through_ms: RideThrough }
pub Tolerance is Json

// A three-phase load needs every wire, so it goes by the weakest.
pub fn Feed.strength(self, quarter: Quarter) -> Decivolts {
  claim every wire: Wire {
    if @includes(wire) { result <= quarter.on(wire) }
  }

  claim any wire: Wire { @includes(wire) and result == quarter.on(wire) }

  match self {
    :l1 => quarter.l1
    :l2 => quarter.l2
    :l3 => quarter.l3
    :three_phase => quarter.weakest()
  }
}

spec fn Feed.includes(self, wire: Wire) -> Bool {
  self == :three_phase or (self, wire) is (:l1, :l1) | (:l2, :l2) | (:l3, :l3)
}

pub fn decivolts_at(limit: Percent) -> Int { limit * nominal_decivolts / 100 }

// The feed is below the limit at both ends, and is never back for a whole cycle between them.
spec fn is_one_dip(quarters: [Quarter], from: Int, to: Int, feed: Feed, limit: Percent) -> Bool {
  from < to
    and is_below(quarters[from], feed, limit)
    and is_below(quarters[to - 1], feed, limit)
    and every at in from + 1..to - 4 { not is_back_for_a_cycle(quarters, at, feed, limit) }
}

// Four quarters are a cycle, unless they're a whole gap and the waves show that it was shorter.
spec fn is_back_for_a_cycle(quarters: [Quarter], at: Int, feed: Feed, limit: Percent) -> Bool {
  is_short = quarters[at].begins_short_gap
    and is_below(quarters[at - 1], feed, limit)
    and is_below(quarters[at + 4], feed, limit)
  not is_short and every near in at..at + 4 { not is_below(quarters[near], feed, limit) }
}

spec fn is_below(quarter: Quarter, feed: Feed, limit: Percent) -> Bool {
  feed.strength(quarter) < limit * 23
}

// The event's longest dip under the limit, gaps included. It's empty if there's none.
pub fn longest_dip(quarters: [Quarter], event: Span, feed: Feed, limit: Percent) -> Span {
  require event.to <= quarters.size
  claim event.from <= result.from and result.to <= event.to
  claim result.size() == 0 or is_one_dip(quarters, result.from, result.to, feed, limit)
  claim every from in event.from..event.to {
    every to in from..=event.to {
      if is_one_dip(quarters, from, to, feed, limit) { to - from <= result.size() }
    }
  }

  var latest = Span { from: event.from, to: event.from }
  var longest = latest
  for at in event.from..event.to {
    invariant latest.size() == 0 or is_one_dip(quarters, latest.from, latest.to, feed, limit)
    invariant every since in latest.to..at { not is_below(quarters[since], feed, limit) }

    // A whole cycle parts the latest dip from any earlier one.
    invariant (every before in event.from..latest.from {
      not is_below(quarters[before], feed, limit)
    })
      or latest.from - 4 > event.from
        and is_back_for_a_cycle(quarters, latest.from - 4, feed, limit)
    invariant every from in event.from..at {
      every to in from..=at {
        if is_one_dip(quarters, from, to, feed, limit) { to - from <= longest.size() }
      }
    }

    if feed.strength(quarters[at]) >= decivolts_at(limit) { continue }
    latest = dip_through(quarters, latest, at)
    if latest.size() > longest.size() { longest = latest }
  }

  longest
}

// The dip that the low quarter at `at` belongs to. No power supply refills in a moment, so that's
// still the latest one, unless the supply has been back for a whole cycle.
fn dip_through(quarters: [Quarter], latest: Span, at: Size) -> Span {
  require latest.to <= at < quarters.size

  gap = at - latest.to
  is_short =
    gap < quarters_per_cycle or gap == quarters_per_cycle and quarters[latest.to].begins_short_gap
  Span { from: if latest.size() > 0 and is_short { latest.from } else { at }, to: at + 1 }
}

pub table Verdict | label: Str {
  dropped         | "Probably dropped out"
  close           | "Too close to call"
  unknown         | "Capture too short"
  held            | "Rode through"
}

pub data Outcome { verdict: Verdict, dip: Span }

pub fn Tolerance.judge(self, quarters: [Quarter], event: Span) -> Outcome {
  require event.to <= quarters.size
  claim result.dip == longest_dip(quarters, event, @feed, @limit)
  claim (result.verdict == :dropped) == (result.dip.size() * 5 > @ride_through_ms + 20)

  // Nothing rides through dips that are under a cycle apart, and together span as long as it bears.
  claim every from in event.from..event.to {
    every to in from + 1..=event.to {
      if result.verdict == :held and is_one_dip(quarters, from, to, @feed, @limit) {
        (to - from) * 5 < @ride_through_ms
      }
    }
  }

  // Nor through one whose start or end wasn't captured. Otherwise, a cycle to spare is enough.
  spec is_cut_off = any at in event.from..event.to {
    (at < 4 or at >= quarters.size - 4) and is_below(quarters[at], @feed, @limit)
  }

  claim (result.verdict == :held)
    == (not is_cut_off
      and (result.dip.size() == 0 or result.dip.size() * 5 + 20 < @ride_through_ms))
  claim (result.verdict == :unknown) == (is_cut_off and result.verdict != :dropped)

  dip = longest_dip(quarters, event, @feed, @limit)

  // A dip that ends within a cycle of the limit could have gone either way.
  margin = dip.ms() - @ride_through_ms
  verdict: Verdict = if margin > cycle_ms {
    :dropped
  } else if @dips_off_the_capture(quarters, event) {
    :unknown
  } else if dip.size() > 0 and margin >= -cycle_ms {
    :close
  } else {
    :held
  }

  Outcome { verdict, dip }
}

// Nobody can say how long a dip lasted if the recorder started or stopped during it. That may have
// been in a gap, unless a whole cycle was captured on that side.
fn Tolerance.dips_off_the_capture(self, quarters: [Quarter], event: Span) -> Bool {
  for at in event.from..event.to {
    is_near_an_end = at < quarters_per_cycle or at >= quarters.size - quarters_per_cycle
    if is_near_an_end and @is_starved(quarters[at]) { return true }
  }

  false
}

fn Tolerance.is_starved(self, quarter: Quarter) -> Bool {
  @feed.strength(quarter) < decivolts_at(@limit)
}

// When the equipment's ride-through ran out, in milliseconds from the start of the capture. That
// may be in an earlier dip than the longest.
pub fn Tolerance.drops_at_ms(self, quarters: [Quarter], event: Span) -> Int? {
  var dip = Span { from: event.from, to: event.from }
  for at in event.from..event.to {
    if not @is_starved(quarters[at]) { continue }
    dip = dip_through(quarters, dip, at)
    if dip.ms() > @ride_through_ms + cycle_ms { return dip.from_ms() + @ride_through_ms }
  }

  none
}
