// Compares an event's dips with what a piece of equipment can ride through.
import json { Json }
import ./runs { Span }
import ./supply { Decivolts, Quarter, Wire, cycle_ms, nominal_decivolts, quarter_ms }

// An event begins under 90%, so no dip that a limit in this range cares about is outside one.
pub type Percent = Int where 10 <= it <= 90, "Enter a whole number from 10 to 90."
pub type RideThrough = Int where 0 <= it <= 3_600_000, "Enter a whole number from 0 to 3,600,000."

pub table Feed | label: Str {
  l1           | "L1"
  l2           | "L2"
  l3           | "L3"
  three_phase  | "All three"
}

// It drops out if its supply stays below `limit` for longer than `ride_through_ms`.
pub data Tolerance { feed: Feed, limit: Percent, ride_through_ms: RideThrough }
pub Tolerance is Json

// A three-phase load needs every wire, so it goes by the weakest.
pub fn Feed.strength(self, quarter: Quarter) -> Decivolts {
  claim every wire: Wire {
    if @includes(wire) { result <= quarter.on(wire) }
  }

  claim any wire: Wire { @includes(wire) and result == quarter.on(wire) }

  match self {
    :l1 => quarter.l1
    :l2 => quarter.l2
    :l3 => quarter.l3
    :three_phase => quarter.weakest()
  }
}

spec fn Feed.includes(self, wire: Wire) -> Bool {
  self == :three_phase or (self, wire) is (:l1, :l1) | (:l2, :l2) | (:l3, :l3)
}

pub fn decivolts_at(limit: Percent) -> Int { limit * nominal_decivolts / 100 }

spec fn stays_below(quarters: [Quarter], from: Int, to: Int, feed: Feed, limit: Percent) -> Bool {
  every at in from..to { feed.strength(quarters[at]) < limit * 23 }
}

// The feed is below the limit at both ends, and is never back for a whole cycle between them.
spec fn is_one_dip(quarters: [Quarter], from: Int, to: Int, feed: Feed, limit: Percent) -> Bool {
  from < to
    and is_below(quarters[from], feed, limit)
    and is_below(quarters[to - 1], feed, limit)
    and every at in from..to - 3 {
      any near in at..at + 4 { is_below(quarters[near], feed, limit) }
    }
}

spec fn is_below(quarter: Quarter, feed: Feed, limit: Percent) -> Bool {
  feed.strength(quarter) < limit * 23
}

// The longest unbroken stretch of the event in which the feed is below the limit. It may be empty.
pub fn longest_dip(quarters: [Quarter], event: Span, feed: Feed, limit: Percent) -> Span {
  require event.to <= quarters.size
  claim event.from <= result.from and result.to <= event.to
  claim stays_below(quarters, result.from, result.to, feed, limit)
  claim every from in event.from..event.to {
    every to in from..=event.to {
      if stays_below(quarters, from, to, feed, limit) { to - from <= result.size() }
    }
  }

  var longest = Span { from: event.from, to: event.from }
  var began = event.from
  for at in event.from..event.to {
    invariant event.from <= began <= at and at - began <= longest.size()
    invariant began == event.from or feed.strength(quarters[began - 1]) >= limit * 23

    if feed.strength(quarters[at]) >= decivolts_at(limit) {
      began = at + 1
    } else if at + 1 - began > longest.size() {
      longest = Span { from: began, to: at + 1 }
    }
  }

  longest
}

pub table Verdict | label: Str {
  dropped         | "Probably dropped out"
  close           | "Too close to call"
  unknown         | "Capture too short"
  held            | "Rode through"
}

pub data Outcome { verdict: Verdict, dip: Span }

pub fn Tolerance.judge(self, quarters: [Quarter], event: Span) -> Outcome {
  require event.to <= quarters.size
  claim result.dip == longest_dip(quarters, event, @feed, @limit)
  claim (result.verdict == :dropped) == (result.dip.size() * 5 > @ride_through_ms + 20)

  // Nothing rides through dips that are under a cycle apart, and together span as long as it bears.
  claim every from in event.from..event.to {
    every to in from + 1..=event.to {
      if result.verdict == :held and is_one_dip(quarters, from, to, @feed, @limit) {
        (to - from) * 5 < @ride_through_ms
      }
    }
  }

  // Nor through one whose start or end wasn't captured. Otherwise, a cycle to spare is enough.
  spec is_cut_off = any at in event.from..event.to {
    (at == 0 or at == quarters.size - 1) and stays_below(quarters, at, at + 1, @feed, @limit)
  }

  claim (result.verdict == :held)
    == (not is_cut_off
      and (result.dip.size() == 0 or result.dip.size() * 5 + 20 < @ride_through_ms))
  claim (result.verdict == :unknown) == (is_cut_off and result.verdict != :dropped)

  dip = longest_dip(quarters, event, @feed, @limit)

  // A dip that ends within a cycle of the limit could have gone either way.
  margin = dip.ms() - @ride_through_ms
  verdict: Verdict = if margin > cycle_ms {
    :dropped
  } else if @dips_off_the_capture(quarters, event) {
    :unknown
  } else if dip.size() > 0 and margin >= -cycle_ms {
    :close
  } else {
    :held
  }

  Outcome { verdict, dip }
}

// Nobody can say how long a dip lasted if the recorder started or stopped during it.
fn Tolerance.dips_off_the_capture(self, quarters: [Quarter], event: Span) -> Bool {
  if event.size() == 0 { return false }
  (event.from == 0 and @is_starved(quarters[0]))
    or (event.to == quarters.size and @is_starved(quarters[event.to - 1]))
}

fn Tolerance.is_starved(self, quarter: Quarter) -> Bool {
  @feed.strength(quarter) < decivolts_at(@limit)
}

// When the equipment's ride-through ran out, in milliseconds from the start of the capture. That
// may be in an earlier dip than the longest.
pub fn Tolerance.drops_at_ms(self, quarters: [Quarter], event: Span) -> Int? {
  var began = event.from
  for at in event.from..event.to {
    if not @is_starved(quarters[at]) {
      began = at + 1
    } else if (at + 1 - began) * quarter_ms > @ride_through_ms + cycle_ms {
      return began * quarter_ms + @ride_through_ms
    }
  }

  none
}
