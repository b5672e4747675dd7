// Finds the events in a capture's quarters, and divides each by its stages and by its lost wires.
import ./limits { Limits }
import ./losses { listed }
import ./runs { Run, Span, is_tiling, runs_of }
import ./stage_rules {
  credits_returns, staged_run_credits_returns, is_move, is_needed_start, is_prompt_loss, is_stage,
  transfer_has_no_late_loss,
}
import ./stages { Stage, contact_quarters, stages_of, switch_moves }
import ./supply { Loss, Quarter, quarters_per_cycle }

// An event is over once the supply has been steady for a second.
pub const settling_quarters = 200

// A break that begins up to half a cycle before the switch signal is still the switch's own.
const lead_quarters = 2

pub type Event {
  pub readonly span: Span,
  pub readonly stages: List<Run<Stage>>,
  pub readonly losses: List<Run<Loss>>,
}
  // An event's stages follow each other without gaps or overlaps, and add up to its length.
  claim is_tiling(@stages, @span)
  claim is_tiling(@losses, @span)

pub fn Event.new(quarters: [Quarter], span: Span, limits: Limits) -> Event {
  require span.to <= quarters.size
  claim result.span == span
  claim is_faithful(result, quarters, limits)
  claim is_staged(result, quarters, limits)
  claim follows_signals(result, quarters, limits)
  claim blames_no_late_cut(result, quarters, limits)

  losses = losses_in(quarters, span, limits)
  prove every at in span.from..span.to {
    if is_stage(:transfer, quarters, span, losses, at, limits)
        and losses[at - span.from] == :all_three {
      is_prompt_loss(quarters, span, losses, at, limits)
    }
  } by {
    transfer_has_no_late_loss(quarters, span, losses, at, limits)
  }

  Event {
    span,
    stages: runs_of(stages_of(quarters, span, losses, limits), span),
    losses: runs_of(losses, span),
  }
}

fn losses_in(quarters: [Quarter], span: Span, limits: Limits) -> List<Loss> {
  require span.to <= quarters.size

  listed(quarters[span.from..span.to].map(quarter => quarter.loss(limits)))
}

// Each quarter is in the stage that stage_rules.stet gives it, going by the losses that are listed.
spec fn is_staged(event: Event, quarters: [Quarter], limits: Limits) -> Bool {
  losses = losses_in(quarters, event.span, limits)
  (every run in event.stages {
    every at in run.span.from..run.span.to {
      is_stage(run.label, quarters, event.span, losses, at, limits)
    }
  })
    and every run in event.losses {
      every at in run.span.from..run.span.to { run.label == losses[at - event.span.from] }
    }
}

// What a technician would see was wrong, whatever the stages' rules said: a transfer that doesn't
// begin at the switch signal, a cranking that doesn't begin at the start signal, a move of the
// switch in any stage but a transfer, or a call for the generator that no stage shows.
spec fn follows_signals(event: Event, quarters: [Quarter], limits: Limits) -> Bool {
  every run in event.stages {
    first = run.span.from
    (if run.label == :cranking {
      quarters[first].is_start_on
        and (first == event.span.from or not quarters[first - 1].is_start_on)
    })
      and if run.label == :transfer {
        is_move(quarters, first)
      } else {
        every at in first..run.span.to {
          not is_move(quarters, at)
            and (run.label == :cranking or not is_needed_start(quarters, at, limits))
        }
      }
  }
}

// No transfer holds a loss of all three wires that began over the contact time after its signal,
// unless it follows the switch's break within a cycle.
spec fn blames_no_late_cut(event: Event, quarters: [Quarter], limits: Limits) -> Bool {
  losses = losses_in(quarters, event.span, limits)
  every run in event.stages {
    every at in run.span.from..run.span.to {
      if run.label == :transfer and losses[at - event.span.from] == :all_three {
        is_prompt_loss(quarters, event.span, losses, at, limits)
      }
    }
  }
}

// Each quarter of a reported loss has lost just those wires, so a lost wire is never folded into
// the loss of all three, and a loss that lasts is always reported. Each quarter of a blackout has
// lost all three, a lasting loss of all three is never a sag, and no lasting loss is a recovery.
spec fn is_faithful(event: Event, quarters: [Quarter], limits: Limits) -> Bool {
  event.span.to <= quarters.size
    and (every run in event.losses {
      every at in run.span.from..run.span.to {
        quarters[at].loss(limits) == run.label
          or run.label == :nothing and not is_lasting(quarters, event.span, at, limits)
      }
    })
    and (every run in event.stages {
      every at in run.span.from..run.span.to {
        are_all_lost = quarters[at].loss(limits) == :all_three
        match run.label {
          :blackout => are_all_lost
          :sag => not (are_all_lost and is_lasting(quarters, event.span, at, limits))
          :recovery => quarters[at].loss(limits) == :nothing
            or not is_lasting(quarters, event.span, at, limits)
          :cranking | :transfer => true
        }
      }
    })
}

// Whether the same wires are lost for 15 ms of the event, including the quarter at `at`.
spec fn is_lasting(quarters: [Quarter], event: Span, at: Int, limits: Limits) -> Bool {
  any last in max(at, event.from + 2)..min(at + 3, event.to) {
    quarters[last - 2].loss(limits) == quarters[last].loss(limits)
      and quarters[last - 1].loss(limits) == quarters[last].loss(limits)
  }
}

// A stage can come round twice, as when the mains flickers. This is the time in all of its turns.
pub fn Event.quarters_in(self, stage: Stage) -> Int {
  @stages.sum(run => if run.label == stage { run.span.size() } else { 0 })
}

pub proof fn stage_totals_add_up(event: Event) {
  claim event.quarters_in(:sag)
      + event.quarters_in(:blackout)
      + event.quarters_in(:cranking)
      + event.quarters_in(:transfer)
      + event.quarters_in(:recovery)
    == event.span.size()
}

pub fn find_events(quarters: [Quarter], limits: Limits) -> List<Event> {
  claim every event in result { is_faithful(event, quarters, limits) }
  claim every event in result {
    is_staged(event, quarters, limits) and follows_signals(event, quarters, limits)
  }

  claim every event in result { blames_no_late_cut(event, quarters, limits) }
  claim every i in 1..result.size { result[i - 1].span.to <= result[i].span.from }

  claim every event in result { is_bounded(event.span, quarters, limits) }

  // A slow switch is one event: no low wire in a move's contact time is left to a later one.
  claim every event in result {
    every move in event.span.from..event.span.to {
      if switch_moves(quarters, move) { has_no_low(quarters, event.span.to, move, limits) }
    }
  }

  // No dip goes unreported: every quarter in which a wire is low is in some event.
  claim every at, quarter in quarters {
    if quarter.weakest() < limits.low_volts * 10 {
      any event in result { event.span.from <= at < event.span.to }
    }
  }

  // Nor does any move of the switch.
  claim every at in 0..quarters.size {
    if switch_moves(quarters, at) {
      any event in result { event.span.from <= at < event.span.to }
    }
  }

  // A healthy supply has no events, whatever the start signal does.
  claim if every quarter in quarters {
    quarter.weakest() >= limits.low_volts * 10
      and quarter.is_on_generator == quarters[0].is_on_generator
  } {
    result.is_empty()
  }

  var events = List<Event>()
  var at = 0
  while at < quarters.size {
    if quarters[at].is_low(limits) or switch_moves(quarters, at) {
      to = settles_at(quarters, at, limits)
      events.push(Event(quarters, Span { from: at, to }, limits))
      at = to
    } else {
      at += 1
    }
  }

  events
}

// A return never begins in a sag, and no cranking runs on from before it into a later call for the
// generator.
pub proof fn returns_are_credited(quarters: [Quarter], limits: Limits, event: Event) {
  require find_events(quarters, limits).has(event)

  spec losses = losses_in(quarters, event.span, limits)
  claim every run in event.stages { credits_returns(run, quarters, event.span, losses, limits) }

  prove every run in event.stages {
    credits_returns(run, quarters, event.span, losses, limits)
  } by {
    staged_run_credits_returns(run, quarters, event.span, losses, limits)
  }
}

// An event begins with a low wire or a move of the switch. It ends where the first steady second
// begins, or else with the capture.
spec fn is_bounded(event: Span, quarters: [Quarter], limits: Limits) -> Bool {
  event.from < event.to <= quarters.size
    and (quarters[event.from].weakest() < limits.low_volts * 10
      or switch_moves(quarters, event.from))
    and ends_when_settled(quarters, event.from, event.to, limits)
}

spec fn ends_when_settled(quarters: [Quarter], from: Int, to: Int, limits: Limits) -> Bool {
  (to == quarters.size or is_settled(quarters, from, to, limits))
    and every at in from + 1..to { not is_settled(quarters, from, at, limits) }
}

// Whether the second that begins at `at` is steady. The switch is still during it, and has been for
// the cycle before it, as far as that's in the event that began at `from`. And no wire is low
// after it within the contact time of the event's latest move, or so of any earlier one.
spec fn is_settled(quarters: [Quarter], from: Int, at: Int, limits: Limits) -> Bool {
  at + 200 <= quarters.size
    and (every later in at..at + 200 { quarters[later].is_steady(limits) })
    and every near in max(at - 3, from)..at + 200 { not switch_moves(quarters, near) }
    and every move in from..at {
      if switch_moves(quarters, move) { has_no_low(quarters, at + 200, move, limits) }
    }
}

// Whether no wire is low from `from` until the contact time after `move` is over.
spec fn has_no_low(quarters: [Quarter], from: Int, move: Int, limits: Limits) -> Bool {
  every later in from..min(move + limits.contact_ms / 5 + 1, quarters.size) {
    not quarters[later].is_low(limits)
  }
}

// Where the first such second after `from` begins, or the capture's end if there isn't one.
fn settles_at(quarters: [Quarter], from: Size, limits: Limits) -> Size {
  require from < quarters.size
  claim from < result <= quarters.size
  claim ends_when_settled(quarters, from, result, limits)

  var steady_from = from + 1
  for at in from..quarters.size {
    invariant at - steady_from < settling_quarters
    invariant every since in steady_from..at { quarters[since].is_steady(limits) }
    invariant every near in max(steady_from - 3, from)..at { not switch_moves(quarters, near) }
    invariant every move in from..at {
      if switch_moves(quarters, move) { has_no_low(quarters, steady_from, move, limits) }
    }

    invariant every early in from + 1..steady_from { not is_settled(quarters, from, early, limits) }

    if switch_moves(quarters, at) {
      steady_from = max(at + quarters_per_cycle, end_of_contact_lows(quarters, at, limits))
    } else if not quarters[at].is_steady(limits) {
      steady_from = max(steady_from, at + 1)
    } else if at + 1 - steady_from == settling_quarters {
      return steady_from
    }
  }

  quarters.size
}

// A slow switch may break after a steady second, so its event lasts at least until the last low
// quarter in the contact time is over.
fn end_of_contact_lows(quarters: [Quarter], move: Size, limits: Limits) -> Size {
  require move < quarters.size
  claim has_no_low(quarters, result, move, limits)
  claim result == move
    or move < result <= min(move + limits.contact_ms / 5 + 1, quarters.size)
      and quarters[result - 1].is_low(limits)

  in_time = quarters[move..min(move + contact_quarters(limits) + 1, quarters.size)]
  last_low = in_time.find_last_where(quarter => quarter.is_low(limits)) else return move
  move + last_low + 1
}

// Whether the capture shows the event from the healthy supply before it to the steady one after.
pub fn Event.is_whole(self, quarters: [Quarter]) -> Bool {
  0 < @span.from and @span.to < quarters.size
}

pub type Ending = to_generator | to_mains | same_source | unsettled

pub fn Event.ending(self, quarters: [Quarter]) -> Ending {
  after = quarters.get(@span.to) else return :unsettled
  if not @stages.any(run => run.label == :transfer) { return :same_source }
  if after.is_on_generator { :to_generator } else { :to_mains }
}

// The part of the event that came before the switch moved, and before any break of its own.
pub fn Event.before_switch(self) -> Span {
  transfer = @stages.first_where(run => run.label == :transfer) else return @span
  Span { from: @span.from, to: max(transfer.span.from - lead_quarters, @span.from) }
}

// Whether the supply recovered, as it does in a return, and the switch moved later.
pub fn Event.recovers_before_transfer(self) -> Bool {
  transfer = @stages.find_where(run => run.label == :transfer) else return false
  @stages[..transfer].any(run => run.label == :recovery)
}

// Whether the event begins with the switch's move, and has all three wires lost outside a transfer.
pub fn Event.is_switch_then_cut(self) -> Bool {
  @before_switch().size() == 0
    and @losses.any(run => run.label == :all_three and not @is_in_a_transfer(run.span))
}

fn Event.is_in_a_transfer(self, loss: Span) -> Bool {
  @stages.any(
    run => run.label == :transfer
      and run.span.from - lead_quarters <= loss.from
      and loss.to <= run.span.to
  )
}

pub data LossTotal { loss: Loss, ms: Int }

// The time without each set of wires, in the order that they were first lost.
pub fn Event.loss_totals(self) -> List<LossTotal> {
  claim every run in @losses {
    run.label == :nothing or any total in result { total.loss == run.label }
  }

  claim every total in result { total.ms == @ms_without(total.loss) }

  // The page adds these up, so no time may be in two of them, or be time when nothing was lost.
  claim every i, total in result {
    total.loss != :nothing and every earlier in 0..i { result[earlier].loss != total.loss }
  }

  var totals = List<LossTotal>()
  for run in @losses {
    if run.label == :nothing or totals.any(total => total.loss == run.label) { continue }
    totals.push(LossTotal { loss: run.label, ms: @ms_without(run.label) })
  }

  totals
}

pub fn Event.ms_without(self, loss: Loss) -> Int {
  @losses.sum(run => if run.label == loss { run.span.ms() } else { 0 })
}
