// What README.md says that each stage is, for one quarter at a time. None of this runs. It's what
// stages.stet is proved against, so it mustn't call that file's functions.
import ./limits { Limits }
import ./runs { Run, Span }
import ./stages { Stage }
import ./supply { Loss, Quarter }

// Whether the quarter at `at` may be called `stage`, which is true of just one stage. `losses` has
// the loss that's listed for each quarter of the event.
pub spec fn is_stage(
  stage: Stage,
  quarters: [Quarter],
  event: Span,
  losses: [Loss],
  at: Int,
  limits: Limits,
) -> Bool {
  is_waiting = not is_back(quarters, event, losses, at, limits)
  is_transfer = any move in event.from..=at {
    is_latest_move(quarters, event, move, at)
      and not is_break_over(quarters, event, losses, move, at, limits)
  }

  is_cranking = is_waiting and any call in event.from..=at {
    is_open_call(quarters, event, call, at)
      and not is_called_off(quarters, event, losses, call, at, limits)
  }

  is_sag = losses[at - event.from] != :nothing
    or is_waiting
      and (every before in event.from..=at { not is_move(quarters, before) })
      and not is_in_a_return(quarters, event, losses, at, limits)
  if is_transfer { return stage == :transfer }
  if is_cranking { return stage == :cranking }
  if losses[at - event.from] == :all_three { return stage == :blackout }
  stage == if is_sag { :sag } else { :recovery }
}

pub spec fn is_move(quarters: [Quarter], at: Int) -> Bool {
  at > 0 and quarters[at].is_on_generator != quarters[at - 1].is_on_generator
}

// The start signal comes on while the switch is on the mains. One that's already on as the event
// begins counts if the switch's first move is to the generator.
pub spec fn is_call(quarters: [Quarter], event: Span, at: Int) -> Bool {
  is_fresh = at > 0 and not quarters[at - 1].is_start_on and not quarters[at].is_on_generator
  is_early = at == event.from and any move in event.from..event.to {
    is_move(quarters, move)
      and quarters[move].is_on_generator
      and every before in event.from..move { not is_move(quarters, before) }
  }

  quarters[at].is_start_on and (is_fresh or is_early)
}

// The start signal comes on while the building is on a mains that's low.
pub spec fn is_needed_start(quarters: [Quarter], at: Int, limits: Limits) -> Bool {
  at > 0
    and quarters[at].is_start_on
    and not quarters[at - 1].is_start_on
    and not quarters[at].is_on_generator
    and quarters[at].weakest() < limits.low_volts * 10
}

pub spec fn has_no_signal(quarters: [Quarter], event: Span, from: Int, to: Int) -> Bool {
  every at in from..to {
    not is_move(quarters, at) and not is_call(quarters, event, at)
  }
}

pub spec fn is_latest_move(quarters: [Quarter], event: Span, move: Int, at: Int) -> Bool {
  is_move(quarters, move) and has_no_signal(quarters, event, move + 1, at + 1)
}

// A call that the switch hasn't answered by `at`.
pub spec fn is_open_call(quarters: [Quarter], event: Span, call: Int, at: Int) -> Bool {
  is_call(quarters, event, call) and every since in call..=at { not is_move(quarters, since) }
}

// A return is a cycle or more with no wire low, between two losses. Four quarters are a cycle,
// unless they're a whole gap and the waves show that it was shorter.
pub spec fn begins_a_return(
  quarters: [Quarter],
  event: Span,
  losses: [Loss],
  at: Int,
  limits: Limits,
) -> Bool {
  (any before in event.from..at { losses[before - event.from] != :nothing })
    and (any after in at + 4..event.to { losses[after - event.from] != :nothing })
    and quarters[at - 1].is_low(limits)
    and (every near in at..at + 4 { not quarters[near].is_low(limits) })
    and not (quarters[at].begins_short_gap and quarters[at + 4].is_low(limits))
}

pub spec fn is_in_a_return(
  quarters: [Quarter],
  event: Span,
  losses: [Loss],
  at: Int,
  limits: Limits,
) -> Bool {
  any return_at in event.from..=at {
    begins_a_return(quarters, event, losses, return_at, limits)
      and every since in return_at..=at { not quarters[since].is_low(limits) }
  }
}

// By `at`, a return has begun since the call, and the start comes on afresh after it begins and
// before the switch moves.
pub spec fn is_called_off(
  quarters: [Quarter],
  event: Span,
  losses: [Loss],
  call: Int,
  at: Int,
  limits: Limits,
) -> Bool {
  any return_at in call..=at {
    begins_a_return(quarters, event, losses, return_at, limits)
      and any again in return_at + 1..event.to {
        is_call(quarters, event, again)
          and every since in return_at..=again { not is_move(quarters, since) }
      }
  }
}

// The switch's break is the first loss of all three wires that's under way at its move, or begins
// at most the contact time later. It carries on through any gap of under a cycle. Failing that,
// it's the first such dip, up to any loss of all three. Failing that, it takes a cycle.
pub spec fn is_break_over(
  quarters: [Quarter],
  event: Span,
  losses: [Loss],
  move: Int,
  at: Int,
  limits: Limits,
) -> Bool {
  too_late = min(move + limits.contact_ms / 5 + 1, event.to)
  if any later in move..too_late { losses[later - event.from] == :all_three } {
    any last in move..at {
      losses[last - event.from] == :all_three
        and not is_soon_lost(quarters, event, losses, last + 1)
    }
  } else if any later in move..too_late { quarters[later].is_low(limits) } {
    (any last in move..at {
      quarters[last].is_low(limits) and not quarters[last + 1].is_low(limits)
    }) or any cut in move..=at { losses[cut - event.from] == :all_three }
  } else {
    at >= move + 4
  }
}

// Whether all three wires are lost at `from`, or under a cycle later. Four quarters are a cycle,
// unless the waves show that the gap was shorter.
pub spec fn is_soon_lost(quarters: [Quarter], event: Span, losses: [Loss], from: Int) -> Bool {
  any next in from..min(from + 5, event.to) {
    losses[next - event.from] == :all_three and (next < from + 4 or quarters[from].begins_short_gap)
  }
}

// The supply is back once the switch has made its last move, and the event's last loss is over. If
// it has no loss, or the generator was needed after the last one, that's its last dip.
pub spec fn is_back(
  quarters: [Quarter],
  event: Span,
  losses: [Loss],
  at: Int,
  limits: Limits,
) -> Bool {
  ends_with_a_loss = any i, loss in losses {
    loss != :nothing and every later in event.from + i + 1..event.to {
      not is_needed_start(quarters, later, limits)
    }
  }

  (every later in at + 1..event.to { not is_move(quarters, later) })
    and if ends_with_a_loss {
      every later in at..event.to { losses[later - event.from] == :nothing }
    } else {
      every later in at..event.to { not quarters[later].is_low(limits) }
    }
}

// Whether the loss of all three wires at `at` has been under way since the contact time after the
// switch's latest move, with no gap of over a cycle, or that time isn't over.
pub spec fn is_prompt_loss(
  quarters: [Quarter],
  event: Span,
  losses: [Loss],
  at: Int,
  limits: Limits,
) -> Bool {
  any move in event.from..=at {
    is_move(quarters, move)
      and (every since in move + 1..=at { not is_move(quarters, since) })
      and every since in move + limits.contact_ms / 5..at {
        was_just_lost(event, losses, move, since)
      }
  }
}

// Whether all three wires are lost at `at`, or in the cycle before it and since the move.
spec fn was_just_lost(event: Span, losses: [Loss], move: Int, at: Int) -> Bool {
  any lost in max(at - 4, move)..=at { losses[lost - event.from] == :all_three }
}

pub proof fn transfer_has_no_late_loss(
  quarters: [Quarter],
  event: Span,
  losses: [Loss],
  at: Int,
  limits: Limits,
) {
  require event.from <= at < event.to <= quarters.size and losses.size == event.size()
  claim if is_stage(:transfer, quarters, event, losses, at, limits)
      and losses[at - event.from] == :all_three {
    is_prompt_loss(quarters, event, losses, at, limits)
  }

  prove every move in event.from..=at {
    if losses[at - event.from] == :all_three
        and not is_break_over(quarters, event, losses, move, at, limits) {
      every since in move + limits.contact_ms / 5..at { was_just_lost(event, losses, move, since) }
    }
  } by {
    open_break_goes_on(quarters, event, losses, move, at, limits)
  }
}

// While the switch's break isn't over, wires that were all lost since its move are never back for
// over a cycle.
proof fn open_break_goes_on(
  quarters: [Quarter],
  event: Span,
  losses: [Loss],
  move: Int,
  at: Int,
  limits: Limits,
) {
  require event.from <= move <= at < event.to <= quarters.size and losses.size == event.size()
  claim every lost in move..=at {
    if losses[lost - event.from] == :all_three
        and not is_break_over(quarters, event, losses, move, at, limits) {
      every since in lost..=at { was_just_lost(event, losses, move, since) }
    }
  }

  if at > move {
    open_break_goes_on(quarters, event, losses, move, at - 1, limits)
  }
}

// A spike or a bounce cuts no transfer short. If all three wires are lost in one, and again within
// three quarters, it's a transfer until then, unless another signal comes first.
pub proof fn transfer_outlasts_a_gap(
  quarters: [Quarter],
  event: Span,
  losses: [Loss],
  lost: Int,
  again: Int,
  limits: Limits,
) {
  require event.from <= lost < again < event.to <= quarters.size and losses.size == event.size()
  require losses[lost - event.from] == :all_three and losses[again - event.from] == :all_three
  require again - lost <= 4 and has_no_signal(quarters, event, lost + 1, again + 1)
  require is_stage(:transfer, quarters, event, losses, lost, limits)
  claim every at in lost..=again { is_stage(:transfer, quarters, event, losses, at, limits) }
}

// No return begins in a sag, or in a cranking that goes on to a later call.
pub spec fn credits_returns(
  run: Run<Stage>,
  quarters: [Quarter],
  event: Span,
  losses: [Loss],
  limits: Limits,
) -> Bool {
  every return_at in run.span.from..run.span.to {
    if begins_a_return(quarters, event, losses, return_at, limits) {
      run.label != :sag
        and if run.label == :cranking {
          every later in return_at + 1..run.span.to { not is_call(quarters, event, later) }
        }
    }
  }
}

pub proof fn staged_run_credits_returns(
  run: Run<Stage>,
  quarters: [Quarter],
  event: Span,
  losses: [Loss],
  limits: Limits,
) {
  require event.from <= run.span.from and run.span.to <= event.to <= quarters.size
  require losses.size == event.size()
  require every i, loss in losses { loss == :nothing or quarters[event.from + i].is_low(limits) }
  require every at in run.span.from..run.span.to {
    is_stage(run.label, quarters, event, losses, at, limits)
  }

  claim credits_returns(run, quarters, event, losses, limits)

  prove every at in run.span.from..run.span.to {
    if run.label == :cranking { not is_move(quarters, at) }
  }
}
