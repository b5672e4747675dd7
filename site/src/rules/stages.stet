// Says which stage each quarter of an event belongs to.
//
// A return is a cycle or more with no wire low, between two losses, so the supply fails again after
// it. The supply is only back once the event's last trouble and the switch's last move are over.
import ./gaps { is_short_gap }
import ./limits { Limits }
import ./runs { Span }
import ./stage_rules {
  begins_a_return, has_no_signal, is_back, is_break_over, is_call, is_called_off, is_in_a_return,
  is_move, is_needed_start, is_open_call, is_soon_lost, is_stage,
}
import ./supply { Loss, Quarter, quarter_ms, quarters_per_cycle }

pub table Stage | label: Str {
  sag           | "Sag"
  blackout      | "Blackout"
  cranking      | "Cranking"
  transfer      | "Transfer"
  recovery      | "Recovery"
}

// The switch's contacts have this long to part. A loss that begins later is a power cut.
pub fn contact_quarters(limits: Limits) -> Int { limits.contact_ms / quarter_ms }

pub fn switch_moves(quarters: [Quarter], at: Size) -> Bool {
  require at < quarters.size

  at > 0 and quarters[at].is_on_generator != quarters[at - 1].is_on_generator
}

fn start_is_called(quarters: [Quarter], event: Span, at: Size) -> Bool {
  require event.from <= at < event.to <= quarters.size
  claim result == is_call(quarters, event, at)

  if at == event.from and begins_cranking(quarters, event) { return true }
  at > 0
    and quarters[at].is_start_on
    and not quarters[at - 1].is_start_on
    and not quarters[at].is_on_generator
}

fn first_move(quarters: [Quarter], event: Span) -> Size? {
  require event.to <= quarters.size
  claim every at in event.from..(result else event.to) { not switch_moves(quarters, at) }
  claim if result is some(at) { event.from <= at < event.to and switch_moves(quarters, at) }

  for at in event.from..event.to {
    if switch_moves(quarters, at) { return at }
  }

  none
}

fn last_move(quarters: [Quarter], event: Span) -> Size? {
  require event.to <= quarters.size
  claim every at in event.from..event.to {
    if switch_moves(quarters, at) { result is some(last) and at <= last }
  }

  claim if result is some(at) { event.from <= at < event.to and switch_moves(quarters, at) }

  for at in reverse event.from..event.to {
    if switch_moves(quarters, at) { return at }
  }

  none
}

// Whether the start signal is on as the event begins, and the switch then moves to the generator.
fn begins_cranking(quarters: [Quarter], event: Span) -> Bool {
  require event.to <= quarters.size

  moved = first_move(quarters, event) else return false
  quarters[event.from].is_start_on and quarters[moved].is_on_generator
}

// Whether the event is a changeover to a generator that had been told to start before it began.
pub fn is_started_early(quarters: [Quarter], event: Span) -> Bool {
  require event.to <= quarters.size

  begins_cranking(quarters, event) and (event.from == 0 or quarters[event.from - 1].is_start_on)
}

// What the controller did last.
type Action = nothing | called_start(called_off: Int) | moved_switch(break_ends: Int)

// Takes the loss that's listed for each quarter of the event, and returns a stage for each.
pub fn stages_of(quarters: [Quarter], event: Span, losses: [Loss], limits: Limits) -> List<Stage> {
  require event.to <= quarters.size and losses.size == event.size()
  claim result.size == event.size()
  claim every i, stage in result {
    is_stage(stage, quarters, event, losses, event.from + i, limits)
  }

  // Losing one wire or two is never called a blackout, losing all three is never called a sag, and
  // no wire is lost in a recovery.
  claim every i, stage in result { fits(stage, losses[i]) }

  claim begin_at_signals(result, quarters, event, limits)

  // If the start signal is on as the event begins, the wait for the generator is all cranking,
  // until a return and a fresh start call that off.
  claim every moved in event.from..event.to {
    if quarters[event.from].is_start_on
        and (every at in event.from..moved { not switch_moves(quarters, at) })
        and switch_moves(quarters, moved)
        and quarters[moved].is_on_generator {
      every at in event.from..moved {
        result[at - event.from] == :cranking
          or is_called_off(quarters, event, losses, event.from, at, limits)
      }
    }
  }

  supply_back = supply_back_at(quarters, event, losses, limits)
  moved = first_move(quarters, event) else event.to
  begins_return = find_returns(quarters, event, losses, limits)
  var action = Action.nothing
  var is_in_return = false
  var stages = List<Stage>()
  spec var acted_at = event.from - 1
  for at in event.from..event.to {
    invariant stages.size == at - event.from

    // The rules search back for the latest signal, and the loop remembers it.
    invariant is_latest(action, acted_at, quarters, event, losses, at, limits)

    invariant is_in_return == is_in_a_return(quarters, event, losses, at - 1, limits)

    // A transfer or a cranking that's still open has run unbroken since its signal.
    invariant begin_at_signals(stages, quarters, event, limits)
    invariant match action {
      :moved_switch(break_ends) if at < break_ends => stages.last() == :transfer
      :called_start(called_off) if at < min(called_off, supply_back) => stages.last() == :cranking
      else => true
    }

    if switch_moves(quarters, at) {
      action = :moved_switch(end_of_break(quarters, event, losses, at, limits))
      spec acted_at = at
    } else if start_is_called(quarters, event, at) {
      action = :called_start(called_off_at(quarters, event, losses, begins_return, at, limits))
      spec acted_at = at
    }

    is_in_return =
      begins_return[at - event.from] or is_in_return and not quarters[at].is_low(limits)
    stage: Stage = match action {
      :moved_switch(break_ends) if at < break_ends => :transfer
      :called_start(called_off) if at < min(called_off, supply_back) => :cranking
      _ if losses[at - event.from] == :all_three => :blackout
      _ if losses[at - event.from] != :nothing => :sag
      _ if at < min(moved, supply_back) and not is_in_return => :sag
      else => :recovery
    }

    prove is_latest(action, acted_at, quarters, event, losses, at + 1, limits)
    prove is_stage(stage, quarters, event, losses, at, limits)
    stages.push(stage)
  }

  stages
}

// Whether `action`, taken at `acted_at`, is the last thing that the controller did before `end`.
spec fn is_latest(
  action: Action,
  acted_at: Int,
  quarters: [Quarter],
  event: Span,
  losses: [Loss],
  end: Int,
  limits: Limits,
) -> Bool {
  acted_at < end and has_no_signal(quarters, event, acted_at + 1, end) and match action {
    :nothing => acted_at == event.from - 1
    :called_start(called_off) => acted_at >= event.from
      and is_open_call(quarters, event, acted_at, acted_at)
      and is_called_off_from(called_off, quarters, event, losses, acted_at, limits)
    :moved_switch(break_ends) => acted_at >= event.from
      and is_move(quarters, acted_at)
      and every at in acted_at..event.to {
        (at >= break_ends) == is_break_over(quarters, event, losses, acted_at, at, limits)
      }
  }
}

// Every move of the switch is in a transfer, and a transfer begins nowhere else. Cranking begins
// only where the start signal comes on, or is on as the event begins, and a start that's needed is
// never passed over.
spec fn begin_at_signals(
  stages: [Stage],
  quarters: [Quarter],
  event: Span,
  limits: Limits,
) -> Bool {
  every i, stage in stages {
    at = event.from + i
    begins = i == 0 or stages[i - 1] != stage
    (if is_move(quarters, at) { stage == :transfer })
      and (if is_needed_start(quarters, at, limits) and not is_move(quarters, at) {
        stage == :cranking
      })
      and (if begins and stage == :transfer { is_move(quarters, at) })
      and if begins and stage == :cranking {
        quarters[at].is_start_on and (i == 0 or not quarters[at - 1].is_start_on)
      }
  }
}

spec fn fits(stage: Stage, loss: Loss) -> Bool {
  match stage {
    :blackout => loss == :all_three
    :sag => loss != :all_three
    :recovery => loss == :nothing
    :cranking | :transfer => true
  }
}

// Whether a return begins at each quarter of the event.
fn find_returns(quarters: [Quarter], event: Span, losses: [Loss], limits: Limits) -> List<Bool> {
  require event.to <= quarters.size and losses.size == event.size()
  claim marks_returns(result, quarters, event, losses, limits)

  first_lost = losses.find_where(loss => loss != :nothing) else losses.size
  last_lost = losses.find_last_where(loss => loss != :nothing) else 0
  List.filled_by(losses.size, i => {
    at = event.from + i
    first_lost < i <= last_lost - quarters_per_cycle
      and quarters[at - 1].is_low(limits)
      and not is_short_gap(quarters, at, next_low(quarters, event, at, limits))
  })
}

// The first low quarter from `from` on, or else the event's end.
fn next_low(quarters: [Quarter], event: Span, from: Size, limits: Limits) -> Size {
  require from <= event.to <= quarters.size

  for at in from..event.to {
    if quarters[at].is_low(limits) { return at }
  }

  event.to
}

spec fn marks_returns(
  begins_return: [Bool],
  quarters: [Quarter],
  event: Span,
  losses: [Loss],
  limits: Limits,
) -> Bool {
  begins_return.size == event.size() and every at in event.from..event.to {
    begins_return[at - event.from] == begins_a_return(quarters, event, losses, at, limits)
  }
}

// Where a return ends the cranking that `call` began, which it does if the next signal is a fresh
// start. Otherwise it's the event's end.
fn called_off_at(
  quarters: [Quarter],
  event: Span,
  losses: [Loss],
  begins_return: [Bool],
  call: Size,
  limits: Limits,
) -> Int {
  require event.from <= call < event.to <= quarters.size and losses.size == event.size()
  proved require marks_returns(begins_return, quarters, event, losses, limits)
  proved require not is_move(quarters, call)
  claim is_called_off_from(result, quarters, event, losses, call, limits)

  var next = call + 1
  while next < event.to
      and not switch_moves(quarters, next)
      and not start_is_called(quarters, event, next) {
    invariant call < next <= event.to and has_no_signal(quarters, event, call + 1, next)

    next += 1
  }

  if next == event.to or switch_moves(quarters, next) { return event.to }
  offset = begins_return[call - event.from..next - event.from].find(true) else return event.to
  call + offset
}

// Until the next signal, the call is called off from `from` on, and not before.
spec fn is_called_off_from(
  from: Int,
  quarters: [Quarter],
  event: Span,
  losses: [Loss],
  call: Int,
  limits: Limits,
) -> Bool {
  every at in call..event.to {
    if has_no_signal(quarters, event, call + 1, at + 1) {
      (at >= from) == is_called_off(quarters, event, losses, call, at, limits)
    }
  }
}

// Where the supply is back. It isn't while the switch has yet to move.
fn supply_back_at(quarters: [Quarter], event: Span, losses: [Loss], limits: Limits) -> Int {
  require event.to <= quarters.size and losses.size == event.size()
  claim every at in event.from..event.to {
    (at >= result) == is_back(quarters, event, losses, at, limits)
  }

  max(last_move(quarters, event) else event.from, end_of_trouble(quarters, event, losses, limits))
}

// Where the last loss ends. If there's none, or the generator is called in a dip after it, the
// trouble is the dips, and it's where the last of those ends.
fn end_of_trouble(quarters: [Quarter], event: Span, losses: [Loss], limits: Limits) -> Int {
  require event.to <= quarters.size and losses.size == event.size()

  if losses.find_last_where(loss => loss != :nothing) is some(last_lost) {
    end = event.from + last_lost + 1
    if not is_called_in_a_dip(quarters, event, end, limits) { return end }
  }

  last_low = quarters[event.from..event.to].find_last_where(quarter => quarter.is_low(limits))
    else return event.from
  event.from + last_low + 1
}

fn is_called_in_a_dip(quarters: [Quarter], event: Span, from: Size, limits: Limits) -> Bool {
  require event.from < from and event.to <= quarters.size
  claim result == any at in from..event.to { is_needed_start(quarters, at, limits) }

  for at in from..event.to {
    if start_is_called(quarters, event, at) and quarters[at].is_low(limits) { return true }
  }

  false
}

// Where the break after a move of the switch is over. A fast switch may only dent the voltage, and
// one that makes before it breaks takes one cycle.
fn end_of_break(
  quarters: [Quarter],
  event: Span,
  losses: [Loss],
  move: Size,
  limits: Limits,
) -> Int {
  require event.from <= move < event.to <= quarters.size and losses.size == event.size()
  claim every at in move..event.to {
    (at >= result) == is_break_over(quarters, event, losses, move, at, limits)
  }

  later_losses = losses[move - event.from..]
  cut = move + (later_losses.find(:all_three) else later_losses.size)
  if cut < event.to and cut - move <= contact_quarters(limits) {
    return end_of_cut(quarters, event, losses, cut)
  }

  move + (end_of_prompt_dip(quarters[move..cut], limits) else quarters_per_cycle)
}

// Where the loss of all three wires at `from` ends. A spike or a bouncing contact may leave a gap,
// and the loss goes on through a short one.
fn end_of_cut(quarters: [Quarter], event: Span, losses: [Loss], from: Size) -> Size {
  require event.from <= from < event.to <= quarters.size and losses.size == event.size()
  require losses[from - event.from] == :all_three
  claim from < result <= event.to and losses[result - 1 - event.from] == :all_three
  claim not is_soon_lost(quarters, event, losses, result)
  claim every last in from..result - 1 {
    if losses[last - event.from] == :all_three { is_soon_lost(quarters, event, losses, last + 1) }
  }

  var end = from + 1
  for at in from + 1..event.to {
    if not is_short_gap(quarters, end, at) { break }
    if losses[at - event.from] == :all_three { end = at + 1 }
  }

  end
}

// The end of the first dip, if it begins in the time that the contacts have.
fn end_of_prompt_dip(quarters: [Quarter], limits: Limits) -> Int? {
  from = try quarters.find_where(quarter => quarter.is_low(limits))
  if from > contact_quarters(limits) { return none }
  length =
    quarters[from..].find_where(quarter => not quarter.is_low(limits)) else return quarters.size
  from + length
}
