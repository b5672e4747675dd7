// Says which stage each cycle of an event belongs to.
import ./runs { Span }
import ./supply { Cycle }

pub table Stage | label: Str | meaning: Str {
  sag           | "Sag"      | "The supply is in trouble, but at least one wire still has voltage."
  blackout      | "Blackout" | "All three wires are lost, and no start or transfer is under way."
  cranking      | "Cranking" | "From the start signal until the switch is told to move."
  transfer      | "Transfer" | "From the switch signal until voltage is back."
  recovery      | "Recovery" | "Voltage is back, but its strength or frequency isn't steady yet."
}

pub fn switch_moves(cycles: [Cycle], at: Size) -> Bool {
  require at < cycles.size

  at > 0 and cycles[at].is_on_generator != cycles[at - 1].is_on_generator
}

fn start_is_called(cycles: [Cycle], at: Size) -> Bool {
  require at < cycles.size

  at > 0
    and cycles[at].is_start_on
    and not cycles[at - 1].is_start_on
    and not cycles[at].is_on_generator
}

fn first_move(cycles: [Cycle], event: Span) -> Size? {
  require event.to <= cycles.size
  claim every at in event.from..(result else event.to) { not switch_moves(cycles, at) }
  claim if result is some(at) { event.from <= at < event.to and switch_moves(cycles, at) }

  for at in event.from..event.to {
    if switch_moves(cycles, at) { return at }
  }

  none
}

// Whether the start signal is on as the event begins, and the switch then moves to the generator.
fn begins_cranking(cycles: [Cycle], event: Span) -> Bool {
  require event.to <= cycles.size

  moved = first_move(cycles, event) else return false
  cycles[event.from].is_start_on and cycles[moved].is_on_generator
}

// Whether the event is a changeover to a generator that had been told to start before it began.
pub fn is_started_early(cycles: [Cycle], event: Span) -> Bool {
  require event.to <= cycles.size

  begins_cranking(cycles, event) and (event.from == 0 or cycles[event.from - 1].is_start_on)
}

// What the controller did last.
type Action = nothing | called_start | moved_switch(break_ends: Int)

// Returns one stage for each cycle of the event.
pub fn stages_of(cycles: [Cycle], event: Span) -> List<Stage> {
  require event.to <= cycles.size
  claim result.size == event.size()

  // Losing one wire or two is never called a blackout, and losing all three is never called a sag
  // or a recovery.
  claim every i, stage in result { fits(stage, cycles[event.from + i]) }

  // If the start signal is on as the event begins, the wait for the generator is all cranking.
  claim every moved in event.from..event.to {
    if cycles[event.from].is_start_on
        and (every at in event.from..moved { not switch_moves(cycles, at) })
        and switch_moves(cycles, moved)
        and cycles[moved].is_on_generator {
      every i in 0..moved - event.from { result[i] == :cranking }
    }
  }

  mains_back = mains_back_at(cycles, event)
  var action: Action = if begins_cranking(cycles, event) { :called_start } else { :nothing }
  var stages = List<Stage>()
  for at in event.from..event.to {
    invariant if begins_cranking(cycles, event) and first_move(cycles, event) is some(moved) {
      (at > moved or action == :called_start)
        and every i in 0..min(at, moved) - event.from { stages[i] == :cranking }
    }

    if switch_moves(cycles, at) {
      action = :moved_switch(at + break_length(cycles[at..event.to]))
    } else if action == :nothing and start_is_called(cycles, at) {
      action = :called_start
    }

    stages.push(match action {
      :moved_switch(break_ends) if at < break_ends => :transfer
      :called_start if at < mains_back => :cranking
      _ if cycles[at].is_dead() => :blackout
      :nothing if at < mains_back => :sag
      else => :recovery
    })
  }

  stages
}

pub spec fn fits(stage: Stage, cycle: Cycle) -> Bool {
  are_all_lost = cycle.l1.strength < 230 and cycle.l2.strength < 230 and cycle.l3.strength < 230
  match stage {
    :blackout => are_all_lost
    :sag | :recovery => not are_all_lost
    :cranking | :transfer => true
  }
}

// Where the supply returns by itself. If the switch moves, it's the switch that brings it back.
fn mains_back_at(cycles: [Cycle], event: Span) -> Int {
  require event.to <= cycles.size

  if first_move(cycles, event) is not none { return event.to }
  during = cycles[event.from..event.to]
  last_bad = during.find_last_where(cycle => cycle.loss() != :nothing)
    else during.find_last_where(cycle => cycle.is_low())
    else return event.from
  event.from + last_bad + 1
}

// How many cycles pass before the switch's break is over. A fast switch may only dent the voltage,
// and one that makes before it breaks takes just the cycle in which it moved.
fn break_length(cycles: [Cycle]) -> Int {
  end_of_first_run(cycles, cycle => cycle.is_dead())
    else end_of_first_run(cycles, cycle => cycle.is_low())
    else 1
}

fn end_of_first_run(cycles: [Cycle], is_in_run: fn(Cycle) -> Bool) -> Int? {
  from = try cycles.find_where(is_in_run)
  length = cycles[from..].find_where(cycle => not is_in_run(cycle)) else return cycles.size
  from + length
}
