// Finds the events in a capture's cycles, and divides each by its stages and by its lost wires.
import ./runs { Run, Span, is_tiling, runs_of }
import ./stages { Stage, fits, stages_of, switch_moves }
import ./supply { Cycle, Loss }

// An event is over once the supply has been steady for a second.
pub const settling_cycles = 50

pub type Event {
  pub readonly span: Span,
  pub readonly stages: List<Run<Stage>>,
  pub readonly losses: List<Run<Loss>>,
}
  // An event's stages follow each other without gaps or overlaps, and add up to its length.
  claim is_tiling(@stages, @span)
  claim is_tiling(@losses, @span)

pub fn Event.new(cycles: [Cycle], span: Span) -> Event {
  require span.to <= cycles.size
  claim result.span == span
  claim is_faithful(result, cycles)

  Event {
    span,
    stages: runs_of(stages_of(cycles, span), span),
    losses: runs_of(cycles[span.from..span.to].map(cycle => cycle.loss()), span),
  }
}

// Each cycle of a reported loss has lost just those wires, so a lost wire is never folded into the
// loss of all three, however short it is. And each cycle of a stage fits that stage's name.
spec fn is_faithful(event: Event, cycles: [Cycle]) -> Bool {
  event.span.to <= cycles.size
    and (every run in event.losses {
      every at in run.span.from..run.span.to { cycles[at].loss() == run.label }
    })
    and (every run in event.stages {
      every at in run.span.from..run.span.to { fits(run.label, cycles[at]) }
    })
}

// A stage can come round twice, as when the mains flickers. This is the time in all of its turns.
pub fn Event.cycles_in(self, stage: Stage) -> Int {
  @stages.sum(run => if run.label == stage { run.span.size() } else { 0 })
}

pub proof fn stage_totals_add_up(event: Event) {
  claim event.cycles_in(:sag)
      + event.cycles_in(:blackout)
      + event.cycles_in(:cranking)
      + event.cycles_in(:transfer)
      + event.cycles_in(:recovery)
    == event.span.size()
}

pub fn find_events(cycles: [Cycle]) -> List<Event> {
  claim every event in result { is_faithful(event, cycles) }
  claim every i in 1..result.size { result[i - 1].span.to <= result[i].span.from }

  // No dip goes unreported: every cycle in which a wire is under 207 V is in some event.
  claim every at, cycle in cycles {
    if cycle.weakest() < 2070 {
      any event in result { event.span.from <= at < event.span.to }
    }
  }

  var events = List<Event>()
  var at = 0
  while at < cycles.size {
    if cycles[at].is_low() or switch_moves(cycles, at) {
      to = settles_at(cycles, at)
      events.push(Event(cycles, Span { from: at, to }))
      at = to
    } else {
      at += 1
    }
  }

  events
}

// Where the first steady second after `from` begins, or the capture's end if there isn't one.
fn settles_at(cycles: [Cycle], from: Size) -> Size {
  require from < cycles.size
  claim from < result <= cycles.size

  var steady_from = from + 1
  for at in from + 1..cycles.size {
    if not cycles[at].is_steady() or switch_moves(cycles, at) {
      steady_from = at + 1
    } else if at + 1 - steady_from == settling_cycles {
      return steady_from
    }
  }

  cycles.size
}

// Whether the capture shows the event from the healthy supply before it to the steady one after.
pub fn Event.is_whole(self, cycles: [Cycle]) -> Bool { 0 < @span.from and @span.to < cycles.size }

pub type Ending = to_generator | to_mains | same_source | unsettled

pub fn Event.ending(self, cycles: [Cycle]) -> Ending {
  after = cycles.get(@span.to) else return :unsettled
  if not @stages.any(run => run.label == :transfer) { return :same_source }
  if after.is_on_generator { :to_generator } else { :to_mains }
}

pub data LossTotal { loss: Loss, ms: Int }

// The time without each set of wires, in the order that they were first lost.
pub fn Event.loss_totals(self) -> List<LossTotal> {
  claim every run in @losses {
    run.label == :nothing or any total in result { total.loss == run.label }
  }

  claim every total in result { total.ms == @ms_without(total.loss) }

  var totals = List<LossTotal>()
  for run in @losses {
    if run.label == :nothing or totals.any(total => total.loss == run.label) { continue }
    totals.push(LossTotal { loss: run.label, ms: @ms_without(run.label) })
  }

  totals
}

pub fn Event.ms_without(self, loss: Loss) -> Int {
  @losses.sum(run => if run.label == loss { run.span.ms() } else { 0 })
}
