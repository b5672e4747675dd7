// Stretches of time, and how one is cut into labeled parts. Both an event's stages and its lost
// wires are cut here, so neither can have a gap or an overlap.
import ./supply { quarter_ms, quarters_per_cycle }

// The quarters from `from` up to, but not including, `to`.
pub data Span { from: Size, to: Size } where from <= to

pub fn Span.size(self) -> Size { @to - @from }

pub fn Span.ms(self) -> Int { @size() * quarter_ms }

pub fn Span.from_ms(self) -> Int { @from * quarter_ms }

pub fn Span.to_ms(self) -> Int { @to * quarter_ms }

pub fn Span.overlaps(self, other: Span) -> Bool { @from < other.to and other.from < @to }

// The same in whole cycles, for readings. To time it or draw it, ask for its quarters.
pub data CycleSpan { from: Size, to: Size } where from <= to

pub fn CycleSpan.size(self) -> Size { @to - @from }

pub fn CycleSpan.quarters(self) -> Span {
  Span { from: @from * quarters_per_cycle, to: @to * quarters_per_cycle }
}

pub data Run<T> { label: T, span: Span }

// Whether the runs follow each other from one end of `whole` to the other, and add up to it.
pub spec fn is_tiling<T>(runs: [Run<T>], whole: Span) -> Bool {
  runs.sum(run => run.span.to - run.span.from) == whole.to - whole.from
    and (every run in runs { whole.from <= run.span.from < run.span.to <= whole.to })
    and (every i in 1..runs.size { runs[i - 1].span.to == runs[i].span.from })
    and if runs.is_empty() {
      whole.from == whole.to
    } else {
      runs[0].span.from == whole.from and runs[runs.size - 1].span.to == whole.to
    }
}

// Joins equal neighbors. `labels` has one label for each position in `whole`.
pub fn runs_of<T: Equal + Copy + Owned>(labels: [T], whole: Span) -> List<Run<T>> {
  require labels.size == whole.size()
  claim is_tiling(result, whole)
  claim every run in result {
    every at in run.span.from..run.span.to { labels[at - whole.from] == run.label }
  }

  claim every i in 1..result.size { result[i - 1].label != result[i].label }

  var runs = List<Run<T>>()
  var from = whole.from
  while from < whole.to {
    invariant runs.is_empty()
      or from == whole.to
      or runs[runs.size - 1].label != labels[from - whole.from]

    label = labels[from - whole.from]
    var to = from + 1
    while to < whole.to and labels[to - whole.from] == label { to += 1 }
    runs.push(Run { label, span: Span { from, to } })
    from = to
  }

  runs
}

// Whether the label at `at` is one of `least` equal labels in a row.
pub fn lasts<T: Equal>(labels: [T], at: Size, least: Size) -> Bool {
  require at < labels.size

  for from in max(at + 1 - least, 0)..=min(at, labels.size - least) {
    if labels[from..from + least].all(label => label == labels[at]) { return true }
  }

  false
}
