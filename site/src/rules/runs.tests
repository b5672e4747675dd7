test "equal neighbors are joined, and a label may come back" {
  runs = runs_of([7, 7, 3, 7], Span { from: 10, to: 14 })
  expect runs.map(run => (run.label, run.span.from, run.span.to))
    == [(7, 10, 12), (3, 12, 13), (7, 13, 14)]
}

test "the runs spell the labels out again" (labels: List<Bool>) {
  runs = runs_of(labels, Span { from: 5, to: 5 + labels.size })
  expect runs.flat_map(run => List.filled(run.span.size(), run.label)) == labels
}
