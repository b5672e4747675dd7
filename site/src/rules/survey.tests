import ./sketches { sketch_cycles }

test "weak cycles don't count for frequency" {
  expect survey(sketch_cycles("=s2~"), :l2)
    == Survey { frequency: Range { lowest: 4700, highest: 5000 }, timed_count: 3 }
}

test "a lost wire doesn't borrow the others' frequency" {
  expect survey(sketch_cycles("222"), :l2).frequency is none
  expect survey(sketch_cycles("222"), :l1).frequency == Range { lowest: 5000, highest: 5000 }
}

test "the cursors take the cycles that are mostly between them, and always take one" {
  for (from_ms, to_ms, from, to) in [
    (29, 70, 1, 4),
    (30, 69, 2, 3),
    (31, 45, 1, 2),
    (35, 49, 2, 3),
    (0, 0, 0, 1),
    (0, 115, 0, 5),
    (105, 115, 4, 5),
  ] {
    expect cycles_between(from_ms, to_ms, 5) == CycleSpan { from, to }
  }
}
