import ./sketches { sketch_cycles }

test "weak cycles count for strength, but not for frequency" {
  expect survey(sketch_cycles("=s2~"), :l2) == Survey {
    strength: Range { lowest: 0, highest: 2300 },
    frequency: Range { lowest: 4700, highest: 5000 },
    timed_count: 3,
  }
}

test "a lost wire doesn't borrow the others' frequency" {
  expect survey(sketch_cycles("222"), :l2).frequency is none
  expect survey(sketch_cycles("222"), :l1).frequency == Range { lowest: 5000, highest: 5000 }
}
