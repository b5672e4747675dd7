test "a half goes up" {
  expect [0, 45, 50, 145, 150, 250, 4280].map(ms => nearest_tenths(ms)) == [0, 0, 1, 1, 2, 3, 43]
}

test "lengths that add up when they're plainly rounded are left so" {
  expect tenths_that_add_up([]).is_empty()
  expect tenths_that_add_up([250]) == [3]
  expect tenths_that_add_up([1010, 4280, 400, 620]) == [10, 43, 4, 6]
}

test "otherwise, those that are nearest to a half go the other way" {
  expect tenths_that_add_up([580, 1260, 6900, 320, 1780]) == [6, 12, 69, 3, 18]
  expect tenths_that_add_up([1000, 4020, 240, 20]) == [10, 40, 3, 0]
}

test "of two that are as near to a half, the earlier is rounded up" {
  expect tenths_that_add_up([250, 250]) == [3, 2]
  expect tenths_that_add_up(List.filled(10, 20)) == [1, 1, 0, 0, 0, 0, 0, 0, 0, 0]
}

// Rounds plainly, and then moves the length that's furthest out until the sum is right.
fn mended_one_by_one(lengths_ms: [Size]) -> List<Int> {
  var tenths: List<Int> = lengths_ms.map(ms => (ms + 50) / 100)
  whole = (lengths_ms.sum() + 50) / 100
  while tenths.sum() != whole {
    errors = List.filled_by(tenths.size, i => (tenths[i] * 100 - lengths_ms[i], i)).sorted()
    if tenths.sum() < whole {
      tenths[errors[0].1] += 1
    } else {
      tenths[errors[errors.size - 1].1] -= 1
    }
  }

  tenths
}

test "as few lengths as possible differ from plain rounding" (quarter_counts: List<u8>) {
  lengths_ms: List<Size> = quarter_counts.map(count => Int(count) * 5)
  expect tenths_that_add_up(lengths_ms) == mended_one_by_one(lengths_ms)
}
