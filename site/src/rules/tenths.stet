// Rounds an event's times to tenths of a second, so that its stages still add up to its length.

const tenth_ms = 100

// A half goes up.
pub fn nearest_tenths(ms: Size) -> Size {
  claim result * 100 - 50 <= ms < result * 100 + 50

  (ms + tenth_ms / 2) / tenth_ms
}

// Each length is rounded down, and the tenths that the whole then lacks go to those that lost most.
pub fn tenths_that_add_up(lengths_ms: [Size]) -> List<Int> {
  claim result.size == lengths_ms.size
  claim result.sum() == (lengths_ms.sum() + 50) / 100

  // No length is out by as much as a tenth, so one that's in whole tenths is given exactly.
  claim every i, ms in lengths_ms { ms - 100 < result[i] * 100 < ms + 100 }

  // Where plain rounding adds up, this is plain rounding.
  claim if lengths_ms.sum(ms => (ms + 50) / 100) == (lengths_ms.sum() + 50) / 100 {
    every i, ms in lengths_ms { result[i] == (ms + 50) / 100 }
  }

  var tenths: List<Int> = lengths_ms.map(ms => ms / tenth_ms)
  whole = nearest_tenths(lengths_ms.sum())
  var lacking = whole - tenths.sum()
  for lost_ms in reverse 1..tenth_ms {
    invariant lacking >= 0 and tenths.sum() + lacking == whole
    invariant is_fair(tenths, lengths_ms)

    for i, ms in lengths_ms {
      invariant lacking >= 0 and tenths.sum() + lacking == whole
      invariant every j, other in lengths_ms {
        if other % 100 < lost_ms or other % 100 == lost_ms and j >= i {
          tenths[j] == other / 100
        } else {
          lacking == 0 or tenths[j] > other / 100
        }
      }

      if lacking > 0 and ms % tenth_ms == lost_ms {
        tenths[i] += 1
        lacking -= 1
      }
    }
  }

  proof sums_keep_order(tenths, lengths_ms, 100)
  proof sums_keep_order(tenths, lengths_ms.map(ms => (ms + 50) / 100), 1)
  tenths
}

// Each length is rounded down or up, and none goes up while one with more left over goes down.
spec fn is_fair(tenths: [Int], lengths_ms: [Size]) -> Bool {
  tenths.size == lengths_ms.size and every i, ms in lengths_ms {
    tenths[i] == ms / 100
      or tenths[i] == ms / 100 + 1 and every j, other in lengths_ms {
        if other % 100 > ms % 100 { tenths[j] > other / 100 }
      }
  }
}

// If one list's items are all on one side of another's, so is its sum, unless they're all equal.
proof fn sums_keep_order(first: [Int], second: [Int], scale: Int) {
  require first.size == second.size and (scale == 1 or scale == 100)

  spec are_equal = every i, item in first { item * scale == second[i] }
  claim if are_equal { first.sum() * scale == second.sum() }
  claim if every i, item in first { item * scale <= second[i] } {
    are_equal or first.sum() * scale < second.sum()
  }

  claim if every i, item in first { item * scale >= second[i] } {
    are_equal or first.sum() * scale > second.sum()
  }

  if first.size > 0 {
    sums_keep_order(first[..first.size - 1], second[..second.size - 1], scale)
  }
}
