// Rounds an event's times to tenths of a second, so that its stages still add up to its length.

const tenth_ms = 100

// A half goes up.
pub fn nearest_tenths(ms: Size) -> Size {
  claim result * 100 - 50 <= ms < result * 100 + 50

  (ms + tenth_ms / 2) / tenth_ms
}

// Each length is rounded down, and the tenths that the whole then lacks go to those that lost most.
pub fn tenths_that_add_up(lengths_ms: [Size]) -> List<Int> {
  claim result.size == lengths_ms.size
  claim result.sum() == (lengths_ms.sum() + 50) / 100

  // No length is out by as much as a tenth, so one that's in whole tenths is given exactly.
  claim every i, ms in lengths_ms { ms - 100 < result[i] * 100 < ms + 100 }

  // Where plain rounding adds up, this is plain rounding.
  claim if lengths_ms.sum(ms => (ms + 50) / 100) == (lengths_ms.sum() + 50) / 100 {
    every i, ms in lengths_ms { result[i] == (ms + 50) / 100 }
  }

  var tenths: List<Int> = lengths_ms.map(ms => ms / tenth_ms)
  var lacking = nearest_tenths(lengths_ms.sum()) - tenths.sum()
  for lost_ms in reverse 1..tenth_ms {
    for i, ms in lengths_ms {
      if lacking > 0 and ms % tenth_ms == lost_ms {
        tenths[i] += 1
        lacking -= 1
      }
    }
  }

  tenths
}
