// Says which of the measured losses are listed. A live wave looks dead near its zero crossings, so
// wires that go together can seem to go a quarter or two apart, and that mustn't be reported.
import ./runs { lasts }
import ./supply { Loss, quarters_per_cycle }

// Returns one loss for each quarter, which is the measured one unless that's left out.
pub fn listed(measured: [Loss]) -> List<Loss> {
  claim result.size == measured.size
  claim every at, loss in result { loss == measured[at] or loss == :nothing }

  // 15 ms without the same wires is always listed, whatever is beside it.
  claim every at in 2..measured.size {
    if measured[at - 2] == measured[at] and measured[at - 1] == measured[at] {
      every same in at - 2..=at { result[same] == measured[same] }
    }
  }

  // Up to 10 ms without one wire or two isn't listed by itself, or at the edge of a full cut.
  claim every at, loss in result {
    is_sliver = is_all_or_none(measured, at - 1)
        and (is_all_or_none(measured, at + 1) or is_all_or_none(measured, at + 2))
      or is_all_or_none(measured, at - 2) and is_all_or_none(measured, at + 1)
    if is_sliver { loss == :nothing or loss == :all_three }
  }

  are_sure = List.filled_by(measured.size, at => {
    measured[at] == :nothing or lasts(measured, at, if measured[at] == :all_three { 2 } else { 3 })
  })

  // Brief losses that fill a whole cycle between them are real, as when poles open one by one, so
  // the widest of them is listed.
  List.filled_by(measured.size, at => {
    is_real = are_sure[at] or lasts(are_sure, at, quarters_per_cycle) and is_widest(measured, at)
    if is_real { measured[at] } else { :nothing }
  })
}

fn is_widest(measured: [Loss], at: Size) -> Bool {
  require at < measured.size

  nearby = measured[max(at - 2, 0)..min(at + 3, measured.size)]
  nearby.all(other => wire_count(other) <= wire_count(measured[at]))
}

table wire_count(loss: Loss) -> Int {
  :nothing   => 0
  :one(_)    => 1
  :two(_, _) => 2
  :all_three => 3
}

// Whether no wire is lost there, or all three are and it's for more than that one quarter.
spec fn is_all_or_none(measured: [Loss], at: Int) -> Bool {
  match measured.get(at) else :nothing {
    :nothing => true
    :all_three => measured.get(at - 1) == :all_three or measured.get(at + 1) == :all_three
    else => false
  }
}
