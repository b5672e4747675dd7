// From waves to what's said of the equipment.
import ./rules/tolerance { Verdict }
import ./scenes { Dip, Scene }

test "a break of 24 ms is too close to call for the contactors, wherever in a cycle it begins" {
  for step in 0..=40 {
    from = 508.0 + F64(step) / 2.0
    found = findings(Scene { ms: 2000.0, dips: [Dip { from, to: from + 24.0 }] }.entry(), examples)
    expect found.map(it => it.outcome.verdict) == [:held, :held, :held, :close, :held, :held, :held]
  }
}

test "a shallow dip of one cycle is seen, though it's split between two" {
  entry = Scene { ms: 2000.0, dips: [Dip { from: 510.0, to: 530.0, volts: 200.0 }] }.entry()
  expect findings(entry, [example("Relay", :l1, 90, 20)])[0].outcome.verdict == :close
}
