import ./sketches { cycle }

test "a frequency is dropped just under 46 V" {
  expect Reading(460, 5000).frequency == 5000
  expect Reading(459, 5000).frequency is none
}

test "a cycle's frequency is that of its strongest wire that has one" {
  mixed = Cycle { l1: Reading(900, 4700), l2: Reading(2300, none), l3: Reading(1800, 4900) }
  expect mixed.frequency() == 4900
}

test "one, two and three lost wires are told apart" {
  expect cycle(2300, 230, 2300).loss() == :nothing
  expect cycle(2300, 229, 2300).loss() == :one(:l2)
  expect cycle(0, 2300, 0).loss() == :two(:l1, :l3)
  expect cycle(229, 0, 100).loss() == :all_three
}

test "steady means within 10% of 230 V and 2.5% of 50 Hz" {
  expect cycle(2070, 2300, 2530, frequency: 4875).is_steady()
  expect cycle(2300, 2300, 2300, frequency: 5125).is_steady()
  expect not cycle(2069, 2300, 2300).is_steady()
  expect not cycle(2300, 2300, 2531).is_steady()
  expect not cycle(2300, 2300, 2300, frequency: 4874).is_steady()
  expect not cycle(2300, 2300, 2300, frequency: 5126).is_steady()
}
