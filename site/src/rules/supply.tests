import ./limits { standard }

fn quarter(l1: Decivolts, l2: Decivolts, l3: Decivolts) -> Quarter {
  Quarter { l1, l2, l3, pace: Pace(5000) }
}

test "a frequency is dropped just under 46 V" {
  expect Reading(460, 5000).frequency == 5000
  expect Reading(459, 5000).frequency is none
}

test "a cycle's frequency is that of its strongest wire that has one" {
  mixed = Cycle { l1: Reading(900, 4700), l2: Reading(2300, none), l3: Reading(1800, 4900) }
  expect mixed.frequency() == 4900
}

test "one, two and three lost wires are told apart" {
  expect quarter(2300, 230, 2300).loss(standard) == :nothing
  expect quarter(2300, 229, 2300).loss(standard) == :one(:l2)
  expect quarter(0, 2300, 0).loss(standard) == :two(:l1, :l3)
  expect quarter(229, 0, 100).loss(standard) == :all_three
}

test "steady means within 10% of 230 V, at a steady frequency" {
  expect quarter(2070, 2300, 2530).is_steady(standard)
  expect not quarter(2069, 2300, 2300).is_steady(standard)
  expect not quarter(2300, 2300, 2531).is_steady(standard)
  expect not Quarter { l1: 2300, l2: 2300, l3: 2300, pace: Pace(none) }.is_steady(standard)
}

test "a site's limits move each of those lines" {
  site = Limits {
    ..standard,
    low_volts: 196,
    high_volts: 265,
    lost_volts: 120,
    slowest_hertz: 47,
    fastest_hertz: 52,
  }

  expect quarter(1199, 1200, 2300).loss(site) == :one(:l1)
  expect quarter(1960, 2300, 2650).is_steady(site)
  expect not quarter(1959, 2300, 2300).is_steady(site)
  expect not quarter(2300, 2300, 2651).is_steady(site)
  expect [4699, 4700, 5200, 5201].map(it => Pace(Centihertz(it)).is_steady(site))
    == [false, true, true, false]
}
