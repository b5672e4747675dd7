import ./limits { standard }
import ./events { find_events }
import ./sketches { sketch, sketch_cycles }
import ./supply { Centihertz, Decivolts, Reading }

fn with_l2(readings: [(Decivolts, Centihertz?)]) -> List<Cycle> {
  healthy = sketch_cycles("=")[0]
  readings.map(((strength, frequency)) => Cycle { ..healthy, l2: Reading(strength, frequency) })
}

fn of_strengths(strengths: [Decivolts]) -> List<Warning> {
  find_warnings(
    with_l2(strengths.map(strength => (strength, some(Centihertz(5000))))),
    [],
    standard,
  )
}

fn of_frequencies(frequencies: [Centihertz?]) -> List<Warning> {
  find_warnings(with_l2(frequencies.map(frequency => (Decivolts(2300), frequency))), [], standard)
}

test "it takes three cycles in a row that are past a limit" {
  expect of_strengths([]).is_empty() and of_strengths([2530, 2530, 2530]).is_empty()
  expect of_strengths([4000, 4000, 2300, 4000, 4000]).is_empty()
  expect of_strengths([2531, 2531, 2531]).size == 1
  expect of_frequencies([4875, 4875, 4875, 5125, 5125, 5125]).is_empty()
  expect of_frequencies([4500, 4500, none, 4500, 4500]).is_empty()
  expect of_frequencies([4874, 5126, 4874]).size == 1
}

test "one warning sums up all the stretches, and nothing that's shorter" {
  expect of_strengths([5000, 2300, 2600, 2700, 2600, 2300, 2600, 3000, 2600, 2600, 2300, 5000])
    == [Warning { trouble: :overvoltage(:l2), worst: 3000, from_ms: 40, ms: 140 }]
}

test "the worst frequency is the furthest from 50 Hz, on either side" {
  expect of_frequencies([4700, 4800, 4800, 5000, 5200, 5400, 5200, 5000, 3000])
    == [Warning { trouble: :frequency, worst: 5400, from_ms: 0, ms: 120 }]
  expect of_frequencies([5200, 4700, 5200])[0].worst == 4700
}

test "a wrong frequency counts only outside events, and an overvoltage anywhere" {
  letters = "=~~~~s~~~~~|"
  var cycles = sketch_cycles(letters.replace("|", "=".repeat(50)))
  for at in 6..9 {
    cycles[at].l1 = Reading(2600, 4000)
    cycles[at].l3 = Reading(2700, 4000)
  }

  var quarters = sketch(letters)
  expect find_warnings(cycles, find_events(quarters, standard), standard) == [
    Warning { trouble: :overvoltage(:l1), worst: 2600, from_ms: 120, ms: 60 },
    Warning { trouble: :overvoltage(:l3), worst: 2700, from_ms: 120, ms: 60 },
    Warning { trouble: :frequency, worst: 4700, from_ms: 20, ms: 80 },
  ]

  // A cycle that's partly in an event isn't outside it.
  quarters[15].l1 = 0
  expect find_warnings(cycles, find_events(quarters, standard), standard)
    .all(it => it.trouble != :frequency)
}

test "a site's limits decide what's too high" {
  site = Limits { ..standard, high_volts: 265 }
  expect find_warnings(with_l2(List.filled(3, (2650, 5000))), [], site).is_empty()
  expect find_warnings(with_l2(List.filled(3, (2651, 5000))), [], site).size == 1
}

test "a wrong frequency isn't hidden by a steady one that's further from 50 Hz" {
  site = Limits { ..standard, slowest_hertz: 45, fastest_hertz: 50.5 }
  var cycles = with_l2(List.filled(3, (2300, 5100)))
  for edit cycle in cycles { cycle.l1 = Reading(2300, 4600) }
  expect find_warnings(cycles, [], site)
    == [Warning { trouble: :frequency, worst: 5100, from_ms: 0, ms: 60 }]
}
