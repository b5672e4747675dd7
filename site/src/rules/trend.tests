import ./limits { standard }
import ./events { find_events }
import ./sketches { sketch }

fn direction(lengths_ms: [Size]) -> Direction? { drift_of(lengths_ms)?.direction() }

test "the medians of the two halves are compared, without the middle one" {
  expect drift_of([100, 200, 9000, 300, 500]) == Drift { earlier_ms: 150, later_ms: 400 }
  expect drift_of([100, 200, 300]) is none
}

test "a change has to be over a tenth, and over two cycles" {
  expect direction([1000, 1000, 1100, 1100]) == :level
  expect direction([1000, 1000, 1120, 1120]) == :slower
  expect direction([100, 100, 140, 140]) == :level
  expect direction([100, 100, 160, 160]) == :slower
  expect direction([1000, 1000, 880, 880]) == :faster
}

test "among six, one bad start isn't a trend" {
  expect direction([4000, 4000, 4000, 4000, 4000, 15_000]) == :level
}

test "a stage that has only ever got quicker is never called slower" (lengths: List<u16>) {
  expect direction(lengths.map(ms => Size(ms)).sorted().reversed()) != :slower
}

test "only whole cuts of all three wires that end on the generator are compared" {
  for (letters, is_compared) in [
    ("=..S..X.~|", true),
    ("=sS...X.~|", true),
    ("=22S22X.~|", false),
    ("=..S..|", false),
    ("=.=.S..X.|", false),
    ("=.S.=.X.|", true),
    ("=.S.S=.S.X.|", false),
    ("=S....X.|", true),
    ("S=....X.|", false),
    ("S=.S.S..X.|", false),
    ("=..S..X..", false),
    ("..S..X.~|", false),
    ("SX=..X.|", false),
    ("X=..X..S..X.|", false),
    ("X=X.==..S..X.|", false),
  ] {
    quarters = sketch(letters)
    expect is_comparable(find_events(quarters, standard)[0], quarters) == is_compared
  }
}
