import ./rules/limits { standard }
import ./rules/events { find_events }
import ./rules/sketches { sketch }

test "a headline gives the cause and the outcome" {
  for (letters, expected) in [
    ("=s..S..X.~|", "Power cut, generator took over"),
    ("=22S22X..|", "L2 alone lost, generator took over"),
    ("=2ddd|", "L1 and L3 lost, no changeover"),
    ("=ssSssX..|", "Sag, generator took over"),
    ("=..S..", "Power cut, unfinished"),
    ("SX=..X.|", "Power cut, mains took over"),
    ("SX=X..|", "Switched back to the mains"),
    ("=S=X..|", "Switched to the generator"),
    ("=X..", "Switched, unfinished"),
    ("SX=X.==..|", "Switched, then a power cut"),
    ("X=X.==..S..X.|", "Switched, then a power cut"),
    ("X=X..S..X.|", "Switched, then a power cut"),
    ("=X.==..", "Switched, then a power cut"),
    ("=X.==22|", "Switched to the generator"),
    ("=X.==X..|", "Switched back to the mains"),
    ("=.S.X.==..|", "Power cut, generator took over"),
  ] {
    quarters = sketch(letters)
    expect headline(find_events(quarters, standard)[0], quarters) == expected
  }
}

test "a break that begins up to 10 ms before either of two moves is no power cut" {
  for (early, expected) in [(2, "Switched back to the mains"), (3, "Switched, then a power cut")] {
    var quarters = sketch("=X..==X..|")
    for at in 4..6 { quarters[at].is_on_generator = false }
    for at in 20..20 + early { quarters[at].is_on_generator = true }
    expect headline(find_events(quarters, standard)[0], quarters) == expected
  }
}

test "a tolerance is given exactly, in its largest whole unit" {
  texts = [0, 1234, 7000, 600_000].map(ms => tolerance(Tolerance {
    feed: :l2,
    limit: 70,
    ride_through_ms: ms,
  }))

  expect texts == ["0 ms", "1234 ms", "7 s", "10 min"].map(time => "L2 · bears {time} under 70%")
}

test "a length is never rounded" {
  expect [995, 1000, 1005, 1260].map(duration) == ["995 ms", "1.00 s", "1.005 s", "1.26 s"]
  expect [5, 20, 30, 40].map(cycles) == ["0.25 cycles", "1 cycle", "1.5 cycles", "2 cycles"]
}

test "just the limits that aren't standard are named, each exactly" {
  expect changed_limits(standard).is_empty()
  expect changed_limits(Limits { ..standard, fastest_hertz: 52 }) == ["fastest steady 52 Hz"]
  site = Limits {
    low_volts: 196,
    high_volts: 265,
    lost_volts: 120,
    slowest_hertz: 47.1,
    fastest_hertz: 51.26,
    contact_ms: 1500,
  }

  expect changed_limits(site) == [
    "low under 196 V", "high over 265 V", "lost under 120 V", "slowest steady 47.1 Hz",
    "fastest steady 51.26 Hz", "contact time 1,500 ms",
  ]
}
