import ./sketches { sketch }

fn outcome(letters: Str, feed: Feed, limit: Percent, ride_through_ms: RideThrough) -> Outcome {
  quarters = sketch(letters)
  Tolerance { feed, limit, ride_through_ms }.judge(quarters, Span { from: 0, to: quarters.size })
}

test "a dip within a cycle of the ride-through is too close to call" {
  verdicts = [79, 80, 120, 121].map(ms => outcome("=.....=", :l1, 70, ms).verdict)
  expect verdicts == [:dropped, :close, :close, :held]
}

test "only a dip under the limit counts" {
  expect outcome("=sssss=", :l1, 60, 0).verdict == :held
  expect outcome("=sssss=", :l1, 61, 0).verdict == :dropped
}

test "one lost wire stops its own loads and the three-phase ones" {
  expect Feed.all.map(feed => outcome("=22222=", feed, 70, 20).verdict)
    == [:held, :dropped, :held, :dropped]
}

test "separate dips aren't added together" {
  expect outcome("=..=...=..=", :l3, 70, 100)
    == Outcome { verdict: :held, dip: Span { from: 16, to: 28 } }
}

test "a dip that runs off the capture can't be called safe" {
  expect outcome("=...", :l1, 70, 5000).verdict == :unknown
  expect outcome("...=", :l1, 70, 5000).verdict == :unknown
  expect outcome("=...", :l1, 70, 20).verdict == :dropped
  expect outcome("=222", :l1, 70, 5000).verdict == :held
}

test "equipment drops in the first dip that's long enough" {
  quarters = sketch("=.=....=......=")
  tolerance = Tolerance { feed: :l1, limit: 70, ride_through_ms: 30 }
  expect tolerance.drops_at_ms(quarters, Span { from: 4, to: 56 }) == 90
}

type ShortRide = Int where 0 <= it <= 100

test "just what probably dropped has a time of dropping" (dead: List<Bool>, ms: ShortRide) {
  quarters = sketch(dead.map(is_dead => if is_dead { "." } else { "=" }).join(""))
  tolerance = Tolerance { feed: :l2, limit: 50, ride_through_ms: ms }
  event = Span { from: 0, to: quarters.size }
  expect (tolerance.judge(quarters, event).verdict == :dropped)
    == (tolerance.drops_at_ms(quarters, event) is not none)
}
