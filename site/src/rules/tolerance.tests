import ./sketches { sketch }

fn outcome(letters: Str, feed: Feed, limit: Percent, ride_through_ms: RideThrough) -> Outcome {
  quarters = sketch(letters)
  Tolerance { feed, limit, ride_through_ms }.judge(quarters, Span { from: 0, to: quarters.size })
}

test "a dip within a cycle of the ride-through is too close to call" {
  verdicts = [79, 80, 120, 121].map(ms => outcome("=.....=", :l1, 70, ms).verdict)
  expect verdicts == [:dropped, :close, :close, :held]
}

test "only a dip under the limit counts" {
  expect outcome("=sssss=", :l1, 60, 0).verdict == :held
  expect outcome("=sssss=", :l1, 61, 0).verdict == :dropped
}

test "one lost wire stops its own loads and the three-phase ones" {
  expect Feed.all.map(feed => outcome("=22222=", feed, 70, 20).verdict)
    == [:held, :dropped, :held, :dropped]
}

test "dips that are a whole cycle apart aren't added together" {
  expect outcome("=..=...=..=", :l3, 70, 100)
    == Outcome { verdict: :held, dip: Span { from: 16, to: 28 } }
}

test "a dip that runs off the capture can't be called safe" {
  expect outcome("=...", :l1, 70, 5000).verdict == :unknown
  expect outcome("...=", :l1, 70, 5000).verdict == :unknown
  expect outcome("=...", :l1, 70, 20).verdict == :dropped
  expect outcome("=222", :l1, 70, 5000).verdict == :held
}

test "equipment drops in the first dip that's long enough" {
  quarters = sketch("=.=....=......=")
  tolerance = Tolerance { feed: :l1, limit: 70, ride_through_ms: 30 }
  expect tolerance.drops_at_ms(quarters, Span { from: 4, to: 56 }) == 90
}

type ShortRide = Int where 0 <= it <= 100

test "just what probably dropped has a time of dropping" (dead: List<Bool>, ms: ShortRide) {
  quarters = sketch(dead.map(is_dead => if is_dead { "." } else { "=" }).join(""))
  tolerance = Tolerance { feed: :l2, limit: 50, ride_through_ms: ms }
  event = Span { from: 0, to: quarters.size }
  expect (tolerance.judge(quarters, event).verdict == :dropped)
    == (tolerance.drops_at_ms(quarters, event) is not none)
}

// Unlike a sketch, this has a letter for each quarter.
fn flicker(letters: Str) -> List<Quarter> {
  letters.bytes.map(letter => sketch("{Char(letter)}")[0])
}

fn flicker_outcome(letters: Str, ride_through_ms: RideThrough) -> Outcome {
  Tolerance { feed: :l1, limit: 70, ride_through_ms }.judge(flicker(letters), Span {
    from: 0,
    to: letters.size,
  })
}

test "a dip runs from its first low quarter to its last, over gaps of under a cycle" {
  expect flicker_outcome("====..===s=..====...====", 45)
    == Outcome { verdict: :close, dip: Span { from: 4, to: 13 } }
}

test "a dip that's under a cycle from an end of the capture may have gone on beyond it" {
  expect ["===..====", "====..===", "====..===="].map(it => flicker_outcome(it, 5000).verdict)
    == [:unknown, :unknown, :held]
}

test "the longest dip and the time of dropping agree with a plain model" (
  dead: List<Bool>,
  ms: ShortRide,
  a: u8,
  b: u8,
) {
  letters = dead.map(is_dead => if is_dead { "." } else { "==" }).join("")

  // Cutting at each whole healthy cycle leaves the dips, with some health at their ends.
  var dips = List<Span>(), at = 0
  for piece in letters.split_text("====") {
    if piece.find('.') is some(first) and piece.find_last('.') is some(last) {
      dips.push(Span { from: at + first, to: at + last + 1 })
    }

    at += piece.size + 4
  }

  tolerance = Tolerance { feed: :l1, limit: 70, ride_through_ms: ms }
  (start, end) = (Int(a) % (letters.size + 1), Int(b) % (letters.size + 1))
  for (from, to) in [(0, letters.size), (min(start, end), max(start, end))] {
    touching = dips.filter(dip => dip.to > from and dip.from < to)
    expect tolerance.judge(flicker(letters), Span { from, to }).dip.ms()
      == (touching.map(dip => dip.ms()).max() else 0)
    expect tolerance.drops_at_ms(flicker(letters), Span { from, to })
      == touching.first_where(dip => dip.ms() > ms + 20).map(dip => dip.from_ms() + ms)
  }
}

test "four quarters end no dip if the waves show that they're short of a cycle" {
  var quarters = flicker("====..====..=====..====")
  for at in [6, 12] { quarters[at].begins_short_gap = true }
  expect longest_dip(quarters, Span { from: 4, to: 19 }, :l1, 70) == Span { from: 4, to: 12 }
}

test "a dip that's partly in an event counts whole, and one that's only beside it doesn't" {
  quarters = flicker("====..==....=====..====")
  for (from, to, expected) in [(4, 5, 40), (6, 7, 40), (11, 18, 40), (12, 18, 10), (12, 17, 0)] {
    expect longest_dip(quarters, Span { from, to }, :l1, 70).ms() == expected
  }
}

test "it may drop equipment before the event, or run off the capture far from it" {
  event = Span { from: 40, to: 44 }
  tolerance = Tolerance { feed: :l1, limit: 70, ride_through_ms: 100 }
  expect tolerance.drops_at_ms(sketch("=sssssssss.=="), event) == 120
  patient = Tolerance { ..tolerance, ride_through_ms: 5000 }
  verdicts = ["ssssssssss.==", "s=ssssssss.==", "==========.ss", "==========.=s"].map(
    letters => patient.judge(sketch(letters), event).verdict
  )

  expect verdicts == [:unknown, :held, :unknown, :held]
}

test "a short gap of four quarters joins dips across either end of an event" {
  var quarters = flicker("====..====..====..====")
  for at in [6, 12] { quarters[at].begins_short_gap = true }
  expect longest_dip(quarters, Span { from: 10, to: 12 }, :l1, 70) == Span { from: 4, to: 18 }
}
