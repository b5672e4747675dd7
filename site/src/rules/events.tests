import ./limits { ContactMs, standard }
import ./sketches { sketch }

// Each event's stages and their lengths in cycles.
fn outline(letters: Str, limits: Limits = standard) -> List<Text> {
  find_events(sketch(letters), limits).map(
    event => event.stages.map(run => "{run.label.name} {F64(run.span.size()) / 4.0}").join(", ")
  )
}

fn endings(letters: Str) -> List<Ending> {
  quarters = sketch(letters)
  find_events(quarters, standard).map(event => event.ending(quarters))
}

test "a changeover has all five stages" {
  letters = "==ss...S....X.....s~~~~~|"
  expect outline(letters) == ["sag 2, blackout 3, cranking 4, transfer 5, recovery 6"]
  expect endings(letters) == [:to_generator]
}

test "a healthy supply has no events, even while the generator is tried" {
  expect outline("").is_empty() and outline("|S|S|").is_empty()
}

test "a dip needs no generator" {
  expect outline("=sss|") == ["sag 3"] and endings("=sss|") == [:same_source]
  expect outline("=s...ss|") == ["sag 1, blackout 3, recovery 2"]
}

test "cranking ends if the mains comes back first" {
  expect outline("=..S...~|") == ["blackout 2, cranking 3, recovery 1"]
  expect endings("=..S...~|") == [:same_source]
}

test "a start that came first is cranking only if the switch's first move is to the generator" {
  expect outline("S=s..=.X.~|") == ["cranking 5, transfer 1, recovery 1"]
  expect outline("S...X.|") == ["cranking 3, transfer 1"]
  expect outline("S=s..|") == ["sag 1, blackout 2"]
  expect outline("SX=..X.=X.|") == ["blackout 2, transfer 1, recovery 1, transfer 1"]
}

test "a flicker of the mains doesn't end the wait for the generator" {
  expect outline("=..==.S..=.X.|") == ["blackout 2, recovery 2, blackout 1, cranking 4, transfer 1"]
}

test "a return is a cycle with no wire low, between two losses of any wires" {
  expect outline("=2s=s.|") == ["sag 2, recovery 1, sag 1, blackout 1"]
  expect outline("=s=.|") == ["sag 2, blackout 1"]
  expect outline("=.=sSs|") == ["blackout 1, sag 2, cranking 1"]

  var quarters = sketch("=.=.|")
  quarters[8].begins_short_gap = true
  expect find_events(quarters, standard)[0].quarters_in(:sag) == 4
}

test "a fresh start ends the earlier cranking at the first return before it" {
  expect outline("=.S.=S.s=.S.X.|") == [
    "blackout 1, cranking 1, recovery 1, blackout 1, sag 1, recovery 1, blackout 1, cranking 1, transfer 1",
  ]
  expect outline("=.S.S=S=.S=.S.X.|") == [
    "blackout 1, cranking 1, recovery 1, cranking 2, recovery 1, blackout 1, cranking 1, transfer 1",
  ]
  expect outline("S=.S=.S.X.|") == ["cranking 1, recovery 1, blackout 1, cranking 1, transfer 1"]
  expect outline("=.S.S=.S.|") == ["blackout 1, cranking 1, recovery 1, blackout 1, cranking 1"]
}

test "it doesn't if it comes before the return, or after the switch has moved" {
  expect outline("=.S.S.S.=.X.|") == ["blackout 1, cranking 5, transfer 1"]
  expect outline("=.S.S=.X.S.|") == ["blackout 1, cranking 3, transfer 2"]
  expect outline("=.S.S=.X.X.S.|") == ["blackout 1, cranking 3, transfer 2, cranking 1"]
}

test "one lost wire is no blackout, and is reported apart from the switch's break" {
  letters = "=222S2222X2..~|"
  expect outline(letters) == ["sag 3, cranking 4, transfer 3, recovery 1"]
  expect find_events(sketch(letters), standard)[0].losses.map(run => (run.label, run.span.ms()))
    == [(:one(:l2), 160), (:all_three, 40), (:nothing, 20)]
}

test "wires that go one after another are each reported, even for one cycle" {
  expect find_events(sketch("=2d...2|"), standard)[0].losses.map(run => run.label)
    == [:one(:l2), :two(:l1, :l3), :all_three, :one(:l2)]
}

test "going back to the mains is an event from the moment that the switch moves" {
  expect outline("SX==X==...|") == ["transfer 5"] and endings("SX==X==...|") == [:to_mains]
  expect outline("=X==s|") == ["transfer 3"]
  expect outline("=X|=") == ["transfer 1"]
}

test "a generator that trips under its load makes a second blackout" {
  letters = "=.S.X.~~...~|"
  expect outline(letters)
    == ["blackout 1, cranking 1, transfer 1, recovery 2, blackout 3, recovery 1"]
  expect find_events(sketch(letters), standard)[0].quarters_in(:blackout) == 16
}

test "dips are one event unless a whole steady second parts them" {
  expect outline("=s|s|") == ["sag 1", "sag 1"]
  expect outline("=s{"=".repeat(49)}s|") == ["sag 51"]
}

test "an event that runs off either end of the capture isn't whole" {
  expect outline("=..S....") == ["blackout 2, cranking 4"] and endings("=..S....") == [:unsettled]
  expect endings("=.S.X.===") == [:unsettled]
  quarters = sketch("..|s|..")
  expect find_events(quarters, standard).map(event => event.is_whole(quarters))
    == [false, true, false]
}

test "each set of lost wires has a total of its own" {
  expect find_events(sketch("=22...=2d|"), standard)[0]
      .loss_totals()
      .map(total => (total.loss, total.ms))
    == [(:one(:l2), 60), (:all_three, 60), (:two(:l1, :l3), 20)]
}

test "the steady second has to be whole, and to begin a cycle after the switch's last move" {
  expect outline("=s{"=".repeat(49)}") == ["sag 1, recovery 49"]
  expect outline("=s{"=".repeat(49)}X=|") == ["sag 50, transfer 1"]
  expect outline("=s|X=|") == ["sag 1", "transfer 1"]
}

test "a swell or a slow frequency begins no event, but keeps one from ending" {
  var quarters = sketch("=~=s===|")
  quarters[2].l1 = 2531
  quarters[21].l3 = 2531
  expect find_events(quarters, standard).map(event => event.span) == [Span { from: 12, to: 22 }]
}

test "a start is cranking even if the switch has already moved in that event" {
  // The mains fails again just after the switch has gone back to it.
  expect outline("X=X.==..S....X.~|")
    == ["transfer 1, recovery 2, blackout 2, cranking 4, transfer 1, recovery 1"]
  expect outline("X=X.==..S....~|")
    == ["transfer 1, recovery 2, blackout 2, cranking 4, recovery 1"]

  // It goes back to a mains that's dead.
  expect outline("X=X...S....X.~|") == ["transfer 3, cranking 4, transfer 1, recovery 1"]
}

test "a start signal that comes on while the generator has the load is no cranking" {
  expect outline("X=..S..~|") == ["blackout 4, recovery 1"]
}

test "a wire that's still lost after the switch's break is no recovery" {
  expect outline("=.S.X.2222~|") == ["blackout 1, cranking 1, transfer 1, sag 4, recovery 1"]
  expect outline("X=X.2222") == ["transfer 1, sag 4"]
}

test "a start in a long sag is cranking, though a brief loss came before it" {
  expect outline("=ssSssss|") == ["sag 2, cranking 4"]
  expect outline("=.sSssss|") == ["blackout 1, sag 1, cranking 4"]
  expect outline("=2sSssss") == ["sag 2, cranking 4"]

  // This one comes when the mains is already back.
  expect outline("=.s=S~|") == ["blackout 1, recovery 3"]
}

test "the switch's break begins at most 500 ms after its own signal" {
  wait = "=".repeat(25)
  expect outline("=X{wait}..|") == ["transfer 27"] and outline("=X{wait}ss|") == ["transfer 27"]
  expect outline("=X{wait}=ss|") == ["transfer 1, recovery 27"]
  expect outline("=X=s{wait}..|") == ["transfer 2, recovery 25, blackout 2"]
  expect outline("=X{wait}X{wait}..|") == ["transfer 1, recovery 24, transfer 27"]

  var quarters = sketch("=X{wait}..|")
  quarters[104] = quarters[103]
  expect find_events(quarters, standard)[0].stages.map(run => (run.label, run.span.ms()))
    == [(:transfer, 20), (:recovery, 485), (:blackout, 35)]
}

// The transfer of a break that has the given gap in it, 600 ms after the switch's signal.
fn transfer_ms(gap: Size, is_short: Bool = false) -> Int {
  var quarters = sketch("=X{".".repeat(40)}|")
  for at in 124..124 + gap {
    quarters[at] = Quarter { ..quarters[0], is_on_generator: true }
  }

  quarters[124].begins_short_gap = is_short
  find_events(quarters, standard)[0].quarters_in(:transfer) * 5
}

test "the switch's break carries on through a gap of under a cycle, even past the contact time" {
  expect [1, 3, 4, 5].map(gap => transfer_ms(gap)) == [800, 800, 600, 600]
  expect [4, 5].map(gap => transfer_ms(gap, is_short: true)) == [800, 600]
}

test "a switch that's slower than that reads as a power cut" {
  expect outline("=2S2X{"2".repeat(30)}..|") == ["sag 1, cranking 1, transfer 30, blackout 2"]
}

test "a site's contact time takes the place of that half second" {
  for (cycles, contact_ms, expected) in [
    (5, 100, "transfer 7"),
    (6, 110, "transfer 1, recovery 5, blackout 2"),
    (40, 800, "transfer 42"),
  ] {
    limits = Limits { ..standard, contact_ms: ContactMs(contact_ms) }
    expect outline("=X{"=".repeat(cycles)}..|", limits: limits) == [expected]
  }
}

test "a sag to 138 V is a blackout where a wire is lost under 139 V" {
  expect outline("=sss|", limits: Limits { ..standard, lost_volts: 138 }) == ["sag 3"]
  expect outline("=sss|", limits: Limits { ..standard, lost_volts: 139 }) == ["blackout 3"]
}

fn with_contact(letters: Str, contact_ms: ContactMs) -> List<Text> {
  outline(letters, limits: Limits { ..standard, contact_ms })
}

test "a steady second ends no event if a wire is low later in the contact time" {
  wait = "=".repeat(60)
  expect with_contact("=X{wait}..|", 1200) == ["transfer 62"]
  expect with_contact("=X{wait}..|", 1190) == ["transfer 1", "blackout 2"]
  expect with_contact("=X{wait}s|", 1200) == ["transfer 61"]

  // The switch has had its break, or moves again first.
  expect with_contact("=X.{wait}s|", 3000) == ["transfer 1, recovery 61"]
  expect with_contact("=X{wait}X=..|", 3000) == ["transfer 63"]
}

test "a long contact time holds no event open for anything else" {
  expect with_contact("=X|=", 3000) == ["transfer 1"]
  expect with_contact("=X|=~~~|", 3000) == ["transfer 1"]
  expect with_contact("=s|..|", 3000) == ["sag 1", "blackout 2"]
  expect with_contact("=X|=X|=", 3000) == ["transfer 1", "transfer 1"]
}

test "the contact time runs from the event's latest move" {
  letters = "=X{"=".repeat(20)}X{"=".repeat(60)}..|"
  expect with_contact(letters, 1200) == ["transfer 1, recovery 19, transfer 62"]
}
