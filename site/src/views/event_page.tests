import test_tabs { BrowserTab, css, open_tab }
import ../rules/limits { Limits, standard }
import ../scenes { Dip, On, Scene, second_failure }
import ../tabs { alerts, drop, has_changeovers, rows, store_limits, title, verdicts }

with test_tabs

const early_start = "The generator was told to start before the event"

test "a generator that's called for a falling frequency is cranking when the mains fails" {
  tab = Scene {
    ms: 8000.0,
    dips: [Dip { from: 1800.0, to: 6000.0 }],
    hertz: [(500.0, 46.0), (6000.0, 47.0), (6600.0, 50.0)],
    start: [On { from: 1500.0 }],
    switch: [On { from: 5800.0 }],
  }.open()

  expect rows(tab, "stages") == [
    "Cranking | 1.80 s | 5.80 s | 4.00 s",
    "Transfer | 5.80 s | 6.00 s | 200 ms",
    "Recovery | 6.00 s | 6.60 s | 600 ms",
  ]
  expect tab.has_text(css("main"), early_start)
  expect tab.is_visible("5 Jan 2027 · scene")
  expect has_changeovers(tab, 0)
}

test "a generator that was called by one cut is cranking when the next begins" {
  tab = Scene {
    ms: 8500.0,
    dips: [Dip { from: 500.0, to: 2000.0 }, Dip { from: 3300.0, to: 6500.0 }],
    hertz: [(6500.0, 47.0), (7100.0, 50.0)],
    start: [On { from: 1500.0 }],
    switch: [On { from: 6300.0 }],
  }.open()

  expect rows(tab, "stages") == [
    "Blackout | 0.50 s | 1.50 s | 1.00 s",
    "Cranking | 1.50 s | 2.00 s | 500 ms",
    "Recovery | 2.00 s | 2.02 s | 20 ms",
  ]
  expect not tab.has_text(css("main"), early_start)

  tab.click(css(".event-card strong", text: "Power cut, generator took over"))
  expect rows(tab, "stages") == [
    "Cranking | 3.30 s | 6.30 s | 3.00 s",
    "Transfer | 6.30 s | 6.50 s | 200 ms",
    "Recovery | 6.50 s | 7.10 s | 600 ms",
  ]
  expect tab.has_text(css("main"), early_start)
}

test "a capture that begins during the cranking says what's missing, and is left out of the trend" {
  tab = Scene {
    ms: 4200.0,
    dips: [Dip { from: 0.0, to: 2200.0 }],
    start: [On { from: 0.0 }],
    switch: [On { from: 2000.0 }],
    recorded: "",
  }.open(name: "2027-01-05.csv")

  expect alerts(tab) == [
    "The capture begins during this event, so its start is missing. If that's this site's usual supply, change the site limits.",
    "The generator was told to start before the capture, so part of its cranking is missing. This changeover is left out of the trend.",
  ]
  figures = tab.texts(css(".figures .value"))
  expect figures[0] == "≥ 2.22 s" and figures[4] == "5 of 7"
  expect tab.texts(css(".figures .note"))[4] == "2 more uncertain"

  // The door locks and the UPS are the last two items.
  expect verdicts(tab)[5..] == ["Capture too short", "Capture too short"]
  expect tab.is_visible("5 Jan 2027 · 2027-01-05") and has_changeovers(tab, 0)
}

const came_back = "The supply came back between two losses before the switch moved, so this changeover is left out of the trend."

test "a changeover whose mains came back and failed again says why it's out of the trend" {
  tab = second_failure.open()
  expect tab.texts(css("#stages td strong"))
    == ["1.00 s", "1.00 s", "800 ms", "1.00 s", "4.00 s", "200 ms", "20 ms"]
  expect alerts(tab) == [came_back]
  expect has_changeovers(tab, 0)
}

test "a return with no changeover needs no such notice" {
  dips = [Dip { from: 500.0, to: 800.0 }, Dip { from: 1600.0, to: 1900.0 }]
  tab = Scene { ms: 3900.0, dips }.open()
  expect rows(tab, "stages")[1] == "Recovery | 0.80 s | 1.60 s | 800 ms"
  expect tab.count(css("main .alert")) == 0
}

test "a sag during a test run of the generator has no cranking" {
  dips = [Dip { from: 600.0, to: 700.0, volts: 150.0 }]
  tab = Scene { ms: 2100.0, dips, start: [On { from: 200.0 }] }.open()
  expect rows(tab, "stages") == ["Sag | 0.60 s | 0.70 s | 100 ms"]
  expect not tab.has_text(css("main"), early_start)
}

test "a short break on all three wires is a power cut, and no lone wire" {
  tab = Scene { ms: 2000.0, dips: [Dip { from: 501.0, to: 531.0 }] }.open()
  expect tab.texts(css(".event-card strong")) == ["Power cut, no changeover"]
  expect tab.texts(css(".event-card .loss")) == ["All three lost for 30 ms"]
  expect tab.texts(css(".figures .value"))[2..4] == ["30 ms", "Never"]
  expect rows(tab, "losses") == ["All three | 0.50 s | 0.53 s | 30 ms"]
  expect rows(tab, "stages")[0] == "Blackout | 0.50 s | 0.53 s | 30 ms"
}

test "a short break on one wire never loses all three" {
  tab = Scene { ms: 2000.0, dips: [Dip { from: 505.0, to: 535.0, wires: [:l2] }] }.open()
  expect tab.texts(css(".figures .value"))[..4] == ["30 ms", "30 ms", "Never", "30 ms"]
  expect tab.texts(css(".figures .note"))[..4]
    == ["1.5 cycles", "Sag", "Each under 23 V", "L2 alone"]
  expect rows(tab, "losses") == ["L2 alone | 0.505 s | 0.535 s | 30 ms"]
}

test "a loss that's too brief to list isn't denied" {
  tab = Scene { ms: 2000.0, dips: [Dip { from: 500.0, to: 510.0, wires: [:l2] }] }.open()
  expect tab.is_visible("No wire was lost for long enough to list.")
}

// The chiller contactors are the fourth item, and bear 20 ms.
test "the list, the table, the chart and the replay agree about a short break" {
  for (ms, toll, verdict, dip, x, dropped) in [
    (24.0, "1 uncertain", "Too close to call", "20 ms", "61.9", 0),
    (47.0, "1 dropped out", "Probably dropped out", "45 ms", "87.6", 1),
  ] {
    tab = Scene { ms: 2000.0, dips: [Dip { from: 508.0, to: 508.0 + ms }] }.open()
    expect tab.texts(css("[aria-current=true] .toll")) == [toll]
    expect tab.texts(css("[aria-current=true] .loss")) == ["All three lost for {dip}"]
    expect tab.texts(css("#dropouts .badge:not(.success)")) == [verdict]
    expect tab.texts(css("#dropouts .link")) == List.filled(7, Text(dip))
    expect tab.texts(css("#dips .dot:not(.held) text")) == ["4"]
    expect tab.attribute(css("#dips .wire-l1"), "d") == "M40,254V254H{x}V14"

    // The tower follows cursor A, which goes to the start of the dip, and then of the recovery.
    tab.click("Show the dip for Chiller contactors")
    expect tab.texts(css(".now strong")) == ["Blackout"]
    expect tab.texts(css(".wires b")) == ["0 V", "0 V", "0 V"]
    expect tab.count(css(`.lights[opacity="0"]`)) == 3
    tab.click(css("#stages button", text: "Recovery"))
    expect tab.texts(css(".dropouts li")).size == dropped
    tab.click("Remove capture")
    tab.close()
  }
}

fn warnings(tab: BrowserTab) -> List<Text> { tab.texts(css("main .alert.danger")) }

fn marks(tab: BrowserTab) -> List<Text> { tab.texts(css(".event-card .badge")) }

const dips_alone = "These verdicts go by dips alone."

test "a second at 400 V gets a warning, and no event" {
  dips = [Dip { from: 500.0, to: 1500.0, wires: [:l1], volts: 400.0 }]
  tab = Scene { ms: 3500.0, dips }.open()
  expect title(tab) == "Overvoltage" and tab.count(css("#stages")) == 0
  expect warnings(tab) == ["Overvoltage: L1 reached 400 V, from 0.50 s, for 1.00 s in all."]
  expect tab.texts(css(".event-card strong")) == ["Overvoltage"] and marks(tab) == ["1 warning"]
}

test "a second at 250 V gets none, and nor does a sample" {
  dips = [Dip { from: 500.0, to: 1500.0, wires: [:l1], volts: 250.0 }]
  tab = Scene { ms: 3500.0, dips }.open()
  expect title(tab) == "Nothing happened"
  expect warnings(tab).is_empty() and marks(tab).is_empty()
  tab.click("Sample tower")
  expect marks(tab).is_empty() and not tab.has_text(css("#dropouts"), dips_alone)
}

test "a second at 45 Hz gets a warning, and no event" {
  tab = Scene { ms: 3500.0, hertz: [(500.0, 45.0), (1500.0, 50.0)] }.open()
  expect title(tab) == "Frequency out of range" and tab.count(css("#stages")) == 0

  // On some wire, the wave that times the cycle on each side reaches into the slow second.
  expect warnings(tab)
    == ["Frequency out of range: it reached 45.00 Hz, from 0.48 s, for 1.04 s in all."]
}

test "a swell beside a sag gets a warning, and the verdicts go by the sag" {
  dips = [
    Dip { from: 500.0, to: 1500.0, wires: [:l1], volts: 300.0 },
    Dip { from: 500.0, to: 1500.0, wires: [:l2], volts: 150.0 },
  ]
  tab = Scene { ms: 3500.0, dips }.open()
  expect title(tab) == "Sag, no changeover"
  expect rows(tab, "stages") == ["Sag | 0.50 s | 1.50 s | 1.00 s"]
  expect warnings(tab) == ["Overvoltage: L1 reached 300 V, from 0.50 s, for 1.00 s in all."]

  // Only the lift drives, which are the fifth item, can't bear a second at 150 V.
  expect verdicts(tab)
    == List.filled_by(7, i => Text(if i == 4 { "Probably dropped out" } else { "Rode through" }))
  expect tab.has_text(css("#dropouts"), dips_alone)
}

test "warnings show with each of a capture's events, and mark each of its cards" {
  dips = [
    Dip { from: 200.0, to: 300.0, volts: 150.0 },
    Dip { from: 1500.0, to: 1600.0 },
    Dip { from: 2800.0, to: 2900.0, wires: [:l2, :l3], volts: 270.0 },
    Dip { from: 3000.0, to: 3200.0, wires: [:l3], volts: 290.0 },
  ]
  tab = Scene { ms: 3500.0, dips }.open()
  expect marks(tab) == ["2 warnings", "2 warnings"]
  for headline in ["Power cut, no changeover", "Sag, no changeover"] {
    tab.click(css(".event-card strong", text: headline))
    expect warnings(tab) == [
      "Overvoltage: L2 reached 270 V, from 2.80 s, for 100 ms in all.",
      "Overvoltage: L3 reached 290 V, from 2.80 s, for 300 ms in all.",
    ]
    expect tab.has_text(css("#dropouts"), dips_alone)
  }
}

test "a switch that waits 1.2 s is one event only if the contact time allows that" {
  set_time_limit(2m)
  dips = [Dip { from: 2200.0, to: 2400.0 }]
  tab = Scene { ms: 5400.0, dips, start: [On { to: 1000.0 }], switch: [On { to: 1000.0 }] }.open()
  store_limits(tab, Limits { ..standard, contact_ms: 1500 })
  expect tab.texts(css(".event-card strong")) == ["Switched back to the mains"]
  expect rows(tab, "stages")
    == ["Transfer | 1.00 s | 2.40 s | 1.40 s", "Recovery | 2.40 s | 2.42 s | 20 ms"]

  store_limits(tab, Limits { ..standard, contact_ms: 1100 })
  expect tab.texts(css(".event-card strong"))
    == ["Power cut, no changeover", "Switched back to the mains"]
  expect rows(tab, "stages") == ["Transfer | 1.00 s | 1.02 s | 20 ms"]
}

fn open_with_low_170(ms: F64, dips: [Dip]) -> BrowserTab {
  tab = Scene { ms, dips }.open()
  store_limits(tab, Limits { ..standard, low_volts: 170 })
  tab
}

const lifts_dropped = "Lift drives: probably dropped out. The longest dip outside any event began at 0.50 s, and lasted 1.00 s. Edit the tolerance"

test "a second at 180 V is no event under 170 V, but the lift drives get a warning" {
  set_time_limit(2m)
  tab = open_with_low_170(4500.0, [Dip { from: 500.0, to: 1500.0, volts: 180.0 }])
  expect title(tab) == "Dip outside any event" and tab.count(css("#stages")) == 0
  expect warnings(tab) == [lifts_dropped] and marks(tab) == ["1 warning"]

  tab.click("Edit the tolerance of Lift drives")
  tab.type(css("#ride-through"), "2000")
  tab.click("Save")
  expect title(tab) == "Nothing happened"
  expect warnings(tab).is_empty() and marks(tab).is_empty()
}

test "such a warning shows with each event, without the note that verdicts go by dips alone" {
  set_time_limit(2m)
  dips = [
    Dip { from: 500.0, to: 1500.0, volts: 180.0 },
    Dip { from: 2000.0, to: 2100.0 },
    Dip { from: 3300.0, to: 3400.0, volts: 150.0 },
  ]
  tab = open_with_low_170(4600.0, dips)
  expect marks(tab) == ["1 warning", "1 warning"]
  for headline in ["Power cut, no changeover", "Sag, no changeover"] {
    tab.click(css(".event-card strong", text: headline))
    expect warnings(tab) == [lifts_dropped] and not tab.has_text(css("main"), dips_alone)
  }
}

test "a dip that begins before its event counts whole in the verdicts, the chart and the replay" {
  set_time_limit(2m)
  dips = [Dip { from: 500.0, to: 1000.0, volts: 180.0 }, Dip { from: 1000.0, to: 1060.0 }]
  tab = open_with_low_170(4060.0, dips)
  expect rows(tab, "stages")
    == ["Blackout | 1.00 s | 1.06 s | 60 ms", "Recovery | 1.06 s | 1.08 s | 20 ms"]
  expect warnings(tab).is_empty() and marks(tab).is_empty()
  expect tab.texts(css("#dropouts .link"))
    == ["60 ms", "60 ms", "60 ms", "60 ms", "560 ms", "60 ms", "560 ms"]
  expect verdicts(tab) == List.filled_by(
    7,
    i => Text(if i is 3 | 4 { "Probably dropped out" } else { "Rode through" }),
  )

  // 60 ms is at x = 96.6 and 560 ms at 167.3, and 79% is at y = 47.
  expect tab.attribute(css("#dips .wire-l1"), "d") == "M40,254V254H96.6V47H167.3V14"

  // The tower follows cursor A, which is where the event begins.
  expect tab.texts(css(".dropouts li")) == ["Lift drives"]
}

test "an export of RMS values is warned of, and has no frequency" {
  tab = open_tab("/")
  lines = List.filled_by(2000, i => "{F64(i) / 2000.0},230,230,230,0,0\n")
  drop(tab, [("2027-01-05.csv", "time,L1,L2,L3,start,switch\n{lines.join("")}")])
  expect alerts(tab) == [
    "This capture is never near 230 V and 50 Hz. Check that it holds instantaneous volts, from each wire to neutral.",
  ]
  expect tab.texts(css("#readout tbody td:last-child"))
    == List.filled(3, Text("No clean wave to time"))
  expect tab.texts(css(".wires b")) == ["230 V", "230 V", "230 V"]
  expect tab.texts(css(".wires li > :last-child")) == ["not timed", "not timed", "not timed"]
}
