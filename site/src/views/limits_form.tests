import test_tabs { BrowserTab, css, open_tab, wait }
import ../scenes { Dip, Scene, changeover }
import ../tabs { alerts, has_changeovers, rows, title }

with test_tabs

fn open_form() -> BrowserTab {
  tab = open_tab("/")
  expect not tab.is_visible("Site limits")
  tab.click("My captures")
  tab.click("Site limits")
  tab
}

fn fill(tab: BrowserTab, entries: [Str]) {
  for i, limit in Limit.all { tab.type(css("#{limit.name}"), entries[i]) }
}

fn entries(tab: BrowserTab) -> List<Text> { Limit.all.map(it => tab.value(css("#{it.name}"))) }

fn named(tab: BrowserTab) -> List<Text> { tab.texts(css("#changed-limits")) }

fn save(tab: BrowserTab, limit: Limit, entry: Str) {
  tab.click("Site limits")
  tab.type(css("#{limit.name}"), entry)
  tab.click("Save")
}

const standard_entries: List<Text> = ["207", "253", "23", "48.75", "51.25", "500"]

test "the form takes each end of each range, and Back to standard restores all six" {
  set_time_limit(2m)
  tab = open_form()
  expect entries(tab) == standard_entries
  for (typed, shown) in [
    (["160", "240", "23", "45", "50.5", "100"], ["160", "240", "23", "45.00", "50.50", "100"]),
    (["220", "280", "150", "49.5", "55", "3,000"], ["220", "280", "150", "49.50", "55.00", "3000"]),
  ] {
    fill(tab, typed)
    tab.click("Save")
    tab.reload()
    tab.click("Site limits")
    expect entries(tab).join(" ") == shown.join(" ")
  }

  tab.click("Back to standard")
  tab.reload()
  tab.click("Site limits")
  expect entries(tab) == standard_entries
}

test "anything else is refused beside its field, and nothing is saved" {
  set_time_limit(2m)
  tab = open_form()
  for (field, mistakes, allowed) in [
    ("low", ["159", "200.5", "221", "low", ""], "Enter whole volts from 160 to 220."),
    ("high", ["239", "281", ""], "Enter whole volts from 240 to 280."),
    ("lost", ["22", "151", ""], "Enter whole volts from 23 to 150."),
    ("slowest", ["44.99", "49.51", ""], "Enter 45 to 49.5 Hz, in hundredths."),
    ("fastest", ["50.49", "51.255", "55.01", ""], "Enter 50.5 to 55 Hz, in hundredths."),
    ("contact", ["90", "505", "3010", ""], "Enter 100 to 3,000 ms, in tens."),
  ] {
    fill(tab, ["200", "260", "30", "48", "52", "600"])
    for mistake in mistakes {
      tab.type(css("#{field}"), mistake)
      tab.click("Save")
      expect tab.texts(css("#{field} + .danger")) == [allowed]
      expect tab.count(css("dialog .danger")) == 1 and tab.stored(:local, "limits") is none
    }
  }

  tab.click("Cancel")
  tab.click("Site limits")
  expect entries(tab) == standard_entries
}

const changeover_stages: List<Text> = [
  "Blackout | 0.50 s | 1.50 s | 1.00 s",
  "Cranking | 1.50 s | 5.50 s | 4.00 s",
  "Transfer | 5.50 s | 5.70 s | 200 ms",
  "Recovery | 5.70 s | 5.72 s | 20 ms",
]

test "a generator that settles at 51.6 Hz takes over, once 52 Hz is steady" {
  set_time_limit(2m)
  tab = Scene { ..changeover, hertz: [(5700.0, 51.6)] }.open()
  for _ in 0..2 {
    expect title(tab) == "Power cut, unfinished" and has_changeovers(tab, 0)
    expect named(tab).is_empty()
    expect rows(tab, "stages")[3] == "Recovery | 5.70 s | 8.70 s | 3.00 s"
    tab.click("change the site limits")
    tab.type(css("#fastest"), "52")
    tab.click("Save")
    for is_reloaded in [false, true] {
      if is_reloaded {
        tab.reload()
        wait(1s)
      }

      expect title(tab) == "Power cut, generator took over" and has_changeovers(tab, 1)
      expect rows(tab, "stages") == changeover_stages and alerts(tab).is_empty()
      expect named(tab) == ["By this site's limits: fastest steady 52 Hz"]
      expect tab.texts(css(".apart strong")) == ["5.220 s"]
    }

    tab.click("Site limits")
    tab.click("Back to standard")
  }
}

test "a mains at 204 V hasn't sagged already, once low is under 196 V" {
  set_time_limit(2m)
  dips = changeover.dips + [Dip { from: 0.0, to: 500.0, volts: 204.0 }]
  tab = Scene { ..changeover, dips }.open()
  expect rows(tab, "stages")[0] == "Sag | 0.00 s | 0.50 s | 500 ms" and has_changeovers(tab, 0)
  expect tab.has_text(css("main"), "its start is missing")
  tab.click("change the site limits")
  tab.type(css("#low"), "196")
  tab.click("Save")
  expect rows(tab, "stages") == changeover_stages and has_changeovers(tab, 1)
  expect alerts(tab).is_empty()
}

fn samples(tab: BrowserTab) -> List<Text> {
  tab.click("Sample tower")
  texts = tab.texts(css(".event-card, main"))
  tab.click("My captures")
  texts
}

test "a wire that's fed back to 110 V is lost under 120 V, and the samples stay as they were" {
  set_time_limit(2m)
  dips = [
    Dip { from: 500.0, to: 5500.0, wires: [:l2], volts: 110.0 },
    Dip { from: 5500.0, to: 5700.0 },
  ]
  tab = Scene { ..changeover, dips }.open()
  expect title(tab) == "Sag, generator took over"
  (stages, dropouts) = (rows(tab, "stages"), tab.texts(css("#dropouts td")))
  usual_samples = samples(tab)

  save(tab, :lost, "120")
  expect title(tab) == "L2 alone lost, generator took over"
  expect rows(tab, "losses")
    == ["L2 alone | 0.50 s | 5.50 s | 5.00 s", "All three | 5.50 s | 5.70 s | 200 ms"]
  expect tab.has_text(css("#losses"), "A wire is lost under 120 V.")
  expect tab.is_visible("Each under 120 V") and not tab.has_text(css("main"), " 23 V")
  expect rows(tab, "stages") == stages and tab.texts(css("#dropouts td")) == dropouts

  // The cranking runs from 1.5 s to 5.5 s.
  tab.click(css("#stages button", text: "Cranking"))
  expect tab.texts(css(".wires li > :last-child"))[1] == "50.00 Hz"
  expect tab.texts(css("#readout tbody td:last-child"))[1].starts_with("50.00 Hz")

  expect samples(tab) == usual_samples and usual_samples.size == 11
  expect usual_samples[10].contains("A wire is lost under 23 V.")
}

test "260 V is nothing where high is over 265 V, and the page says why" {
  set_time_limit(2m)
  dips = [Dip { from: 500.0, to: 1500.0, wires: [:l1], volts: 260.0 }]
  tab = Scene { ms: 4500.0, dips }.open()
  expect title(tab) == "Overvoltage"
  save(tab, :high, "265")
  expect title(tab) == "Nothing happened" and alerts(tab).is_empty()
  expect named(tab) == ["By this site's limits: high over 265 V"]
}

test "the bands and the guide go by the limits of the shelf that's showing" {
  set_time_limit(2m)
  tab = Scene { ms: 2000.0, dips: [Dip { from: 500.0, to: 600.0, volts: 150.0 }] }.open()
  tab.click("Site limits")
  fill(tab, ["175", "280", "120", "45", "55", "1500"])
  tab.click("Save")
  expect tab.is_visible("No wire fell below 120 V.")

  // The lanes begin at 206 and 316, are 96 and 66 high, and widen to hold the bands.
  expect ["y", "height"].map(it => tab.attribute(css(".strength .band"), it)) == ["206", "36"]
  expect ["y", "height"].map(it => tab.attribute(css(".frequency .band"), it)) == ["316", "66"]

  for (shelf, phrases) in [
    (
      "My captures",
      ["below 175 V", "175 to 280 V and 45 to 55 Hz", "over 280 V", "within 1,500 ms."],
    ),
    (
      "Sample tower",
      ["below 207 V", "207 to 253 V and 48.75 to 51.25 Hz", "over 253 V", "within 500 ms."],
    ),
  ] {
    tab.click(shelf)
    tab.click("How it works")
    expect phrases.all(phrase => tab.has_text(css("dialog"), phrase))
    tab.click("Close")
  }
}

test "saving limits ends the warning that they couldn't be read, even the same ones as before" {
  set_time_limit(2m)
  tab = open_form()
  for (button, low) in [
    ("Back to standard", "207"), ("Save", "207"), ("Save", "196"), ("Save", "196"),
  ] {
    tab.store(:local, "limits", `{"low_volts":2`)
    expect tab.has_text(css("main"), "site limits couldn't be read")
    tab.type(css("#low"), low)
    tab.click(button)
    expect alerts(tab).is_empty()
    tab.reload()
    tab.click("Site limits")
    expect alerts(tab).is_empty() and entries(tab)[0] == low
  }
}

test "if two tabs save limits, both go by the whole of the later set" {
  first = open_form()
  second = open_tab("/")
  second.click("Site limits")
  first.type(css("#low"), "196")
  second.type(css("#high"), "265")
  for tab in [first, second] { tab.click("Save") }
  for tab in [first, second] {
    tab.click("Site limits")
    expect entries(tab)[..2] == ["207", "265"]
  }
}

test "the form fits a phone" {
  tab = open_form()
  tab.resize(390, 800)
  expect not tab.overflows_horizontally(css("dialog"))
  expect tab.bounding_boxes(css("dialog button")).all(it => 0.0 <= it.x <= 390.0 - it.width)
}
