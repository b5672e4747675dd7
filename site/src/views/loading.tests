import random
import test_tabs { BrowserTab, css, open_blank_tab, open_tab, role, wait }
import ../rules/supply { Wire }
import ../scenes { Dip, On, Scene }
import ../tabs { alerts, drop, has_changeovers, rows, title, verdicts }

with test_tabs

// The scene as another recorder would write it, with its own headings, a row to each millisecond,
// and signals that are true or false.
fn recorder_file(scene: Scene) -> Text {
  capture = Scene { ..scene, rate: 1000.0 }.recording().capture
  var text = "time (ms),Va,Vb,Vc,gen start,ATS\n"
  for ms in 0..capture.size() {
    volts = Wire.all.map(wire => (F64(capture.samples(wire)[ms]) / 10.0).to_fixed(1))
    text.add("{ms},{volts.join(",")},{capture.start.is_on(ms)},{capture.switch.is_on(ms)}\n")
  }

  text
}

// 100 ms of sag, 200 ms of blackout, the cranking, 100 ms of transfer and 200 ms at 47 Hz.
fn cut_file(cranking_ms: F64) -> Text {
  switch_ms = 500.0 + cranking_ms
  recorder_file(Scene {
    ms: switch_ms + 1500.0,
    dips: [
      Dip { from: 200.0, to: 300.0, volts: 115.0 },
      Dip { from: 300.0, to: switch_ms + 100.0 },
    ],
    hertz: [(switch_ms + 100.0, 47.0), (switch_ms + 300.0, 50.0)],
    start: [On { from: 500.0 }],
    switch: [On { from: switch_ms }],
  })
}

fn lengths(tab: BrowserTab) -> List<Text> { tab.texts(css(".event-card .length")) }

test "a dropped capture is measured, and is still there after a reload" {
  tab = open_tab("/")
  drop(tab, [("cut 2027-01-05 0930.csv", cut_file(400.0))])
  tab.reload()
  wait(1s)
  expect lengths(tab) == ["1.00 s"]
  expect tab.is_visible("5 Jan 2027, 09:30 · cut 2027-01-05 0930")
  expect tab.texts(css("#stages td strong")) == ["100 ms", "200 ms", "400 ms", "100 ms", "200 ms"]
  expect has_changeovers(tab, 1)
  tab.click("Sample tower")
  expect lengths(tab).size == 10
}

test "the readout gives each wire's instant, strength and frequency" {
  tab = open_tab("/")
  dips = [Dip { from: 200.0, to: 400.0, volts: 115.0 }]
  drop(tab, [("dip.csv", recorder_file(Scene { ms: 1600.0, dips }))])

  // At 0.2 s and 0.4 s, L1 is at zero and the others are at 87% of their peaks.
  expect rows(tab, "readout", width: 6) == [
    "L1 | 0 V | 0 V | 115 V | 115 V | 50.00 Hz",
    "L2 | −141 V | −282 V | 115 V | 115 V | 50.00 Hz",
    "L3 | +141 V | +282 V | 115 V | 115 V | 50.00 Hz",
  ]
}

test "a clean wave of 40 V is given no frequency" {
  tab = open_tab("/")
  dips = [Dip { from: 200.0, to: 600.0, volts: 40.0 }]
  drop(tab, [("weak.csv", recorder_file(Scene { ms: 1800.0, dips }))])
  tab.click(css("#stages button", text: "Sag"))
  expect tab.texts(css("#readout tbody td:last-child"))
    == List.filled(3, Text("Too weak to measure"))
  expect tab.count(css(".frequency .weak")) == 1
}

test "a bad file and a repeated one are refused, and the rest are loaded" {
  tab = open_tab("/")
  drop(tab, [("a.csv", cut_file(400.0)), ("notes.csv", "hello"), ("b.csv", cut_file(400.0))])
  expect lengths(tab) == ["1.00 s"]
  expect tab.texts(css(".refusals li")) == [
    `notes.csv wasn't loaded. It has no "time" column. It needs time, L1, L2, L3, start and switch.`,
    `b.csv wasn't loaded. You already have this capture, as "a".`,
  ]
  tab.click("Dismiss")
  expect tab.count(css(".refusals")) == 0
}

test "a capture needs five cycles, to the row" {
  tab = Scene { ms: 99.5, recorded: "" }.open(name: "2027-01-05.csv")
  expect tab.texts(css(".refusals li"))
    == ["2027-01-05.csv wasn't loaded. It's shorter than five cycles."]
  drop(tab, [("2027-01-05.csv", Scene { ms: 100.0, recorded: "" }.file())])
  expect title(tab) == "Nothing happened" and tab.count(css(".refusals")) == 0
}

test "trends go by date and not by the order of loading, and wait for a date" {
  tab = open_tab("/")
  drop(tab, [
    ("2027-01-04.csv", cut_file(900.0)),
    ("2027-01-01.csv", cut_file(200.0)),
    ("2027-01-03.csv", cut_file(700.0)),
    ("undated.csv", cut_file(400.0)),
  ])
  expect tab.has_text(css("#trends"), "Left out for want of a date: 1.")
  tab.click("Name and date")
  tab.type("Name", "Saturday")
  tab.type("Date", "2027-01-02")
  tab.type("Time", "08:15")
  tab.click("Save")
  expect tab.is_visible("2 Jan 2027, 08:15 · Saturday")
  expect tab.is_visible("Cranking takes 500 ms longer than it did.")
}

test "cuts in the afternoon come after those in the morning" {
  tab = open_tab("/")
  cuts = [
    ("2:20 p.m.", 7000.0), ("6:10 a.m.", 4000.0), ("5:05 p.m.", 7100.0), ("9:45 a.m.", 4100.0),
  ]
  drop(tab, cuts.map(((time, ms)) => ("{ms}.csv", "# Recorded 2027-01-05 {time}\n{cut_file(ms)}")))
  expect tab.is_visible("Cranking is getting slower") and tab.is_visible("From 4.05 s to 7.05 s")
}

fn dates(tab: BrowserTab) -> List<Text> { tab.texts(css(".event-card .when > :first-child")) }

test "a date with no time stays so in the log, after a reload and through a download" {
  set_time_limit(2m)
  tab = open_tab("/")
  drop(tab, [("2027-01-05.csv", cut_file(400.0))])
  tab.reload()
  wait(1s)
  expect dates(tab) == ["5 Jan 2027"] and tab.is_visible("5 Jan 2027 · 2027-01-05")
  expect has_changeovers(tab, 1)
  tab.click("Copy for the log")
  expect tab.copied()?.starts_with("5 Jan 2027: Power cut, generator took over\n") == true

  tab.click("Download CSV")
  wait(1s)
  file = tab.downloads()[0]
  expect file.text().starts_with("# Recorded 2027-01-05\n")
  tab.click("Remove capture")
  drop(tab, [(file.name, file.text())])
  expect dates(tab) == ["5 Jan 2027"]
}

test "a time can be cleared, and a date alone is the oldest of its day" {
  set_time_limit(2m)
  tab = open_tab("/")
  drop(tab, [
    ("2027-01-04 2359.csv", cut_file(200.0)),
    ("2027-01-05 0000.csv", cut_file(300.0)),
    ("2027-01-05 0930.csv", cut_file(400.0)),
  ])
  tab.click("Name and date")
  tab.type("Time", "")
  tab.click("Save")
  expect dates(tab) == ["5 Jan 2027, 00:00", "5 Jan 2027", "4 Jan 2027, 23:59"]

  // The form doesn't fill the time in again.
  tab.click("Name and date")
  expect tab.value("Time") == ""
  tab.click("Save")
  expect tab.is_visible("5 Jan 2027 · 2027-01-05 0930")
}

test "a capture with several events, none, or a cut-off one says so" {
  tab = open_tab("/")
  dips = [Dip { from: 100.0, to: 200.0, volts: 115.0 }, Dip { from: 1300.0, to: 1700.0 }]
  drop(tab, [("two.csv", recorder_file(Scene { ms: 1700.0, dips, start: [On { from: 1500.0 }] }))])
  expect lengths(tab) == ["400 ms", "100 ms"]
  tab.click(css(".event-card strong", text: "Power cut, unfinished"))
  expect tab.texts(css(".figures .value"))[0] == "≥ 400 ms"
  expect tab.has_text(css("main .alert"), "may have gone on")
  expect verdicts(tab)[6] == "Capture too short"

  drop(tab, [("quiet.csv", recorder_file(Scene { ms: 300.0 }))])
  expect title(tab) == "Nothing happened" and tab.count(css("#plot")) == 1
  drop(tab, [("half.csv", recorder_file(Scene { ms: 300.0, volts: 115.0 }))])
  expect tab.has_text(css("main"), "never near 230 V")
    and tab.has_text(css("main"), "start is missing")
}

test "a capture can be removed and brought back, and another tab follows" {
  tab = open_tab("/")
  drop(tab, [("a.csv", cut_file(400.0))])
  other = open_tab("/")
  tab.click("Remove capture")
  wait(1s)
  expect tab.is_visible("Load your first capture") and other.is_visible("Load your first capture")
  tab.click("Undo")
  wait(1s)
  expect lengths(tab) == ["1.00 s"] and lengths(other) == ["1.00 s"]
}

test "a sample that's downloaded loads as the same event" {
  tab = open_tab("/")
  tab.click(css(".event-card strong", text: "Power cut, no changeover"))
  tab.click("Download CSV")
  wait(1s)
  file = tab.downloads()[0]
  drop(tab, [(file.name, file.text())])
  expect lengths(tab) == ["880 ms"] and tab.is_visible("24 Nov 2026, 08:56 · Simulated capture 7")
}

const chooser = css("header input[type=file]")

test "a file can be chosen as well as dropped, and chosen again once it's removed" {
  tab = open_tab("/")
  tab.add_file("a.csv", "text/csv", cut_file(400.0))
  expect tab.attribute(chooser, "accept") == ".csv,.txt"
  for _ in 0..2 {
    tab.type(chooser, "a.csv")
    wait(1s)
    expect lengths(tab) == ["1.00 s"] and tab.is_visible("No date · a")
    tab.click("Remove capture")
    wait(1s)
    expect tab.is_visible("Load your first capture")
  }
}

test "Undo doesn't bring back a capture that has been loaded again" {
  tab = open_tab("/")
  drop(tab, [("a.csv", cut_file(400.0))])
  tab.click("Remove capture")
  drop(tab, [("b.csv", cut_file(400.0))])
  tab.click("Undo")
  wait(1s)
  expect lengths(tab) == ["1.00 s"] and tab.is_visible(`You already have this capture, as "b".`)
}

// A sixth of a second at 1,920 rows a second, with its times rounded to so many places.
fn exported(places: Size) -> Text {
  lines = List.filled_by(320, i => "{(F64(i) / 1920.0).to_fixed(places)},{i},0,0,0,0\n")
  "time,L1,L2,L3,start,switch\n{lines.join("")}"
}

test "a capture that's exported again with its times rounded is still the same capture" {
  tab = open_tab("/")
  drop(tab, [("a.csv", exported(7)), ("b.csv", exported(5))])
  expect tab.texts(css(".refusals li"))
    == [`b.csv wasn't loaded. You already have this capture, as "a".`]
}

test "no loading, removing and undoing in two tabs leaves a capture listed twice" {
  set_time_limit(2m)
  tabs = [open_tab("/"), open_tab("/")]
  for tab in tabs { tab.click("My captures") }
  var dice = random.new(1), count = 0
  for step in 0..40 {
    tab = tabs[dice.below(2)]
    can_undo = tab.is_visible("Undo")
    if can_undo and dice.chance(0.5) {
      tab.click("Undo")
      count = 1
    } else if count == 1 and not can_undo and dice.chance(0.5) {
      tab.click("Remove capture")
      count = 0
    } else {
      drop(tab, [("{step}.csv", exported(4 + dice.below(4)))])
      count = 1
    }

    wait(1s)
    expect tabs.all(it => lengths(it).size == count)
  }
}

const damaged = "Your saved equipment couldn't be read, so the examples are standing in."
const refused = "This browser is refusing storage"
const pump = `[{"id":"a","name":"Pump","tolerance":{"feed":"l2","limit":80,"ride_through_ms":60}}]`

fn open_with_equipment(saved: Str?) -> BrowserTab {
  tab = open_blank_tab()
  tab.store(:local, "equipment", saved)
  tab.visit("/")
  tab
}

test "a list of equipment that's cut off halfway is warned of, on either shelf" {
  tab = open_with_equipment(pump.first_bytes(pump.size / 2))
  expect tab.has_text(css("main"), damaged) and tab.count(css(".named")) == 7
  tab.click("My captures")
  expect tab.has_text(css("main"), damaged)
}

test "so is any other damage, until the equipment is saved again" {
  set_time_limit(2m)
  tab = open_tab("/")
  for text in ["", "null", "\{}", "[1]", pump.replace("80", "95"), pump.replace("l2", "l4")] {
    tab.store(:local, "equipment", text)
    tab.reload()
    expect tab.has_text(css("main"), damaged)
    tab.click("Remove Door locks")
    expect not tab.has_text(css("main"), damaged)
  }
}

test "damage that comes while the page is open leaves the last sound list, and says so" {
  tab = open_with_equipment(pump)
  tab.store(:local, "equipment", "[")
  expect alerts(tab)
    == ["Your saved equipment couldn't be read, so the last sound list is standing in."]
  expect tab.count(css(".named")) == 1
}

test "a sound list gets no such warning, and nor does the lack of one" {
  for (saved, count) in [(some(pump), 1), (some("[]"), 0), (none, 7)] {
    tab = open_with_equipment(saved)
    expect not tab.has_text(css("main"), damaged) and tab.count(css(".named")) == count
    tab.close()
  }
}

test "if the browser will store nothing, My captures says so before anything is loaded" {
  tab = open_tab("/")
  for is_full in [true, false] {
    tab.set_storage_full(is_full)
    tab.click("My captures")
    wait(1s)
    expect tab.is_visible("Load your first capture")
    expect tab.has_text(css("main"), refused) == is_full
    tab.click("Sample tower")
    expect not tab.has_text(css("main"), refused)
  }
}
