// A page test can't have the browser refuse to copy, so that's in test/real_browser.py.
import test_tabs { BrowserTab, css, open_tab, wait }
import ../scenes { Dip, On, Scene, changeover }
import ../tabs { rows, title }

with test_tabs

const button = "Copy for the log"
const recorded = "2027-01-05 14:20"

fn open(scene: Scene) -> BrowserTab { Scene { ..scene, recorded }.open() }

fn copy_lines(tab: BrowserTab) -> List<Text> {
  tab.click(button)
  expect tab.is_visible("Copied") and tab.count(css("#log")) == 0
  (tab.copied() else panic("nothing was copied")).split('\n').list().map(line => Text(line))
}

fn set_bearing(tab: BrowserTab, name: Str, ms: Str) {
  tab.click("Edit {name}")
  tab.type(css("#ride-through"), ms)
  tab.click("Save")
}

const cut = Scene {
  ms: 9790.0,
  dips: [Dip { from: 500.0, to: 6190.0 }, Dip { from: 6190.0, to: 6790.0, volts: 190.0 }],
  start: [On { from: 1510.0 }],
  switch: [On { from: 5790.0 }],
}

const cut_lines: List<Text> = [
  "5 Jan 2027, 14:20: Power cut, generator took over",
  "Blackout 1.0 s, cranking 4.3 s, transfer 0.4 s, recovery 0.6 s. In all 6.3 s.",
  "Probably dropped out: Computers, low floors; Computers, middle floors; Computers, top floors; Chiller contactors; Lift drives",
]

const switch_back = Scene {
  ms: 4200.0,
  dips: [Dip { from: 1000.0, to: 1200.0 }],
  start: [On { to: 1000.0 }],
  switch: [On { to: 1000.0 }],
}

test "a cut is copied in tenths of a second, and its table stays as fine as it was" {
  tab = open(cut)
  expect not tab.is_visible("Copied") and tab.copied() is none
  expect copy_lines(tab) == cut_lines
  expect rows(tab, "stages")[1] == "Cranking | 1.51 s | 5.79 s | 4.28 s"
}

test "a wire that was lost alone before a full cut is logged as the card has it" {
  tab = Scene {
    ms: 12_700.0,
    dips: [Dip { from: 500.0, to: 5500.0, wires: [:l2] }, Dip { from: 5500.0, to: 10_700.0 }],
    start: [On { from: 6500.0 }],
    switch: [On { from: 10_500.0 }],
    recorded: "2027-01-05 09:30",
  }.open()

  lines = copy_lines(tab)
  expect lines == [
    "5 Jan 2027, 09:30: Power cut, generator took over",
    "Sag 5.0 s, blackout 1.0 s, cranking 4.0 s, transfer 0.2 s, recovery 0.0 s. In all 10.2 s.",
    "L2 alone lost for 5.00 s; All three lost for 5.20 s",
    cut_lines[2],
  ]
  expect lines[2] == tab.texts(css(".event-card .loss")).join("; ")
}

test "two wires that are lost together are logged together, and only the third has a frequency" {
  dips = [Dip { from: 500.0, to: 1500.0, wires: [:l2, :l3] }]
  tab = Scene { ms: 3500.0, dips, recorded: "" }.open(name: "2027-01-05.csv")
  expect tab.texts(css("#readout tbody td:last-child"))
    == ["50.00 Hz", "Too weak to measure", "Too weak to measure"]
  expect copy_lines(tab) == [
    "5 Jan 2027: L2 and L3 lost, no changeover",
    "Sag 1.0 s. In all 1.0 s.",
    "L2 and L3 lost for 1.00 s",
    "Probably dropped out: Computers, middle floors; Computers, top floors; Chiller contactors; Lift drives",
  ]
}

test "sorting the table of equipment doesn't reorder the log" {
  tab = open(cut)
  tab.click(css("#dropouts th button", text: "Equipment"))
  expect tab.texts(css(".named"))[0].contains("Chiller contactors")
  expect copy_lines(tab) == cut_lines
}

test "the log goes by the equipment in use, and an older one isn't called copied" {
  tab = open(switch_back)
  lines: List<Text> = [
    "5 Jan 2027, 14:20: Switched back to the mains",
    "Transfer 0.2 s, recovery 0.0 s. In all 0.2 s.",
    "Probably dropped out: Computers, low floors; Computers, middle floors; Chiller contactors",
    "Too close to call: Computers, top floors",
  ]
  expect copy_lines(tab) == lines
  set_bearing(tab, "Computers, top floors", "500")
  expect not tab.is_visible("Copied")
  expect copy_lines(tab) == lines[..3]
}

test "the log goes by the limits in use" {
  tab = open(Scene { ..changeover, hertz: [(5700.0, 51.6)] })
  expect copy_lines(tab)[..2] == [
    "5 Jan 2027, 14:20: Power cut, unfinished",
    "Blackout 1.0 s, cranking 4.0 s, transfer 0.2 s, recovery 3.0 s. In all at least 8.2 s.",
  ]
  tab.click("Site limits")
  tab.type(css("#fastest"), "52")
  tab.click("Save")
  expect not tab.is_visible("Copied")
  expect copy_lines(tab)[..2] == [
    "5 Jan 2027, 14:20: Power cut, generator took over",
    "Blackout 1.0 s, cranking 4.0 s, transfer 0.2 s, recovery 0.0 s. In all 5.2 s.",
  ]
}

test "a stage that comes back is copied each time" {
  tab = open(Scene {
    ..switch_back,
    ms: 8500.0,
    dips: switch_back.dips + [Dip { from: 1800.0, to: 5500.0 }],
    start: [On { to: 1000.0 }, On { from: 2300.0 }],
    switch: [On { to: 1000.0 }, On { from: 5300.0 }],
  })

  expect copy_lines(tab)[1]
    == "Transfer 0.2 s, recovery 0.6 s, blackout 0.5 s, cranking 3.0 s, transfer 0.2 s, recovery 0.0 s. In all 4.5 s."
}

test "an undated sag that everything rides through is two lines" {
  dips = [Dip { from: 500.0, to: 750.0, wires: [:l1], volts: 195.0 }]
  tab = Scene { ms: 3750.0, dips, recorded: "" }.open()
  expect copy_lines(tab) == ["No date: Sag, no changeover", "Sag 0.3 s. In all 0.3 s."]
}

test "a warning is copied as the page words it" {
  tab = open(Scene {
    ms: 4500.0,
    dips: [
      Dip { from: 500.0, to: 1500.0, wires: [:l1], volts: 300.0 },
      Dip { from: 500.0, to: 1500.0, wires: [:l2], volts: 200.0 },
    ],
  })

  warning = "Overvoltage: L1 reached 300 V, from 0.50 s, for 1.00 s in all."
  expect tab.texts(css(".alert.danger")) == [warning]
  expect copy_lines(tab)
    == ["5 Jan 2027, 14:20: Sag, no changeover", "Sag 1.0 s. In all 1.0 s.", warning]
}

fn all_stored(tab: BrowserTab) -> List<(Text, Text?)> {
  tab.stored_keys(:local).map(key => (key, tab.stored(:local, key)))
}

test "copying changes nothing that's saved" {
  tab = open(switch_back)
  set_bearing(tab, "Lift drives", "100")
  before = all_stored(tab)
  expect before.size == 2
  lines = copy_lines(tab)
  expect all_stored(tab) == before
  tab.reload()
  wait(1s)
  expect not tab.is_visible("Copied") and copy_lines(tab) == lines
}

test "a capture with no event has no log" {
  tab = open(Scene { ms: 3000.0 })
  expect title(tab) == "Nothing happened" and not tab.is_visible(button)
}

test "each sample is copied with its own date and title" {
  set_time_limit(2m)
  tab = open_tab("/")
  expect tab.count(css(".event-card")) == 10
  for number in 1..=10 {
    tab.click(css(".events li:nth-child({number}) button"))
    expect not tab.is_visible("Copied")
    date = tab.texts(css("[aria-current=true] .when > :first-child"))[0]
    expect copy_lines(tab)[0] == "{date}: {title(tab)}"
  }
}
