import test_tabs { BrowserTab, css, open_tab }
import ../scenes { Dip, Scene }
import ../tabs { rows, verdicts }

with test_tabs

const dropped = "Probably dropped out"
const held = "Rode through"

fn open_event(headline: Str) -> BrowserTab {
  tab = open_tab("/")
  tab.resize(1366, 900)
  tab.click(css(".event-card strong", text: headline))
  tab
}

test "the list says which events pass unnoticed" {
  tab = open_tab("/")
  expect tab.texts(css(".event-card .toll")) == [
    "6 dropped out", "1 dropped out", "6 dropped out", "5 dropped out", "5 dropped out",
    "5 dropped out", "5 dropped out", "5 dropped out", "Nothing dropped out", "5 dropped out",
  ]
}

test "each item is judged on its own wire, and its dip can be shown" {
  tab = open_event("L2 alone lost, generator took over")
  expect verdicts(tab) == [dropped, dropped, dropped, dropped, dropped, held, held]
  expect tab.texts(css("#dropouts .link"))[..3] == ["320 ms", "6.82 s", "320 ms"]
  expect tab.texts(css(".figures .value"))[4] == "5 of 7"
  tab.click("Show the dip for Computers, middle floors")
  expect tab.texts(css(".apart strong")) == ["6.820 s"]
}

// In this sag, L2 is at 75% for 120 ms.
test "a tolerance that's entered is judged, and is still there after a reload" {
  tab = open_event("Sag, no changeover")
  tab.click("Add equipment")
  tab.type("Name", " Pump ")
  tab.type("Fed from", "L2")
  tab.type(css("#limit"), "80")
  tab.type(css("#ride-through"), "60")
  tab.click("Save")
  expect verdicts(tab)[7] == dropped

  tab.click("Edit Pump")
  tab.type(css("#ride-through"), "110")
  tab.click("Save")
  expect verdicts(tab)[7..] == ["Too close to call"]
  expect tab.texts(css("[aria-current=true] .toll")) == ["1 uncertain"]
  tab.reload()
  expect tab.is_visible("L2 · bears 110 ms under 80%")
}

test "a form that's half filled, out of range or canceled changes nothing" {
  tab = open_event("Sag, no changeover")
  tab.click("Edit Lift drives")
  for mistake in ["", "95", "seventy"] {
    tab.type(css("#limit"), mistake)
    tab.click("Save")
    expect tab.is_visible("Enter a whole number from 10 to 90.")
  }

  tab.type(css("#limit"), "50")
  tab.type("Name", "  ")
  expect tab.is_disabled("Save")
  tab.click("Cancel")
  expect tab.is_visible("All three · bears 300 ms under 80%")
    and tab.stored(:local, "equipment") is none
}

test "Undo puts a removed item back in its place" {
  tab = open_event("Sag, no changeover")
  names = tab.texts(css(".named"))
  tab.click("Remove Chiller contactors")
  expect tab.count(css(".named")) == 6
  tab.click("Undo")
  expect tab.texts(css(".named")) == names
}

test "with no equipment, the page doesn't say that nothing dropped out" {
  tab = open_tab("/")
  tab.store(:local, "equipment", "[]")
  expect tab.is_visible("Add some equipment to see what would ride this out.")
  expect tab.count(css(".toll")) == 0
}

test "two tabs add equipment without losing each other's" {
  tabs = [open_tab("/"), open_tab("/")]
  for i, tab in tabs {
    tab.click("Add equipment")
    tab.type("Name", "Pump {i}")
  }

  for tab in tabs { tab.click("Save") }
  expect tabs[0].is_visible("Edit Pump 0") and tabs[0].is_visible("Edit Pump 1")
}

test "no row's buttons are cut off, on a small laptop or a large one" {
  tab = open_tab("/")
  for width in [1280, 1366, 1920] {
    tab.resize(width, 900)
    remove = tab.bounding_box("Remove Lift drives")
    table = tab.bounding_box(css("#dropouts .beside > :first-child"))
    expect remove.x + remove.width <= table.x + table.width
  }
}

// 90 ms without all three wires from 0.5 s, and again from `again_ms`.
fn open_two_breaks(again_ms: F64) -> BrowserTab {
  dips = [Dip { from: 500.0, to: 590.0 }, Dip { from: again_ms, to: again_ms + 90.0 }]
  Scene { ms: again_ms + 2090.0, dips }.open()
}

test "two breaks that are 10 ms apart are two losses, and one dip" {
  tab = open_two_breaks(600.0)
  expect rows(tab, "losses")
    == ["All three | 0.50 s | 0.59 s | 90 ms", "All three | 0.60 s | 0.69 s | 90 ms"]
  expect tab.texts(css("#dropouts .link")) == List.filled(7, Text("190 ms"))
  expect verdicts(tab)[..3] == [dropped, dropped, "Too close to call"]
  expect tab.attribute(css("#dips .wire-l1"), "d") == "M40,254V254H133.1V14"

  // The tower follows cursor A, which goes to the start of the recovery.
  tab.click(css("#stages button", text: "Recovery"))
  expect tab.texts(css(".dropouts li"))
    == ["Chiller contactors", "Computers, middle floors", "Computers, low floors"]
}

test "two breaks that are 100 ms apart are two dips" {
  tab = open_two_breaks(690.0)
  expect tab.texts(css("#dropouts .link")) == List.filled(7, Text("90 ms"))
  expect verdicts(tab)[..3] == [held, held, held]
}

// All three wires are lost from 0.5 s to 0.9 s, apart from a gap that begins at 0.7 s.
fn open_with_gap(gap_ms: F64) -> BrowserTab {
  dips = [Dip { from: 500.0, to: 700.0 }, Dip { from: 700.0 + gap_ms, to: 900.0 }]
  Scene { ms: 3000.0, dips, recorded: "" }.open(name: "2027-01-05.csv")
}

test "a gap of 10 ms is a sag, and the lift drives drop out in the one dip round it" {
  tab = open_with_gap(10.0)
  expect rows(tab, "stages") == [
    "Blackout | 0.50 s | 0.70 s | 200 ms",
    "Sag | 0.70 s | 0.71 s | 10 ms",
    "Blackout | 0.71 s | 0.90 s | 190 ms",
    "Recovery | 0.90 s | 0.92 s | 20 ms",
  ]
  expect tab.texts(css("#dropouts .link")) == List.filled(7, Text("400 ms"))
  expect verdicts(tab) == [dropped, dropped, dropped, dropped, dropped, held, held]
}

test "a gap of 40 ms is a recovery, and they ride through the dip on each side" {
  tab = open_with_gap(40.0)
  expect rows(tab, "stages") == [
    "Blackout | 0.50 s | 0.70 s | 200 ms",
    "Recovery | 0.70 s | 0.74 s | 40 ms",
    "Blackout | 0.74 s | 0.90 s | 160 ms",
    "Recovery | 0.90 s | 0.92 s | 20 ms",
  ]
  expect tab.texts(css("#dropouts .link")) == List.filled(7, Text("200 ms"))
  expect verdicts(tab) == [dropped, dropped, "Too close to call", dropped, held, held, held]
}
