// What the saved limits do to the captures.
import test_tabs { BrowserTab, css, wait }
import ./rules/limits { LowVolts }
import ./scenes { Dip, Scene, changeover }
import ./tabs { drop, store_limits, title }

with test_tabs

const fast_generator = Scene { ..changeover, hertz: [(5700.0, 51.6)] }
const up_to_52 = Limits { ..standard, fastest_hertz: 52 }
const unfinished = "Power cut, unfinished"
const took_over = "Power cut, generator took over"
const damaged = "Your saved site limits couldn't be read, so the standard ones are standing in."

fn cards(tab: BrowserTab) -> List<Text> { tab.texts(css(".event-card strong")) }

test "captures that are loaded before and after new limits all go by them" {
  set_time_limit(2m)
  tab = fast_generator.open()
  expect cards(tab) == [unfinished]
  store_limits(tab, up_to_52)
  expect cards(tab) == [took_over]
  drop(tab, [("later.csv", Scene { ..fast_generator, degrees: 90.0 }.file())])
  expect cards(tab) == [took_over, took_over]
  store_limits(tab, standard)
  expect cards(tab) == [unfinished, unfinished]
}

test "the open capture stays open at the nearest event, whichever events come and go" {
  set_time_limit(2m)
  dips = [
    Dip { from: 200.0, to: 300.0, volts: 200.0 },
    Dip { from: 1500.0, to: 1600.0, volts: 180.0, wires: [:l2] },
    Dip { from: 3000.0, to: 3100.0 },
    Dip { from: 4200.0, to: 4300.0, volts: 180.0 },
  ]
  tab = Scene { ms: 5500.0, dips }.open()

  // With no date, this one is listed first.
  drop(tab, [("other.csv", "time,L1,L2,L3,start,switch\n{flat_rows()}")])

  tab.click(css(".event-card strong", text: "Power cut, no changeover"))
  for (low_volts, count) in [(196, 4), (170, 2), (207, 5)] {
    store_limits(tab, Limits { ..standard, low_volts: LowVolts(low_volts) })
    expect cards(tab).size == count and title(tab) == "Power cut, no changeover"
  }

  tab.click(css("li:nth-child(2) > .event-card"))
  expect title(tab) == "Sag, no changeover" and tab.texts(css(".apart strong")) == ["100.0 ms"]
  store_limits(tab, Limits { ..standard, low_volts: 170 })
  expect title(tab) == "Power cut, no changeover" and tab.is_visible("5 Jan 2027 · scene")
}

fn flat_rows() -> Text {
  List.filled_by(100, i => "{F64(i) / 1000.0},0,0,0,0,0\n").join("")
}

test "saved limits that are damaged or out of range give way to the standard ones, with a warning" {
  set_time_limit(2m)
  tab = fast_generator.open()
  expect not tab.is_visible(damaged)
  sound = json.encode(up_to_52)
  for text in [sound.first_bytes(sound.size / 2), sound.replace(":23,", ":300,"), "\{}"] {
    store_limits(tab, up_to_52)
    expect title(tab) == took_over and not tab.is_visible(damaged)
    tab.store(:local, "limits", text)
    expect title(tab) == unfinished and tab.is_visible(damaged)
    tab.reload()
    wait(1s)
    expect title(tab) == unfinished and tab.is_visible(damaged)
  }

  tab.click("Sample tower")
  expect not tab.is_visible(damaged)
}
