import test_tabs { css, open_tab }
import ../scenes { Dip, Scene }
import ../tabs { rows }

with test_tabs

test "the stages and the lost wires are listed with their times" {
  tab = open_tab("/")
  tab.click(css(".event-card strong", text: "L2 alone lost, generator took over"))
  expect rows(tab, "stages") == [
    "Sag | 0.80 s | 2.80 s | 2.00 s",
    "Cranking | 2.80 s | 7.30 s | 4.50 s",
    "Transfer | 7.30 s | 7.62 s | 320 ms",
    "Recovery | 7.62 s | 8.58 s | 960 ms",
  ]
  expect tab.is_visible("Together they last 7.78 s.")
  expect rows(tab, "losses")
    == ["L2 alone | 0.80 s | 7.30 s | 6.50 s", "All three | 7.30 s | 7.62 s | 320 ms"]
}

test "a sag loses no wires" {
  tab = open_tab("/")
  tab.click(css(".event-card strong", text: "Sag, no changeover"))
  expect tab.is_visible("No wire fell below 23 V.")
}

test "a row puts the cursors round it, and a lost wire has no frequency there" {
  tab = open_tab("/")
  tab.click(css(".event-card strong", text: "L2 alone lost, generator took over"))
  tab.click(css("#stages button", text: "Cranking"))
  expect tab.texts(css(".apart strong")) == ["4.500 s"]
  frequencies = tab.texts(css("#readout tbody td:last-child"))
  expect frequencies[1] == "Too weak to measure"

  // The stage's last cycle is too near the switch's break to be timed.
  expect frequencies[0].ends_with(" Hz, in 224 of 225 cycles")

  // L2 is left with 9.1 V, give or take 0.4 V of noise, and the other two sag by a few volts.
  expect tab.texts(css("#readout tbody td:nth-child(4)")) == ["226 V", "9 V", "225 V"]
  expect tab.texts(css("#readout tbody td:nth-child(5)")) == ["227 V", "10 V", "226 V"]
}

test "a loss of half a cycle has no frequency at the cursors, in the replay or on the scope" {
  tab = Scene { ms: 2000.0, dips: [Dip { from: 506.0, to: 516.0 }] }.open()
  tab.click(css("#losses button", text: "All three"))
  expect tab.texts(css("#readout tbody td:last-child"))
    == List.filled(3, Text("Too weak to measure"))
  expect tab.texts(css(".wires li > :last-child")) == ["too weak", "too weak", "too weak"]

  // The line leaves out the loss's cycle and its neighbors. The view is 172 ms wide, from 0.424 s.
  [before, after] = [480.0, 540.0].map(
    ms => (tab.bounding_box(css("#plot")).width * (ms - 424.0) / 172.0).round_to(1)
  ) else panic("there are two")
  expect tab.attribute(css(".frequency .steps"), "d")?.contains("H{before}M{after},") == true
}

test "the cursors read 0 V all through a blackout, though its ends are partway through cycles" {
  for to in [535.0, 1015.0] {
    tab = Scene { ms: 2200.0, dips: [Dip { from: 505.0, to }] }.open()
    tab.click(css("#stages button", text: "Blackout"))
    expect tab.texts(css("#readout tbody td:is(:nth-child(4), :nth-child(5))"))
      == List.filled(6, Text("0 V"))
  }
}
