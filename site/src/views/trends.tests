import test_tabs { BrowserTab, css, open_tab }
import ../scenes { Dip, On, Scene }
import ../tabs { drop }

with test_tabs

// The table's rows, without their sparklines.
fn drifts(tab: BrowserTab) -> List<Text> {
  tab.texts(css("#trends tbody td:not(:nth-child(2))")).chunks(4).map(cells => cells.join(" | "))
}

// The six full cuts crank for 3.62, 3.78 and 4.24 s, and then for 4.96, 5.84 and 6.90 s.
test "the samples' cranking is getting slower, and nothing else is" {
  tab = open_tab("/")
  tab.resize(1366, 900)
  expect tab.is_visible("Cranking is getting slower") and tab.is_visible("From 3.78 s to 5.84 s")
  expect tab.texts(css(".answer")) == ["Cranking takes 2.06 s longer than it did."]
  expect drifts(tab) == [
    "Sag | 580 ms | 580 ms | No clear change",
    "Blackout | 1.26 s | 1.28 s | No clear change",
    "Cranking | 3.78 s | 5.84 s | Slower",
    "Transfer | 320 ms | 320 ms | No clear change",
    "Recovery | 1.68 s | 1.70 s | No clear change",
  ]
  expect tab.attribute(css(".sparkline.stage-cranking polyline"), "points")
    == "2,11.5 14,11 26,9.7 38,7.6 50,5.1 62,2"
}

test "the changeovers are drawn to one scale, oldest first, and each opens its event" {
  tab = open_tab("/")
  expect tab.texts(css(".changeovers .total"))
    == ["7.46 s", "6.94 s", "8.14 s", "8.10 s", "9.76 s", "10.84 s"]
  bars = tab.bounding_boxes(css(".changeovers .stage-cranking"))
  expect (bars[0].width / bars[5].width).is_near(3.62 / 6.9, 0.005)
  tab.click(css(".changeovers span", text: "21 Oct 2026"))
  expect tab.is_visible("21 Oct 2026, 11:05 · Simulated capture 3")
}

// A cut a day from 1 January 2027, each with its cranking and its transfer in milliseconds. Each
// has a phase of its own, or two that take as long would be refused as the same capture.
fn open_cuts(cuts: [(F64, F64)]) -> BrowserTab {
  tab = open_tab("/")
  tab.resize(1366, 900)
  for i, (cranking_ms, transfer_ms) in cuts {
    switch_ms = 1500.0 + cranking_ms
    scene = Scene {
      ms: switch_ms + transfer_ms + 2000.0,
      dips: [Dip { from: 500.0, to: switch_ms + transfer_ms }],
      start: [On { from: 1500.0 }],
      switch: [On { from: switch_ms }],
      degrees: F64(i),
      recorded: "",
    }

    drop(tab, [("2027-01-0{i + 1}.csv", scene.file())])
  }

  tab
}

test "a stage that's getting faster is called so, and gets no notice" {
  set_time_limit(2m)
  tab = open_cuts([(7000.0, 200.0), (7100.0, 200.0), (4000.0, 200.0), (4100.0, 200.0)])
  expect tab.texts(css(".answer")) == ["None of them is clearly slower than it was."]
  expect drifts(tab)[2] == "Cranking | 7.05 s | 4.05 s | Faster"
  expect tab.count(css(".notice")) == 0
}

test "of two stages that are slower, the one that has lost more comes first and gets the notice" {
  set_time_limit(2m)
  tab = open_cuts([(4000.0, 200.0), (4000.0, 200.0), (4500.0, 1000.0), (4500.0, 1000.0)])
  expect tab.texts(css(".answer"))
    == ["Transfer takes 800 ms longer than it did. Cranking takes 500 ms longer than it did."]
  expect tab.texts(css(".notice strong, .notice small"))
    == ["Transfer is getting slower", "From 200 ms to 1.00 s"]
}
