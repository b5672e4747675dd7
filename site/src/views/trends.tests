import test_tabs { css, open_tab }

with test_tabs

// The six full cuts crank for 3.62, 3.78 and 4.24 s, and then for 4.96, 5.84 and 6.90 s.
test "the samples' cranking is getting slower, and nothing else is" {
  tab = open_tab("/")
  tab.resize(1366, 900)
  expect tab.is_visible("Cranking is getting slower") and tab.is_visible("From 3.78 s to 5.84 s")
  expect tab.texts(css(".answer")) == ["Cranking takes 2.06 s longer than it did."]
  cells = tab.texts(css("#trends tbody td:not(:nth-child(2))"))
  expect cells.chunks(4).map(row => row.join(" | ")) == [
    "Sag | 580 ms | 580 ms | No clear change",
    "Blackout | 1.26 s | 1.28 s | No clear change",
    "Cranking | 3.78 s | 5.84 s | Slower",
    "Transfer | 320 ms | 320 ms | No clear change",
    "Recovery | 1.68 s | 1.70 s | No clear change",
  ]
  expect tab.attribute(css(".sparkline.stage-cranking polyline"), "points")
    == "2,11.5 14,11 26,9.7 38,7.6 50,5.1 62,2"
}

test "the changeovers are drawn to one scale, oldest first, and each opens its event" {
  tab = open_tab("/")
  expect tab.texts(css(".changeovers .total"))
    == ["7.46 s", "6.94 s", "8.14 s", "8.10 s", "9.76 s", "10.84 s"]
  bars = tab.bounding_boxes(css(".changeovers .stage-cranking"))
  expect (bars[0].width / bars[5].width).is_near(3.62 / 6.9, 0.005)
  tab.click(css(".changeovers span", text: "21 Oct 2026"))
  expect tab.is_visible("21 Oct 2026, 11:05 · Simulated capture 3")
}
