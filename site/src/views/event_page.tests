import test_tabs { css }
import ../scenes { Dip, Scene, rows }

with test_tabs

const early_start = "The generator was told to start before the event"

test "a generator that's called for a falling frequency is cranking when the mains fails" {
  tab = Scene {
    ms: 8000.0,
    dips: [Dip { from: 1800.0, to: 6000.0 }],
    hertz: [(500.0, 46.0), (6000.0, 47.0), (6600.0, 50.0)],
    start_ms: 1500.0,
    switch_ms: 5800.0,
  }.open()

  expect rows(tab, "stages") == [
    "Cranking | 1.80 s | 5.80 s | 4.00 s",
    "Transfer | 5.80 s | 6.00 s | 200 ms",
    "Recovery | 6.00 s | 6.60 s | 600 ms",
  ]
  expect tab.has_text(css("main"), early_start)
  expect tab.is_visible("5 Jan 2027, 00:00 · scene")
  expect tab.is_visible("It takes 4 changeovers to tell, and you have 0.")
}

test "a generator that was called by one cut is cranking when the next begins" {
  tab = Scene {
    ms: 8500.0,
    dips: [Dip { from: 500.0, to: 2000.0 }, Dip { from: 3300.0, to: 6500.0 }],
    hertz: [(6500.0, 47.0), (7100.0, 50.0)],
    start_ms: 1500.0,
    switch_ms: 6300.0,
  }.open()

  expect rows(tab, "stages") == [
    "Blackout | 0.50 s | 1.50 s | 1.00 s",
    "Cranking | 1.50 s | 2.00 s | 500 ms",
    "Recovery | 2.00 s | 2.02 s | 20 ms",
  ]
  expect not tab.has_text(css("main"), early_start)

  tab.click(css(".event-card strong", text: "Power cut, generator took over"))
  expect rows(tab, "stages") == [
    "Cranking | 3.30 s | 6.30 s | 3.00 s",
    "Transfer | 6.30 s | 6.50 s | 200 ms",
    "Recovery | 6.50 s | 7.10 s | 600 ms",
  ]
  expect tab.has_text(css("main"), early_start)
}

test "a sag during a test run of the generator has no cranking" {
  dips = [Dip { from: 600.0, to: 700.0, volts: 150.0 }]
  tab = Scene { ms: 2100.0, dips, start_ms: 200.0 }.open()
  expect rows(tab, "stages") == ["Sag | 0.60 s | 0.70 s | 100 ms"]
  expect not tab.has_text(css("main"), early_start)
}
