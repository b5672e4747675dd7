import test_tabs { css, open_tab }
import ../rules/sketches { sketch }

// 100 ms is at x = 112.8 and 1 s at 185.6. 60% is at y = 104, and each 1% is 3 higher.
test "the line steps out to the time that was spent below each level" {
  quarters = sketch("={"s".repeat(45)}.....=")
  expect profile(quarters, Span { from: 4, to: 204 }, :l1) == "M40,254V254H112.8V101H185.6V14"
}

test "a dip that's only partly in the event is drawn whole, at each of its levels" {
  quarters = sketch("={"s".repeat(45)}.....=")
  expect profile(quarters, Span { from: 184, to: 204 }, :l1) == "M40,254V254H112.8V101H185.6V14"
}

test "each wire has its own line, and each dot is at its item's limits" with test_tabs {
  tab = open_tab("/")
  tab.click(css(".event-card strong", text: "L2 alone lost, generator took over"))

  // L1 was dead for 320 ms, and L2 for 6.82 s.
  expect (tab.attribute(css("#dips .wire-l1"), "d") else "").starts_with("M40,254V254H149.6V")
  expect (tab.attribute(css("#dips .wire-l2"), "d") else "").starts_with("M40,254V254H246.3V")

  // The door locks bear 7 s under 70%.
  expect tab.texts(css("#dips .held text")) == ["6", "7"]
  expect tab.count(css(`#dips .held circle[cx="247.1"][cy="74"]`)) == 1
}
