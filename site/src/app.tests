import test_tabs { css, open_tab }
import ./tabs { title }

with test_tabs

test "the samples are listed newest first, and the newest is open" {
  tab = open_tab("/")
  expect tab.texts(css(".event-card .length"))[..4] == ["10.84 s", "120 ms", "9.76 s", "880 ms"]
  expect title(tab) == "Power cut, generator took over"
  expect tab.texts(css(".figures .value"))[..4] == ["10.84 s", "6.90 s", "8.48 s", "Never"]
}

test "one lost wire is reported apart from the loss of all three" {
  tab = open_tab("/")
  tab.click(css(".event-card strong", text: "L2 alone lost, generator took over"))
  expect tab.texts(css("[aria-current=true] .loss"))
    == ["L2 alone lost for 6.50 s", "All three lost for 320 ms"]
  expect tab.texts(css(".figures .value"))[..4] == ["7.78 s", "4.50 s", "320 ms", "6.50 s"]
  expect tab.texts(css(".figures .note"))[..4]
    == ["389 cycles", "Cranking", "Each under 23 V", "L2 alone"]
}

test "the guide explains each stage, and closes" {
  tab = open_tab("/")
  tab.click("How it works")
  expect tab.texts(css("dialog dt")) == ["Sag", "Blackout", "Cranking", "Transfer", "Recovery"]
  tab.click("Close")
  expect tab.count(css("dialog")) == 0
}

test "the page fits a phone, and so do its tables" {
  tab = open_tab("/")
  tab.resize(390, 800)
  expect not tab.overflows_horizontally(css("html"))
  expect tab.bounding_boxes(css("td")).all(cell => cell.x + cell.width <= 390.0)
}

test "no clicking about can make the page panic" {
  set_time_limit(2m)
  open_tab("/").run_random_steps(80)
}
