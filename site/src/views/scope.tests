import test_tabs { BoundingBox, BrowserTab, css, open_tab, wait }
import ../scenes { Scene }
import ../tabs { WholePlot }

with test_tabs

// The newest sample's event runs from 0.8 s, and it cranks from 2.64 to 9.54 s.
const newest = WholePlot { seconds: 13.26 }

fn open_whole_capture() -> BrowserTab {
  tab = open_tab("/")
  tab.resize(1366, 900)
  tab.click("Whole capture")
  tab
}

fn drag_across(tab: BrowserTab, from: F64, to: F64, y: F64 = 200.0) {
  tab.point_at(css("#plot"), from, y)
  tab.pointer_down()
  if to != from { tab.point_at(css("#plot"), to, y) }
  tab.pointer_up()
}

fn cursors(tab: BrowserTab) -> List<Text> {
  ["Cursor A", "Cursor B"].map(name => tab.attribute(name, "aria-valuenow") else "")
}

fn apart(tab: BrowserTab) -> Text { tab.texts(css(".apart strong"))[0] }

test "the cursors begin round the event, and a click on a stage measures it" {
  tab = open_whole_capture()
  expect apart(tab) == "10.840 s"
  drag_across(tab, newest.x_of(tab, 5.0), newest.x_of(tab, 5.0), y: 12.0)
  expect cursors(tab) == ["2640", "9540"] and apart(tab) == "6.900 s"
}

test "each stage is drawn where the axis says that it is" {
  tab = open_whole_capture()
  left = tab.bounding_box(css("#plot")).x
  cranking = tab.bounding_box(css(".stage-cranking .ribbon"))
  expect cranking.x.is_near(left + newest.x_of(tab, 2.64), 0.6)
  expect cranking.width.is_near(newest.x_of(tab, 6.9), 0.6)
  tick = tab.bounding_box(css(".axis text", text: "4 s"))
  expect (tick.x + tick.width / 2.0).is_near(left + newest.x_of(tab, 4.0), 1.0)
}

test "a cursor can be dragged past the other, and nudged by the keys" {
  tab = open_whole_capture()
  drag_across(tab, newest.x_of(tab, 0.8), newest.x_of(tab, 12.5))
  expect cursors(tab) == ["12500", "11640"] and apart(tab) == "860.0 ms"
  tab.press_in("Cursor B", "right")
  tab.press_in("Cursor A", "shift+left")
  expect cursors(tab) == ["12300", "11660"]
}

test "close up, two clicks bring both cursors to measure one wave" {
  tab = open_whole_capture()
  tab.click("Single waves")
  expect tab.count(css(".waves.as-lines")) == 1 and tab.is_visible("0.82 s")

  // The view is 100 ms wide, so this drags it from 0.75 s back to 0.67 s, and leaves A behind.
  width = tab.bounding_box(css("#plot")).width
  drag_across(tab, width * 0.1, width * 0.9)
  drag_across(tab, width * 0.3, width * 0.3)
  drag_across(tab, width * 0.5, width * 0.5)
  expect cursors(tab) == ["700", "720"] and apart(tab) == "20.0 ms"
}

test "zooming stops at one wave, and at the whole capture" {
  tab = open_whole_capture()
  expect tab.is_disabled("Zoom out")
  for _ in 0..10 { tab.press_in(css("#plot"), "+") }
  expect tab.is_disabled("Zoom in") and tab.is_visible("6.630 s")
  tab.point_at(css("#overview"), newest.x_of(tab, 0.0) + 0.5, 10.0)
  tab.pointer_down()
  tab.pointer_up()
  expect tab.is_visible("0.010 s")
}

test "a drag that the browser takes over lets go of its cursor" {
  tab = open_whole_capture()
  tab.finger_down(css("#plot"), newest.x_of(tab, 0.8), 200.0)
  tab.finger_move(css("#plot"), newest.x_of(tab, 3.0), 200.0)
  tab.cancel_touch()
  tab.point_at(css("#plot"), newest.x_of(tab, 6.0), 200.0)
  expect cursors(tab) == ["3000", "11640"]
}

test "opening another event starts afresh" {
  tab = open_whole_capture()
  tab.click(css(".event-card strong", text: "Sag, no changeover"))
  expect cursors(tab) == ["600", "720"] and tab.count(css(".waves.as-lines")) == 1
}

fn lights(tab: BrowserTab) -> List<Text> {
  ["l1", "l2", "l3"].map(wire => tab.attribute(css(".wire-{wire} .lights"), "opacity") else "")
}

test "the tower shows the moment under the pointer, and then cursor A again" {
  tab = open_whole_capture()
  tab.point_at(css("#plot"), newest.x_of(tab, 5.0), 200.0)
  expect tab.texts(css(".now strong")) == ["Cranking"] and lights(tab) == ["0", "0", "0"]
  expect tab.texts(css(".wires li > :last-child")) == ["too weak", "too weak", "too weak"]
  expect tab.count(css(".generator.called:not(.feeding)")) == 1

  // L2 sags under the middle floors' 65% at once. The others hold until the wires coast down.
  expect tab.texts(css(".dropouts li")) == [
    "Computers, middle floors",
    "Lift drives",
    "Chiller contactors",
    "Computers, low floors",
    "Computers, top floors",
  ]

  tab.hover("Fit cursors")
  expect tab.texts(css(".wires b")) == ["171 V", "132 V", "186 V"]
  expect lights(tab) == ["0.55", "0.33", "0.65"] and tab.count(css(".dropouts li")) == 0
}

test "a replay runs in real time, and stops at the end or when it's told to" {
  tab = open_whole_capture()
  tab.set_frame_rate(5)
  tab.click("Replay")
  wait(2200ms)
  expect tab.texts(css(".now strong")) == ["Blackout"]
  wait(8600ms)
  expect tab.texts(css(".now strong")) == ["Recovery"] and tab.count(css(".generator.feeding")) == 1
  wait(3s)
  tab.click("Replay")
  wait(600ms)
  expect tab.texts(css(".now strong")) == ["On mains"]
  tab.click("Stop")
  expect tab.count(css(".playhead")) == 0
}

test "a label on the time axis makes way for a cursor's tag, and comes back" {
  tab = open_whole_capture()
  drag_across(tab, newest.x_of(tab, 0.8), newest.x_of(tab, 4.0))
  expect tab.count(css(".axis text", text: "4 s")) == 0 and tab.is_visible("6 s")
  drag_across(tab, newest.x_of(tab, 4.0), newest.x_of(tab, 5.0))
  expect tab.count(css(".axis text", text: "4 s")) == 1
}

fn is_inside(box: BoundingBox, plot: BoundingBox) -> Bool {
  plot.x - 0.1 <= box.x and box.x + box.width <= plot.x + plot.width + 0.1
}

fn expect_whole_labels(tab: BrowserTab) {
  plot = tab.bounding_box(css("#plot"))
  flags = tab.bounding_boxes(css(".flag"))
  labels = tab.bounding_boxes(css(".axis text"))
  for flag in flags {
    is_out_of_sight = flag.x + flag.width <= plot.x + 0.1 or plot.x + plot.width - 0.1 <= flag.x
    expect is_inside(flag, plot) or is_out_of_sight
  }

  expect labels.size >= tab.count(css(".axis line")) - 4
  for label in labels {
    expect plot.x <= label.x and label.x + label.width <= plot.x + plot.width
    expect flags.all(flag => flag.x + flag.width <= label.x or label.x + label.width <= flag.x)
  }
}

test "no label is partly covered or cut off, wherever the cursors and the view are" {
  set_time_limit(2m)
  tab = open_whole_capture()
  for zoom in ["Whole capture", "Single waves"] {
    tab.click(zoom)
    for x in 300..420 by 8 {
      drag_across(tab, F64(x), F64(x))
      expect_whole_labels(tab)
    }
  }

  // The longest labels are those at the capture's end, at the closest zoom.
  for _ in 0..3 { tab.press_in(css("#plot"), "+") }
  tab.point_at(css("#overview"), newest.x_of(tab, 13.0), 10.0)
  tab.pointer_down()
  tab.pointer_up()
  for _ in 0..15 {
    drag_across(tab, 100.0, 111.0)
    expect_whole_labels(tab)
  }
}

// With no event, the cursors begin at the capture's two ends.
test "the cursors' tags are whole at a capture's ends, and can be dragged from there" {
  tab = Scene { ms: 2000.0 }.open()
  expect cursors(tab) == ["0", "2000"]
  plot = tab.bounding_box(css("#plot"))
  expect tab.bounding_boxes(css(".flag, .cursor text")).map(box => is_inside(box, plot))
    == [true, true, true, true]

  drag_across(tab, 12.0, plot.width / 4.0, y: 443.0)
  drag_across(tab, plot.width - 12.0, plot.width / 2.0, y: 443.0)
  expect cursors(tab) == ["500", "1000"]
}

test "a tag is whole or out of sight, and covers no label, as its cursor passes either edge" {
  set_time_limit(2m)
  tab = open_whole_capture()
  tab.click("Single waves")
  width = tab.bounding_box(css("#plot")).width

  // Cursor A begins in the middle, at 0.8 s, where the axis has a label. Each drag pans the view.
  for (from, to, step) in [(width - 40.0, width / 2.0 - 10.0, -7.0), (5.0, width - 5.0, 7.0)] {
    drag_across(tab, from, to)
    for _ in 0..10 {
      drag_across(tab, 200.0, 200.0 + step)
      expect_whole_labels(tab)
    }

    expect not is_inside(tab.bounding_boxes(css(".flag"))[0], tab.bounding_box(css("#plot")))
  }
}
