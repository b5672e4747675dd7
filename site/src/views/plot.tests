import test_tabs { BoundingBox, BrowserTab, css, open_tab }
import ../tabs { WholePlot }

with test_tabs

// In this sample, L2 is lost at 0.8 s, the start is called at 2.8 s, and the switch moves at 7.3 s,
// for a break of 0.32 s.
const fuse = WholePlot { seconds: 11.02 }

fn open_blown_fuse() -> BrowserTab {
  tab = open_tab("/")
  tab.resize(1366, 900)
  tab.click(css(".event-card strong", text: "L2 alone lost, generator took over"))
  tab.click("Whole capture")
  tab
}

fn path_of(tab: BrowserTab, selector: Str) -> Text { tab.attribute(css(selector), "d") else "" }

test "each signal rises at its own time" {
  tab = open_blown_fuse()
  expect path_of(tab, ".signal.stage-cranking").starts_with("M0,406H{fuse.x_of(tab, 2.8)}V394")
  expect path_of(tab, ".signal.stage-transfer").starts_with("M0,426H{fuse.x_of(tab, 7.3)}V414")
}

test "the frequency is blanked for the switch's break, and not for the lost wire" {
  tab = open_blown_fuse()
  expect tab.attribute(css(".weak"), "x") == "{fuse.x_of(tab, 7.3)}"
  expect tab.bounding_box(css(".weak")).width.is_near(fuse.x_of(tab, 0.32), 0.2)
  expect path_of(tab, ".frequency .steps").bytes.count(letter => letter == 'M') == 2
}

test "during the cranking, only L2's wave is flat and only its strength is down" {
  tab = open_blown_fuse()
  for _ in 0..6 { tab.press_in(css("#plot"), "+") }
  waves = tab.bounding_boxes(css(".waves path"))
  expect waves.map(box => box.height > 40.0) == [true, false, true] and waves[1].height < 4.0
  expect waves[0].y < waves[1].y < waves[2].y

  // The lane is 96 pixels for 260 V, and L2 is 217 V under the others.
  strengths = tab.bounding_boxes(css(".strength .steps"))
  expect (strengths[1].y - strengths[0].y).is_near(80.1, 0.6)
  expect (strengths[1].y - strengths[2].y).is_near(80.1, 0.6)

  tab.click("Overlay wires")
  overlaid = tab.bounding_boxes(css(".waves path"))
  expect overlaid[0].height > 130.0 and overlaid[0].y.is_near(overlaid[2].y, 2.0)
}

test "a pinch zooms about the fingers, and moves no cursor" {
  tab = open_blown_fuse()
  tab.finger_down(css("#plot"), 300.0, 200.0, finger: 1)
  tab.finger_down(css("#plot"), 400.0, 200.0, finger: 2)
  tab.finger_move(css("#plot"), 500.0, 200.0, finger: 2)
  tab.finger_up(finger: 2)
  tab.finger_up(finger: 1)
  transfer = tab.bounding_box(css(".stage-transfer .ribbon"))
  expect transfer.width.is_near(2.0 * fuse.x_of(tab, 0.32), 0.5)
  expect (transfer.x - tab.bounding_box(css("#plot")).x).is_near(
    2.0 * fuse.x_of(tab, 7.3) - 300.0,
    0.5,
  )
  expect tab.texts(css(".apart strong")) == ["7.780 s"]
}

fn transfer_box(tab: BrowserTab) -> BoundingBox { tab.bounding_box(css(".stage-transfer .ribbon")) }

// A page test's wheel can't have Ctrl held, so that's tried by test/real_browser.py.
test "the wheel alone scrolls the page, and leaves the scope as it is" {
  tab = open_blown_fuse()
  tab.click("Zoom in")
  before = transfer_box(tab)
  tab.scroll_by(css("#plot"), 0.0, 100.0)
  expect transfer_box(tab) == BoundingBox { ..before, y: before.y - 100.0 }
}

test "a sideways turn of the wheel pans" {
  tab = open_blown_fuse()
  tab.click("Zoom in")
  before = transfer_box(tab)
  tab.scroll_by(css("#plot"), 50.0, 0.0)
  after = transfer_box(tab)
  expect after.x.is_near(before.x - 50.0, 0.2) and after.width.is_near(before.width, 0.2)
}
