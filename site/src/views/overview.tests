import test_tabs { css }
import ../scenes { Dip, Scene }

with test_tabs

test "the strip follows whichever wire is weakest" {
  dips = [
    Dip { from: 200.0, to: 400.0, wires: [:l1], volts: 130.0 },
    Dip { from: 400.0, to: 600.0, wires: [:l2], volts: 65.0 },
    Dip { from: 600.0, to: 800.0, wires: [:l3] },
  ]
  tab = Scene { ms: 2000.0, dips }.open()
  width = tab.bounding_box(css("#overview")).width
  x = [0.1, 0.2, 0.3, 0.4, 1.0].map(share => (width * share).round_to(1))

  // It's 18 pixels for 260 V, and 0 V is 21 pixels down.
  expect tab.attribute(css("#overview path"), "d")
    == "M0,5.1H{x[0]}V12H{x[1]}V16.5H{x[2]}V21H{x[3]}V5.1H{x[4]}"
}
