test "zooming keeps the time that's under the pointer there" {
  var viewport = Viewport(8000.0)
  viewport.zoom(4.0, 0.25)
  expect (viewport.from, viewport.to()) == (1500.0, 3500.0)
  viewport.zoom(0.0, 0.9)
  expect (viewport.from, viewport.to()) == (0.0, 8000.0)
}

type Gesture = zoom(u16, i8) | pan(i8) | frame(i16, u16)

test "no gestures can leave the capture, or zoom in past one wave" (gestures: List<Gesture>) {
  var viewport = Viewport(8000.0)
  for gesture in gestures {
    match gesture {
      :zoom(scale, share) => viewport.zoom(F64(scale) / 10.0, F64(share) / 100.0)
      :pan(share) => viewport.carry(F64(share) / 10.0, 0.0, 1.0)
      :frame(from, length) => viewport.frame(F64(from), F64(from) + F64(length))
    }

    expect viewport.from >= 0.0 and viewport.to() <= 8000.001 and viewport.length >= 20.0
  }
}

test "ticks fall on round times, with the digits that they need" {
  var viewport = Viewport(8000.0)
  expect viewport.ticks(4.0).map(tick => tick.label) == ["0 s", "2 s", "4 s", "6 s", "8 s"]
  viewport.center(1012.0, 20.0)
  expect viewport.ticks(4.0).map(tick => tick.label) == ["1.005 s", "1.010 s", "1.015 s", "1.020 s"]
}
