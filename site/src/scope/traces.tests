import ../rules/sketches { sketch_cycles }

const volts_lane = Lane { top: 0.0, height: 230.0, low: 0, high: 2300 }

test "strength is drawn a step to a cycle, for the wire that's asked for" {
  screen = Screen { viewport: Viewport(100.0), width: 50.0 }
  expect step_path(sketch_cycles("==s2="), screen, volts_lane, cycle => cycle.l2.strength)
    == "M0,0H20V92H30V230H40V0H50"
}

test "the frequency's line is broken where the voltage is too weak" {
  screen = Screen { viewport: Viewport(100.0), width: 50.0 }
  lane = Lane { top: 0.0, height: 10.0, low: 4000, high: 5000 }
  expect step_path(sketch_cycles("=..~="), screen, lane, cycle => cycle.frequency())
    == "M0,0H10M30,3H40V0H50"
  expect weak_spans(sketch_cycles("=..2.")) == [Span { from: 4, to: 12 }, Span { from: 16, to: 20 }]
}

fn spiked_capture() -> Capture {
  var l3 = List.filled(1000, i16(0))
  l3[503] = 2000
  Capture { rate: 1000.0, l1: List.filled(1000, 0), l2: List.filled(1000, 0), l3 }
}

test "a spike of one sample shows at every zoom" {
  for length in [1000.0, 400.0, 20.0] {
    var viewport = Viewport(1000.0)
    viewport.center(500.0, length)
    screen = Screen { viewport, width: 100.0 }
    expect wave_path(spiked_capture(), :l3, screen, volts_lane).contains(",30 ")
    expect not wave_path(spiked_capture(), :l1, screen, volts_lane).contains(",30 ")
  }
}

test "close up, each sample is drawn at its own time" {
  var viewport = Viewport(1000.0)
  viewport.center(510.0, 20.0)
  expect wave_path(spiked_capture(), :l3, Screen { viewport, width: 100.0 }, volts_lane)
    .starts_with("M0,230 5,230 10,230 15,30 20,230 ")
}

test "a signal is high between its flips" {
  screen = Screen { viewport: Viewport(1000.0), width: 100.0 }
  expect signal_path(spiked_capture(), Signal { flips: [200, 700] }, screen, Lane {
    top: 5.0,
    height: 10.0,
  }) == "M0,15H20V5H70V15H102V15"
}
