// What the scope draws: the stages, the waves, their strength and frequency, and the two signals.
import ../rules/capture { Capture }
import ../rules/events { Event }
import ../rules/limits { Limits }
import ../rules/supply { Cycle, Wire }
import ../scope/lanes { Lanes }
import ../scope/traces { Lane, Screen, signal_path, step_path, wave_path, weak_spans }
import ../study { Study }
import ../wording

// The labels down the left side.
pub view Gutter(ranges: Lanes, is_overlaid: Bool) {
  <svg class="gutter" width="60" height={lanes.height} aria-hidden="true">
    <Label y={13.0} text="Stage"/>
    if is_overlaid {
      for decivolts in [3250, 0, -3250] {
        <Label y={ranges.waves.y(decivolts)} text="{decivolts / 10} V"/>
      }
    } else {
      for wire in Wire.all {
        <text class="wire wire-{wire.name}" x="54" y={ranges.wave(wire, false).y(0)}>
          {wire.label}
        </text>
      }
    }
    for decivolts in [2300, 1150, 0] {
      <Label y={ranges.strength.y(decivolts)} text={wording.volts(decivolts)}/>
    }
    for centihertz in [5000, ranges.frequency.low] {
      <Label y={ranges.frequency.y(centihertz)} text="{centihertz / 100} Hz"/>
    }
    <Caption lane={ranges.waves} text="Waves"/>
    <Caption lane={ranges.strength} text="Strength"/>
    <Caption lane={ranges.frequency} text="Frequency"/>
    <Label y={lanes.start.top + 7.0} text="Start"/>
    <Label y={lanes.switch.top + 7.0} text="Switch"/>
  </svg>
}

view Label(y: F64, text: Str) {
  <text x="54" y={y}>{text}</text>
}

view Caption(lane: Lane, text: Str) {
  <text class="caption" transform="translate(6 {lane.top + lane.height / 2.0}) rotate(-90)">
    {text}
  </text>
}

pub view Traces(study: Study, screen: Screen, ranges: Lanes, is_overlaid: Bool) {
  for event in study.events key event.span.from { <Stages event={event} screen={screen}/> }
  <g class="waves" class.as-lines={screen.shows_waves()} class.overlaid={is_overlaid}>
    for wire in Wire.all {
      lane = ranges.wave(wire, is_overlaid)
      <path class="wire-{wire.name}" d={wave_path(study.recording.capture, wire, screen, lane)}/>
    }
  </g>
  <Strength cycles={study.cycles} limits={study.limits} screen={screen} lane={ranges.strength}/>
  <Frequency cycles={study.cycles} limits={study.limits} screen={screen} lane={ranges.frequency}/>
  <Signals capture={study.recording.capture} screen={screen}/>
}

// A label is left out if an edge would cut it, or a cursor's flag would cover any of it.
pub view TimeAxis(screen: Screen, cursors_ms: [F64]) {
  live flags = cursors_ms.map(ms => lanes.flag_x(screen.x(ms), screen.width))

  <g class="axis">
    for tick in screen.viewport.ticks(screen.width / 80.0) {
      x = screen.x(F64(tick.ms))
      <line x1={x} x2={x} y1={lanes.ribbon.height} y2={lanes.axis_top + 4.0}/>
      half = text_width(tick.label) / 2.0
      is_covered = @flags.any(flag => (flag - x).abs() < half + lanes.flag_width / 2.0)
      if half <= x <= screen.width - half and not is_covered {
        <text x={x} y={lanes.axis_top + 12.0}>{tick.label}</text>
      }
    }
  </g>
}

view Stages(event: Event, screen: Screen) {
  for run in event.stages key run.span.from {
    (x, width) = screen.extent(run.span)
    if width <= 0.0 { continue }
    name = run.label.label
    labels = ["{name} {wording.duration(run.span.ms())}", Text(name), Text(name.first_bytes(1))]
    <g class="stage stage-{run.label.name}">
      <rect class="wash" x={x} width={width} height={lanes.axis_top}/>
      <rect class="ribbon" x={x} width={width} height={lanes.ribbon.height}/>
      if labels.first_where(label => fits(label, width)) is some(label) {
        <text x={x + width / 2.0} y="13">{label}</text>
      }
    </g>
  }
}

// The most room that a label needs, with a margin.
fn text_width(label: Str) -> F64 { F64(label.size) * 6.8 + 6.0 }

fn fits(label: Str, width: F64) -> Bool { text_width(label) <= width }

view Strength(cycles: [Cycle], limits: Limits, screen: Screen, lane: Lane) {
  <g class="strength">
    <Band lane={lane} low={limits.low_below()} high={limits.high_above()} width={screen.width}/>
    for wire in Wire.all {
      <path
        class="steps wire-{wire.name}"
        d={step_path(cycles, screen, lane, cycle => cycle.on(wire).strength)}
      />
    }
  </g>
}

view Frequency(cycles: [Cycle], limits: Limits, screen: Screen, lane: Lane) {
  warning = "Too weak to measure"
  live weak = weak_spans(cycles)

  <g class="frequency">
    <pattern id="hatch" width="7" height="7" patternUnits="userSpaceOnUse">
      <path d="M0,7L7,0"/>
    </pattern>
    <Band
      lane={lane}
      low={limits.slowest_steady()}
      high={limits.fastest_steady()}
      width={screen.width}
    />
    for span in @weak key span.from {
      (x, width) = screen.extent(span)
      <rect class="weak" x={x} y={lane.top} width={width} height={lane.height} fill="url(#hatch)"/>
      if fits(warning, width) {
        <text class="warning-text" x={x + width / 2.0} y={lane.top + lane.height / 2.0}>
          {warning}
        </text>
      }
    }
    <path class="steps" d={step_path(cycles, screen, lane, cycle => cycle.frequency())}/>
  </g>
}

// A lane's floor, and the range in it that counts as steady.
view Band(lane: Lane, low: Int, high: Int, width: F64) {
  <rect class="band" y={lane.y(high)} width={width} height={lane.y(low) - lane.y(high)}/>
  <line class="floor" x2={width} y1={lane.y(lane.low)} y2={lane.y(lane.low)}/>
}

view Signals(capture: Capture, screen: Screen) {
  <path class="signal stage-cranking" d={signal_path(capture, capture.start, screen, lanes.start)}/>
  <path
    class="signal stage-transfer"
    d={signal_path(capture, capture.switch, screen, lanes.switch)}
  />
}
