// Turns samples and readings into SVG paths.
import ../rules/capture { Capture, Signal }
import ../rules/runs { CycleSpan, Run, Span }
import ../rules/supply { Cycle, Wire, cycle_ms, too_weak_below }
import ./viewport { Viewport }

// A viewport, drawn `width` pixels wide.
pub data Screen { viewport: Viewport, width: F64 }

pub fn Screen.x(self, ms: F64) -> F64 { (@viewport.share_at(ms) * @width).round_to(1) }

// The left edge and the width of what's in view of some quarters.
pub fn Screen.extent(self, span: Span) -> (F64, F64) {
  left = @x(F64(span.from_ms())).clamp(0.0, @width)
  (left, (@x(F64(span.to_ms())).clamp(0.0, @width) - left).round_to(1))
}

// A band across the screen, whose bottom edge stands for `low` and whose top edge for `high`.
pub data Lane { top: F64, height: F64, low: Int = 0, high: Int = 1 }

pub fn Lane.y(self, value: Int) -> F64 {
  (@top + @height * F64(@high - value) / F64(@high - @low)).round_to(1)
}

// With under four pixels to a wave, a line through the samples would only draw false patterns.
pub fn Screen.shows_waves(self) -> Bool { @width * F64(cycle_ms) / @viewport.length >= 4.0 }

pub fn wave_path(capture: Capture, wire: Wire, screen: Screen, lane: Lane) -> Text {
  samples = capture.samples(wire)
  is_line = screen.shows_waves()
  per_pixel = capture.position_at(screen.viewport.length / screen.width)
  per_group = if is_line { per_pixel } else { max(per_pixel, capture.position_at(F64(cycle_ms))) }

  var line = List<Text>(), bottom_edge = List<Text>()
  for (from, to) in groups(capture, screen.viewport, per_group) {
    x = screen.x(capture.ms_at(from))
    group = samples[from..to]
    (low, high) = (lane.y(group.min() else continue), lane.y(group.max() else continue))
    if not is_line {
      right = screen.x(capture.ms_at(to))
      line.push("{x},{high} {right},{high}")
      bottom_edge.push("{right},{low} {x},{low}")
    } else if group.size == 1 {
      line.push("{x},{low}")
    } else if group[0] < group[group.size - 1] {
      line.push("{x},{low} {x},{high}")
    } else {
      line.push("{x},{high} {x},{low}")
    }
  }

  "M{(line + bottom_edge.reversed()).join(" ")}{if is_line { "" } else { "Z" }}"
}

// Samples are drawn in groups, each by its two extremes, so that no spike is skipped. The groups
// are counted from the capture's start, which keeps them from shimmering during a drag.
fn groups(capture: Capture, viewport: Viewport, per_group: F64) -> List<(Size, Size)> {
  size = per_group.ceil().to_int_clamped(1, 1_000_000)
  first = capture.position_at(viewport.from).to_int_clamped(0, capture.size()) / size * size
  end = (capture.position_at(viewport.to()) + 2.0).to_int_clamped(0, capture.size())
  var found = List<(Size, Size)>()
  for from in first..end by size { found.push((from, min(from + size, capture.size()))) }

  found
}

// A level step for each cycle in view. The line is broken wherever a cycle has no value.
pub fn step_path(cycles: [Cycle], screen: Screen, lane: Lane, value_of: fn(Cycle) -> Int?) -> Text {
  var path = "", is_joined = false
  for run in runs_in(cycles, screen.viewport.cycles(cycles.size), value_of) {
    if run.label is some(value) {
      y = lane.y(value)
      path.add(if is_joined { "V{y}" } else { "M{screen.x(F64(run.span.from_ms()))},{y}" })
      path.add("H{screen.x(F64(run.span.to_ms()))}")
    }

    is_joined = run.label is not none
  }

  path
}

// The quarters of the cycles in which no wire is strong enough to have a frequency.
pub fn weak_spans(cycles: [Cycle]) -> List<Span> {
  whole = CycleSpan { from: 0, to: cycles.size }
  runs = runs_in(cycles, whole, cycle => cycle.strongest() < too_weak_below)
  runs.filter(run => run.label).map(run => run.span)
}

// Joins the neighbors in `part` that have the same label.
fn runs_in<T: Equal + Copy + Owned>(
  cycles: [Cycle],
  part: CycleSpan,
  label_of: fn(Cycle) -> T,
) -> List<Run<T>> {
  var runs = List<Run<T>>(), from = part.from
  for alike in cycles[part.from..part.to].chunks_by(label_of) {
    to = from + alike.size
    runs.push(Run { label: label_of(alike[0]), span: CycleSpan { from, to }.quarters() })
    from = to
  }

  runs
}

pub fn signal_path(capture: Capture, signal: Signal, screen: Screen, lane: Lane) -> Text {
  var path = "M0,{lane.y(0)}"
  for i, flip in signal.flips {
    x = screen.x(capture.ms_at(flip)).clamp(-2.0, screen.width + 2.0)
    path.add("H{x}V{lane.y(1 - i % 2)}")
  }

  "{path}H{screen.width + 2.0}V{lane.y(0)}"
}
