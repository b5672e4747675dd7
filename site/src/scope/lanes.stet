// Where each of the scope's lanes is, and the range that it covers for one capture.
import ../rules/supply { Wire }
import ../study { Study }
import ./traces { Lane }

pub const height = 452.0
pub const axis_top = 432.0
pub const flag_width = 18.0
pub const ribbon = Lane { top: 0.0, height: 26.0 }
pub const start = Lane { top: 394.0, height: 12.0 }
pub const switch = Lane { top: 414.0, height: 12.0 }

// The middle of the flag of a cursor that's at `x`. If an edge would cut it, it's moved inward.
pub fn flag_x(x: F64, width: F64) -> F64 {
  half = flag_width / 2.0
  if -half < x < width + half { max(min(x, width - half), half) } else { x }
}

pub data Lanes { waves: Lane, strength: Lane, frequency: Lane }

// The ranges only widen, and only for values or limits that wouldn't fit, so most captures share a
// scale.
pub fn Lanes.new(study: Study) -> Lanes {
  var peak = 3500
  for wire in Wire.all {
    for sample in study.recording.capture.samples(wire) { peak = max(peak, Int(sample).abs()) }
  }

  limits = study.limits
  strongest = max(study.cycles.map(cycle => cycle.strongest()).max() else 0, limits.high_above())
  frequencies = study.cycles.filter_map(cycle => cycle.frequency())
    + [limits.slowest_steady(), limits.fastest_steady()]
  slowest = min(frequencies.min() else 5000, 4600) / 100 * 100
  fastest = max(frequencies.max() else 5000, 5200).ceil_div(100) * 100
  Lanes {
    waves: Lane { top: 36.0, height: 156.0, low: -peak, high: peak },
    strength: Lane { top: 206.0, height: 96.0, low: 0, high: max(strongest, 2600) },
    frequency: Lane { top: 316.0, height: 66.0, low: slowest, high: fastest },
  }
}

pub fn Lanes.wave(self, wire: Wire, is_overlaid: Bool) -> Lane {
  if is_overlaid { return @waves }
  third = @waves.height / 3.0
  Lane { ..@waves, top: @waves.top + F64(Int(wire)) * third + 2.0, height: third - 4.0 }
}
