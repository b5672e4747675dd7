// The part of a capture that's on the screen. Times are milliseconds from the capture's start.
import ../rules/runs { CycleSpan }
import ../rules/supply { cycle_ms }

// At the closest zoom, one wave fills the screen.
const narrowest_ms = 20.0

pub type Viewport { pub readonly from: F64, pub readonly length: F64, pub readonly whole: F64 }

pub fn Viewport.new(whole: F64) -> Viewport { Viewport { from: 0.0, length: whole, whole } }

pub fn Viewport.to(self) -> F64 { @from + @length }

pub fn Viewport.ms_at(self, share: F64) -> F64 { @from + share * @length }

pub fn Viewport.share_at(self, ms: F64) -> F64 { (ms - @from) / @length }

pub fn Viewport.shows(self, ms: F64) -> Bool { @from <= ms <= @to() + 0.001 }

pub fn Viewport.can_zoom_in(self) -> Bool { @length > narrowest_ms }

pub fn Viewport.can_zoom_out(self) -> Bool { @length < @whole }

// Keeps `anchor_ms` at the given share of the way across, as far as the capture's ends allow.
fn Viewport.place(edit self, anchor_ms: F64, share: F64, length: F64) {
  @length = min(max(length, narrowest_ms), @whole)
  @from = (anchor_ms - share * @length).clamp(0.0, @whole - @length)
}

// Carries what's at one share of the way across to another, and magnifies it. It's done in one
// step, or the capture's ends would stop the move before the zoom had made room for it. A scale of
// 0 zooms all the way out.
pub fn Viewport.carry(edit self, from: F64, to: F64, scale: F64) {
  @place(@ms_at(from), to, if scale > 0.0 { @length / scale } else { @whole })
}

pub fn Viewport.zoom(edit self, scale: F64, share: F64) { @carry(share, share, scale) }

pub fn Viewport.center(edit self, ms: F64, length: F64) { @place(ms, 0.5, length) }

// Shows a stretch, with a few waves on each side for comparison.
pub fn Viewport.frame(edit self, from: F64, to: F64) {
  @center((from + to) / 2.0, (to - from) * 1.2 + 160.0)
}

// The cycles that are at least partly in view, out of `count`.
pub fn Viewport.cycles(self, count: Size) -> CycleSpan {
  from = (@from / F64(cycle_ms)).floor().to_int_clamped(0, count)
  CycleSpan { from, to: (@to() / F64(cycle_ms)).ceil().to_int_clamped(from, count) }
}

pub data Tick { key ms: Int, label: Text }

// Round times in view, of which there are no more than about `most`.
pub fn Viewport.ticks(self, most: F64) -> List<Tick> {
  step = round_step(@length / max(most, 1.0))
  places = if step >= 1000 { 0 } else if step >= 100 { 1 } else if step >= 10 { 2 } else { 3 }
  var ticks = List<Tick>()
  var ms = (@from / F64(step)).ceil().to_int_clamped() * step
  while F64(ms) <= @to() {
    ticks.push(Tick { ms, label: "{(F64(ms) / 1000.0).to_fixed(places)} s" })
    ms += step
  }

  ticks
}

// The first of 1, 2, 5, 10, 20 and so on that's at least `least`.
fn round_step(least: F64) -> Int {
  var power = 1
  loop {
    for digit in [1, 2, 5] {
      if F64(digit * power) >= least { return digit * power }
    }

    power *= 10
  }
}
