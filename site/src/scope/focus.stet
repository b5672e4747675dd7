// What someone is looking at and measuring: a viewport, and two cursors.
import extra/gestures { Motion }
import ../rules/runs { Span }
import ../rules/supply { cycle_ms }
import ./viewport { Viewport }

pub table Cursor | label: Str {
  a              | "A"
  b              | "B"
}

// The cursors may cross, so either can be the earlier.
pub type Focus { pub viewport: Viewport, a: F64, b: F64 }

pub fn Focus.new(capture_ms: F64, event: Span?) -> Focus {
  var focus = Focus { viewport: Viewport(capture_ms), a: 0.0, b: capture_ms }
  if event is some(span) { focus.inspect(span) }
  focus
}

pub fn Focus.at(self, cursor: Cursor) -> F64 {
  if cursor == :a { @a } else { @b }
}

pub fn Focus.from(self) -> F64 { min(@a, @b) }

pub fn Focus.to(self) -> F64 { max(@a, @b) }

pub fn Focus.measure(edit self, span: Span) { (@a, @b) = (F64(span.from_ms()), F64(span.to_ms())) }

pub fn Focus.zoom_to_cursors(edit self) { @viewport.frame(@from(), @to()) }

pub fn Focus.inspect(edit self, span: Span) {
  @measure(span)
  @zoom_to_cursors()
}

// Shows five waves, round a cursor if one is in view.
pub fn Focus.zoom_to_waves(edit self) {
  middle = [@a, @b].first_where(ms => @viewport.shows(ms)) else @viewport.ms_at(0.5)
  @viewport.center(middle, 100.0)
}

pub fn Focus.follow(edit self, motion: Motion, width: F64) {
  @viewport.carry((motion.x - motion.dx) / width, motion.x / width, motion.scale)
}

// A cursor moves by whole cycles until the waves are big enough to aim at.
fn Focus.grain_ms(self) -> F64 {
  if @viewport.length > 1000.0 { F64(cycle_ms) } else { 0.1 }
}

pub fn Focus.put(edit self, cursor: Cursor, ms: F64) {
  snapped = ((ms / @grain_ms()).round() * @grain_ms()).clamp(0.0, @viewport.whole)
  if cursor == :a { @a = snapped } else { @b = snapped }
}

pub fn Focus.nudge(edit self, cursor: Cursor, steps: F64) {
  @put(cursor, @at(cursor) + steps * max(@grain_ms(), 0.5))
  if not @viewport.shows(@at(cursor)) { @viewport.center(@at(cursor), @viewport.length) }
}

pub fn Focus.nearest(self, ms: F64) -> Cursor {
  if (@a - ms).abs() <= (@b - ms).abs() { :a } else { :b }
}

// A click calls a cursor that's out of sight before it moves one that's in view. So two clicks
// measure whatever is on the screen, wherever the cursors were.
pub fn Focus.call_cursor(edit self, ms: F64) {
  @put(Cursor.all.first_where(cursor => not @viewport.shows(@at(cursor))) else @nearest(ms), ms)
}
