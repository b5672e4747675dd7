// The scope's screen, and what the pointer and the keys do on it.
import page
import extra/gestures
import ../scope/focus { Cursor, Focus }
import ../scope/lanes { Lanes }
import ../scope/traces { Screen }
import ../study { Study }
import ./overview { Overview }
import ./plot { Gutter, TimeAxis, Traces }

pub view ScopeScreen(
  study: Study,
  edit focus: Focus,
  is_overlaid: Bool,
  marked_ms: F64?,
  on.hover: F64?,
) {
  var width = 800.0
  var pointers = gestures.Pointers.new()
  var held: Cursor? = none
  live ranges = Lanes(study)
  live screen = Screen { viewport: @focus.viewport, width: @width }

  task follow_width {
    await page.watch_rect("#plot", rect => {
      if rect is some(box) and box.width > 0.0 { @width = box.width }
    })
  }

  fn ms_under(event: PointerEvent) -> F64 {
    @focus.viewport.ms_at((event.x / event.width).clamp(0.0, 1.0))
  }

  fn press(event: PointerEvent) {
    if event.button != 0 { return }
    @pointers.press(event)
    nearest = @focus.nearest(ms_under(event))
    reach = if event.touch { 20.0 } else { 7.0 }
    x = @screen.x(@focus.at(nearest))
    is_on_flag = event.y >= lanes.axis_top
      and (lanes.flag_x(x, @width) - event.x).abs() <= lanes.flag_width / 2.0
    is_on_cursor = is_on_flag or (x - event.x).abs() <= reach
    @held = if is_on_cursor and @pointers.count() == 1 { nearest } else { none }
  }

  fn move(event: PointerEvent) {
    on.hover(ms_under(event))
    motion = @pointers.move(event) else return
    if @held is some(cursor) {
      @focus.put(cursor, ms_under(event))
    } else {
      @focus.follow(motion, event.width)
    }
  }

  fn lift(event: PointerEvent) {
    was_on_cursor = @held.take() is not none
    if not @pointers.lift(event) { return }
    if event.y <= lanes.ribbon.height {
      measure_stage(ms_under(event))
    } else if not was_on_cursor {
      @focus.call_cursor(ms_under(event))
    }
  }

  fn measure_stage(ms: F64) {
    for run in study.events.flat_map(event => event.stages) {
      if F64(run.span.from_ms()) <= ms < F64(run.span.to_ms()) { @focus.measure(run.span) }
    }
  }

  // An ordinary turn of the wheel is left to scroll the page.
  fn turn_wheel(event: PointerEvent) {
    motion = gestures.wheel(event)
    if motion.scale == 1.0 and motion.dx.abs() <= motion.dy.abs() { return }
    event.prevent_default()
    @focus.follow(motion, event.width)
  }

  fn press_key(event: KeyEvent) {
    motion = gestures.key(event, @width, lanes.height) else return
    if motion.dy != 0.0 { return }
    event.prevent_default()
    @focus.follow(motion, @width)
  }

  <div class="screen">
    <Gutter ranges={@ranges} is_overlaid={is_overlaid}/>
    <svg
      id="plot"
      height={lanes.height}
      role="group"
      aria-label="Voltage against time. The arrow keys pan, and plus and minus zoom."
      tabindex="0"
      on.pointerdown={press(event)}
      on.pointermove={move(event)}
      on.pointerup={lift(event)}
      on.pointercancel={
        @pointers.cancel(event)
        @held = none
      }
      on.pointerleave={on.hover(none)}
      on.wheel={turn_wheel(event)}
      on.keydown={press_key(event)}
    >
      <TimeAxis screen={@screen} cursors_ms={[@focus.at(:a), @focus.at(:b)]}/>
      <Traces study={study} screen={@screen} ranges={@ranges} is_overlaid={is_overlaid}/>
      if marked_ms is some(ms) {
        <line class="playhead" x1={@screen.x(ms)} x2={@screen.x(ms)} y2={lanes.axis_top}/>
      }
      for cursor in Cursor.all {
        <CursorLine cursor={cursor} focus={edit @focus} screen={@screen}/>
      }
    </svg>
    <span></span>
    <Overview study={study} viewport={edit @focus.viewport} width={@width}/>
  </div>
}

view CursorLine(cursor: Cursor, edit focus: Focus, screen: Screen) {
  live ms = @focus.at(cursor)
  live x = screen.x(@ms).clamp(-50.0, screen.width + 50.0)
  live flag_shift = lanes.flag_x(@x, screen.width) - @x

  fn nudge(event: KeyEvent) {
    direction = match event.key {
      "ArrowLeft" => -1.0
      "ArrowRight" => 1.0
      else => return
    }

    event.prevent_default()
    event.stop_propagation()
    @focus.nudge(cursor, direction * (if event.shift { 10.0 } else { 1.0 }))
  }

  <g
    class="cursor"
    transform="translate({@x})"
    role="slider"
    tabindex="0"
    aria-label="Cursor {cursor.label}"
    aria-valuemin="0"
    aria-valuemax={screen.viewport.whole}
    aria-valuenow={@ms.round_to(1)}
    aria-valuetext="{@ms.round_to(1)} milliseconds"
    on.keydown={nudge(event)}
  >
    <rect class="reach" x="-7" y={lanes.ribbon.height} width="14" height={lanes.axis_top}/>
    <line y1={lanes.ribbon.height} y2={lanes.axis_top + 4.0}/>
    <rect
      class="flag"
      x={@flag_shift - lanes.flag_width / 2.0}
      y={lanes.axis_top + 2.0}
      width={lanes.flag_width}
      height="18"
      rx="4"
    />
    <text x={@flag_shift} y={lanes.axis_top + 11.5}>{cursor.label}</text>
  </g>
}
