import ../scope/traces { Lane, Screen, step_path }
import ../scope/viewport { Viewport }
import ../study { Study }

const strip = Lane { top: 3.0, height: 18.0, low: 0, high: 2600 }

// The whole capture in miniature, with a window to drag along it.
pub view Overview(study: Study, edit viewport: Viewport, width: F64) {
  var is_held = false
  live whole = Screen { viewport: Viewport(study.recording.capture.ms()), width }
  live weakest = step_path(study.cycles, @whole, strip, cycle => min(cycle.weakest(), strip.high))
  live left = @whole.x(@viewport.from)

  fn move_window(event: PointerEvent) {
    @viewport.center(@whole.viewport.ms_at(event.x / event.width), @viewport.length)
  }

  <svg
    id="overview"
    height="24"
    role="img"
    aria-label="The whole capture, with the part that's in view"
    on.pointerdown={
      @is_held = true
      move_window(event)
    }
    on.pointermove={if @is_held { move_window(event) }}
    on.pointerup={@is_held = false}
    on.pointercancel={@is_held = false}
  >
    <path d={@weakest}/>
    <rect x={@left} y="0.5" width={max(@whole.x(@viewport.to()) - @left, 3.0)} height="23" rx="3"/>
  </svg>
}
