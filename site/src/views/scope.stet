// The scope, with its controls.
import icons { Icon }
import ../entries { Entry }
import ../scope/focus { Focus }
import ../wording
import ./instant { Instant }
import ./readout { Readout }
import ./screen { ScopeScreen }

// What's in view is replayed in real time, unless that would be over too soon to follow.
const shortest_replay_ms = 4000.0

pub view Scope(entry: Entry, edit focus: Focus) {
  var is_overlaid = false
  var hovered_ms: F64? = none
  var is_playing = false
  var played_ms = 0.0
  live marked_ms: F64? = if @is_playing { @played_ms } else { @hovered_ms }

  task replay {
    run while @is_playing
    restart on @focus.viewport

    viewport = @focus.viewport
    speed = min(viewport.length / shortest_replay_ms, 1.0)
    @played_ms = viewport.from
    var last_frame = await Window.next_frame()
    while @played_ms < viewport.to() {
      now = await Window.next_frame()

      // A hidden tab gets no frames, so a long gap counts as a short one.
      @played_ms += min(now - last_frame, 250.0) * speed
      last_frame = now
    }

    @is_playing = false
  }

  <section id="scope" class="scope dark" aria-label="Scope">
    <div class="toolbar">
      <button class="small replay" on.click={@is_playing = not @is_playing}>
        <Icon name={if @is_playing { icons.square } else { icons.play }}/>
        if @is_playing { "Stop" } else { "Replay" }
      </button>
      <ZoomButtons focus={edit @focus}/>
      <label>
        <input type="checkbox" role="switch" checked={edit @is_overlaid}/>"Overlay wires"
      </label>
      <p class="apart">
        "A to B " <strong>{wording.fine_duration(@focus.to() - @focus.from())}</strong>
      </p>
    </div>
    <div class="displays">
      <ScopeScreen
        study={entry.study.value}
        focus={edit @focus}
        is_overlaid={@is_overlaid}
        marked_ms={@marked_ms}
        on.hover={@hovered_ms = value}
      />
      <Instant entry={entry} ms={@marked_ms else @focus.at(:a)}/>
    </div>
    <p class="hint">
      "Click a stage to measure it, or drag the cursors. Drag to pan. Pinch, or hold Ctrl and scroll, to zoom. The tower follows your pointer, or else cursor A."
    </p>
    <Readout study={entry.study.value} focus={@focus}/>
  </section>
}

view ZoomButtons(edit focus: Focus) {
  <button
    class="small icon"
    aria-label="Zoom in"
    disabled={not @focus.viewport.can_zoom_in()}
    on.click={@focus.viewport.zoom(2.0, 0.5)}
  >
    <Icon name={icons.zoom_in}/>
  </button>
  <button
    class="small icon"
    aria-label="Zoom out"
    disabled={not @focus.viewport.can_zoom_out()}
    on.click={@focus.viewport.zoom(0.5, 0.5)}
  >
    <Icon name={icons.zoom_out}/>
  </button>
  <button class="small" on.click={@focus.viewport.zoom(0.0, 0.5)}>"Whole capture"</button>
  <button class="small" on.click={@focus.zoom_to_cursors()}>"Fit cursors"</button>
  <button class="small" on.click={@focus.zoom_to_waves()}>"Single waves"</button>
}
