// The scope, with its controls.
import icons { Icon }
import ../scope/focus { Focus }
import ../study { Study }
import ../wording
import ./readout { Readout }
import ./screen { ScopeScreen }

pub view Scope(study: Study, edit focus: Focus) {
  var is_overlaid = false

  <section id="scope" class="scope dark" aria-label="Scope">
    <div class="toolbar">
      <ZoomButtons focus={edit @focus}/>
      <label>
        <input type="checkbox" role="switch" checked={edit @is_overlaid}/>"Overlay wires"
      </label>
      <p class="apart">
        "A to B " <strong>{wording.fine_duration(@focus.to() - @focus.from())}</strong>
      </p>
    </div>
    <ScopeScreen study={study} focus={edit @focus} is_overlaid={@is_overlaid}/>
    <p class="hint">
      "Click a stage to measure it, or drag the cursors. Drag to pan. Pinch, or hold Ctrl and scroll, to zoom."
    </p>
    <Readout study={study} focus={@focus}/>
  </section>
}

view ZoomButtons(edit focus: Focus) {
  <button
    class="small icon"
    aria-label="Zoom in"
    disabled={not @focus.viewport.can_zoom_in()}
    on.click={@focus.viewport.zoom(2.0, 0.5)}
  >
    <Icon name={icons.zoom_in}/>
  </button>
  <button
    class="small icon"
    aria-label="Zoom out"
    disabled={not @focus.viewport.can_zoom_out()}
    on.click={@focus.viewport.zoom(0.5, 0.5)}
  >
    <Icon name={icons.zoom_out}/>
  </button>
  <button class="small" on.click={@focus.viewport.zoom(0.0, 0.5)}>"Whole capture"</button>
  <button class="small" on.click={@focus.zoom_to_cursors()}>"Fit cursors"</button>
  <button class="small" on.click={@focus.zoom_to_waves()}>"Single waves"</button>
}
