// The scope, with its controls.
import page
import ../scope/lanes { Lanes }
import ../scope/traces { Screen }
import ../scope/viewport { Viewport }
import ../study { Study }
import ./plot { Gutter, Traces }

pub view Scope(study: Study) {
  var viewport = Viewport(study.recording.capture.ms())
  var width = 800.0
  var is_overlaid = false
  live ranges = Lanes(study)
  live screen = Screen { viewport: @viewport, width: @width }

  task follow_width {
    await page.watch_rect("#plot", rect => if rect is some(box) and box.width > 0.0 {
      @width = box.width
    })
  }

  <section id="scope" class="scope dark" aria-label="Scope">
    <div class="toolbar">
      <label>
        <input type="checkbox" role="switch" checked={edit @is_overlaid}/>"Overlay wires"
      </label>
    </div>
    <div class="screen">
      <Gutter ranges={@ranges} is_overlaid={@is_overlaid}/>
      <svg id="plot" height={lanes.height} role="img" aria-label="Voltages">
        <Traces study={study} screen={@screen} ranges={@ranges} is_overlaid={@is_overlaid}/>
      </svg>
    </div>
  </section>
}
