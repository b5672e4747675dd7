// Downloading, describing and removing the capture that's open.
import icons { Icon }
import time { Date, TimeOfDay }
import widgets/dialog
import widgets/toasts
import ../files/capture_csv
import ../files/recording { Recording, Stamp }
import ../library
import ../study { Study }

pub view CaptureActions(study: Study) {
  var is_describing = false

  <div class="row">
    <button class="small ghost" on.click={download(study.recording)}>
      <Icon name={icons.download}/>
      "Download CSV"
    </button>
    if library.shelf == :own {
      <button class="small ghost" on.click={@is_describing = true}>
        <Icon name={icons.pencil}/>
        "Name and date"
      </button>
      <button class="small ghost" on.click={remove(study.id, study.recording)}>
        <Icon name={icons.trash}/>
        "Remove capture"
      </button>
    }
  </div>
  if @is_describing {
    <Details key={study.id} study={study} on.close={@is_describing = false}/>
  }
}

fn download(recording: Recording) {
  Files.download(Files.from_bytes("{recording.name}.csv", "text/csv", capture_csv.write(recording)))
}

action remove(id: Text, recording: Recording) {
  overlap if running

  library.remove(id)
  if await toasts.show_with_button("Removed {recording.name}.", "Undo") {
    await library.put(id, recording) catch twin { toasts.show(twin.complaint()) }
  }
}

view Details(study: Study, on.close) {
  var name = study.recording.name
  var date: Date? = study.recording.recorded?.date
  var clock: TimeOfDay? = study.recording.recorded?.time

  fn save() {
    recorded = @date.map(day => Stamp { date: day, time: @clock })
    library.describe(study.id, @name.trim(), recorded)
    on.close()
  }

  <dialog.Dialog aria-label="This capture" on.close={on.close()}>
    <form on.submit={save()}>
      <h2>"This capture"</h2>
      <label>"Name" <input required maxlength="120" autofocus value={edit @name}/></label>
      <label>"Date" <input type="date" value={edit @date}/></label>
      <label>"Time" <input type="time" value={edit @clock}/></label>
      <p class="footnote">"A capture needs a date to count toward the trends."</p>
      <footer>
        <button type="button" on.click={on.close()}>"Cancel"</button>
        <button class="primary" disabled={@name.is_blank()}>"Save"</button>
      </footer>
    </form>
  </dialog.Dialog>
}
