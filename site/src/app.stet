import icons { Icon }
import uploads
import widgets/toasts
import ./library { Shelf }
import ./views/event_list { EventList }
import ./views/event_page { EventPage }
import ./views/guide { GuideButton }
import ./views/limits_form { LimitsButton, LimitsDialog }
import ./views/loading { LoadButton, NoCaptures, Refusals }
import ./views/trends { TrendNotice, Trends }

view Page() {
  <uploads.DropZone class="app" on.files={loading.load(value)}>
    <Masthead/>
    <div class="workbench">
      <aside>
        <Shelves/>
        if library.shelf == :own { <LimitsButton/> }
        <TrendNotice history={library.changeovers}/>
        <EventList/>
      </aside>
      <main id="event">
        <Refusals/>
        if library.current is some(entry) {
          <EventPage key={entry.id} entry={entry}/>
          <Trends history={library.changeovers}/>
        } else if library.is_loading {
          <p class="muted" role="status">"Reading your captures…"</p>
        } else {
          <NoCaptures/>
        }
      </main>
    </div>
    <LimitsDialog/>
    <toasts.ToastList/>
  </uploads.DropZone>
}

view Masthead() {
  <header class="masthead dark">
    <Icon name={icons.activity}/>
    <hgroup>
      <h1>"Anatomy of a Changeover"</h1>
      <p>"Every stage of a power cut, from mains failure to a steady generator"</p>
    </hgroup>
    <GuideButton/>
    <LoadButton/>
  </header>
}

view Shelves() {
  <div class="segmented shelves" role="group" aria-label="Captures">
    for shelf in Shelf.all {
      <button aria-pressed={library.shelf == shelf} on.click={library.show(shelf)}>
        {shelf.label}
      </button>
    }
  </div>
}
