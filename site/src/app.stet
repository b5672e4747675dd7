import icons { Icon }
import widgets/toasts
import ./library
import ./views/event_list { EventList }
import ./views/event_page { EventPage }
import ./views/trends { TrendNotice, Trends }

view Page() {
  <div class="app">
    <header class="masthead dark">
      <Icon name={icons.activity}/>
      <hgroup>
        <h1>"Anatomy of a Changeover"</h1>
        <p>"Every stage of a power cut, from mains failure to a steady generator"</p>
      </hgroup>
    </header>
    <div class="workbench">
      <aside>
        <TrendNotice history={library.changeovers}/>
        <EventList/>
      </aside>
      <main id="event">
        if library.current is some(entry) {
          <EventPage key={entry.id} entry={entry}/>
          <Trends history={library.changeovers}/>
        }
      </main>
    </div>
    <toasts.ToastList/>
  </div>
}
