import icons { Icon }
import widgets/toasts
import ./library
import ./views/event_list { EventList }
import ./views/event_page { EventPage }

view Page() {
  <div class="app">
    <header class="masthead dark">
      <Icon name={icons.activity}/>
      <hgroup>
        <h1>"Anatomy of a Changeover"</h1>
        <p>"Every stage of a power cut, from mains failure to a steady generator"</p>
      </hgroup>
    </header>
    <div class="workbench">
      <aside><EventList/></aside>
      <main>
        if library.current is some(entry) { <EventPage key={entry.id} entry={entry}/> }
      </main>
    </div>
    <toasts.ToastList/>
  </div>
}
