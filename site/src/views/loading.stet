// Loading capture files, and saying what couldn't be loaded, read back or kept.
import icons { Icon }
import page
import uploads
import ../equipment
import ../files/capture_csv { Unreadable }
import ../library

const most_megabytes = 60

var refusals = List<Text>()

pub action load(files: List<File>) {
  queue if running

  @refusals = []
  for file in files {
    await load_one(file) catch Unreadable(error) {
      @refusals.push("{Files.name(file)} wasn't loaded. {error.reason}")
      Window.scroll_to("event")
    }
  }
}

fn load_one(file: File) {
  if Files.size(file) > most_megabytes * 1_000_000 {
    fail Unreadable { reason: "It's over {most_megabytes} MB. Export just the part round the cut." }
  }

  // A recorder may write its notes in another encoding, which does the numbers no harm.
  bytes = await Files.read_bytes(file)
    else fail Unreadable { reason: "The browser couldn't read it." }
  recording = capture_csv.read(Files.name(file), bytes.utf8_lossy())
  await library.put(page.uuid(), recording) catch twin {
    fail Unreadable { reason: twin.complaint() }
  }
}

pub view LoadButton() {
  <uploads.FileButton class="primary" accept=".csv,.txt" on.files={load(value)}>
    <Icon name={icons.upload}/>
    if load.running { "Measuring…" } else { "Load captures" }
  </uploads.FileButton>
}

pub view Refusals() {
  if not @refusals.is_empty() {
    <div class="alert danger refusals" role="alert">
      <ul>
        for i, refusal in @refusals key i { <li>{refusal}</li> }
      </ul>
      <button class="small" on.click={@refusals = []}>"Dismiss"</button>
    </div>
  }
  if library.unreadable_count > 0 {
    <p class="alert warning">
      "{library.unreadable_count.with_noun("saved capture", "saved captures")} couldn't be read."
    </p>
  }
  if library.shelf == :own and library.is_storage_refused {
    <p class="alert warning">
      "This browser is refusing storage. What you load or enter may be lost when the page closes, and what you saved before may be missing."
    </p>
  }
  if library.shelf == :own and library.are_limits_unreadable {
    <p class="alert warning">
      "Your saved site limits couldn't be read, so the standard ones are standing in."
    </p>
  }
  if equipment.is_unreadable {
    <p class="alert warning">
      "Your saved equipment couldn't be read, so "
      if equipment.is_just_examples { "the examples are" } else { "the last sound list is" }
      " standing in."
    </p>
  }
}

pub view NoCaptures() {
  <section class="panel welcome">
    <h2>"Load your first capture"</h2>
    <p>"Drop CSV files anywhere on this page. They stay in this browser, and are sent nowhere."</p>
    <FileFormat/>
    <div><LoadButton/></div>
  </section>
}

pub view FileFormat() {
  <pre>
    "# Recorded 2026-12-15 15:03\n"
    "time,L1,L2,L3,start,switch\n"
    "0.0000,0.0,-281.7,281.7,0,0\n"
    "0.0005,50.9,-303.7,252.8,0,0"
  </pre>
  <ul>
    <li><b>"time"</b> " is in seconds, evenly spaced, with at least 500 rows to a second."</li>
    <li><b>"L1, L2 and L3"</b> " are instantaneous volts, from each wire to neutral."</li>
    <li><b>"start"</b> " turns to 1 when the generator is told to start."</li>
    <li><b>"switch"</b> " is 1 for as long as the switch is told to be on the generator."</li>
    <li>"The date can be in a note at the top, in the file's name, or entered afterward."</li>
  </ul>
}
