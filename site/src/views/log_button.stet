// Copies an event's lines for the logbook, or shows them if the browser won't.
import icons { Icon }
import ../entries { Entry }
import ../equipment { Finding }
import ../logbook
import ../rules/events { Event }

type Attempt = copied(Text) | refused

pub view LogButton(entry: Entry, event: Event, findings: [Finding]) {
  // Copying changes nothing that's saved.
  claim never uses Storage

  var attempt: Attempt? = none
  live log = logbook.text(entry, event, findings)

  action copy_log(text: Text) {
    restart if running

    @attempt = none
    was_copied = await Clipboard.write(text)
    @attempt = if was_copied { :copied(text) } else { :refused }
  }

  <div class="row">
    <button class="small" on.click={copy_log(@log)}>
      <Icon name={icons.clipboard_copy}/>"Copy for the log"
    </button>
    <span id="log-status" role="status">
      match @attempt {
        // The limits, the equipment or the date may have changed since.
        some(:copied(text)) => if text == @log { <span class="success">"Copied"</span> }
        some(:refused) => "The browser wouldn't copy it. Select these lines, and copy them by hand."
        none => {}
      }
    </span>
  </div>
  if @attempt is some(:refused) { <pre id="log">{@log}</pre> }
}
