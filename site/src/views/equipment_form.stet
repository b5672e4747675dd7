import widgets/dialog
import ../equipment { Item }
import ../rules/tolerance { Feed, Percent, RideThrough, Tolerance, decivolts_at }
import ../wording

// Adds a piece of equipment, or changes `item` if there is one.
pub view EquipmentForm(item: Item?, on.close) {
  var name: Text = item?.name else ""
  var feed = item?.tolerance.feed else Feed.l1
  var limit: Percent? = item?.tolerance.limit else 70
  var ride_through_ms: RideThrough? = item?.tolerance.ride_through_ms else 20
  live title = if item is none { "Add equipment" } else { "Edit equipment" }

  fn save() {
    tolerance = Tolerance {
      feed: @feed,
      limit: @limit else return,
      ride_through_ms: @ride_through_ms else return,
    }

    match item {
      some(before) =>
        equipment.put(Item { ..before, name: @name.trim(), tolerance }, equipment.items.size)
      none => equipment.add(@name.trim(), tolerance)
    }

    on.close()
  }

  <dialog.Dialog aria-label={@title} on.close={on.close()}>
    <form on.submit={save()}>
      <h2>{@title}</h2>
      <label>"Name" <input required maxlength="60" autofocus value={edit @name}/></label>
      <label>
        "Fed from"
        <select value={edit @feed}>
          for choice in Feed.all { <option value={choice.name}>{choice.label}</option> }
        </select>
      </label>
      <label>
        "Lowest voltage it runs on, in % of 230 V"
        <input id="limit" required inputmode="numeric" value={edit @limit}/>
        <small>
          if @limit is some(percent) {
            "That's {wording.volts(decivolts_at(percent))}."
          } else {
            {wording.refusal<Percent>}
          }
        </small>
      </label>
      <label>
        "How long it lasts below that, in ms"
        <input id="ride-through" required inputmode="numeric" value={edit @ride_through_ms}/>
        <small>"A datasheet may call this hold-up or ride-through time. A minute is 60000."</small>
      </label>
      <footer>
        <button type="button" on.click={on.close()}>"Cancel"</button>
        <button class="primary" disabled={@name.is_blank()}>"Save"</button>
      </footer>
    </form>
  </dialog.Dialog>
}
