// The building's equipment and its tolerances, which are kept in the browser.
import json { Json }
import page
import storage
import ./entries { Entry }
import ./rules/tolerance { Feed, Outcome, Percent, RideThrough, Tolerance }

pub data Item { key id: Text, name: Text, tolerance: Tolerance }
pub Item is Json

fn example(name: Str, feed: Feed, limit: Percent, ride_through_ms: RideThrough) -> Item {
  Item { id: name, name, tolerance: Tolerance { feed, limit, ride_through_ms } }
}

const examples: List<Item> = [
  example("Computers, low floors", :l1, 60, 160),
  example("Computers, middle floors", :l2, 65, 120),
  example("Computers, top floors", :l3, 55, 200),
  example("Chiller contactors", :three_phase, 50, 20),
  example("Lift drives", :three_phase, 80, 300),
  example("Door locks", :l3, 70, 7000),
  example("Server room UPS", :three_phase, 85, 600_000),
]

live register = storage.slot("equipment", examples)

pub live items: List<Item> = @register.value
pub live has_examples = @items.any(item => examples.has(item))

// A list that's damaged while the page is open gives way to the last sound one, if there was one.
pub live is_unreadable = @register.is_unreadable
pub live is_just_examples = @items == examples

pub fn add(name: Str, tolerance: Tolerance) {
  put(Item { id: page.uuid(), name, tolerance }, @items.size)
}

// Replaces the item that has this id. If it has been removed, it's put back at `position`.
pub fn put(item: Item, position: Size) {
  @register.change(all => match all.find_where(other => other.id == item.id) {
    some(at) => all[at] = item
    none => all.insert(min(position, all.size), item)
  })
}

pub fn remove(id: Str) { @register.change(all => all.retain(item => item.id != id)) }

// `number` is the item's place in the list, by which the chart names it.
pub data Finding { number: Int, item: Item, outcome: Outcome }

pub fn findings(entry: Entry, all: [Item]) -> List<Finding> {
  event = entry.event else return []
  List.filled_by(all.size, i => Finding {
    number: i + 1,
    item: all[i],
    outcome: all[i].tolerance.judge(entry.study.quarters, event.span),
  })
}

pub fn count_dropped(found: [Finding]) -> Int { found.count(it => it.outcome.verdict == :dropped) }

pub fn count_uncertain(found: [Finding]) -> Int {
  found.count(it => it.outcome.verdict is :close | :unknown)
}
