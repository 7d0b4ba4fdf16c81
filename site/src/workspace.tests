import test_tabs { BrowserTab, css }
import ./rules/fixtures { small_design }
import ./views/helpers { item_row, open_small }

with test_tabs

// Saves a larger fleet as another tab would, while this one is frozen and doesn't hear of it.
fn save_unheard(tab: BrowserTab) -> ignorable Text {
  var newer = small_design()
  newer.fleet.units = 999
  text = json.encode(Study.of(newer))
  tab.store(:local, "study", text, is_heard: false)
  text
}

test "a tab that slept through another's save doesn't erase it" {
  tab = open_small()
  save_unheard(tab)
  tab.click("Seal")
  tab.reload()
  expect tab.texts(css(".note"))[0] == "a year, over 999 refrigerators"
}

// The last control of each of these saves, and those before it lead up to that.
const ways_to_save: List<List<Text>> = [
  ["Seal"],
  ["Seal", "Undo"],
  ["Seal", "Undo", "Redo"],
  ["Edit fault", "Delete fault"],
  ["Seal", "Compare", "Make this the baseline"],
  ["Seal", "Compare", "Go back to the baseline"],
  ["File", "Start an empty design", "Start over"],
]

test "no control saves over a design that this tab hasn't shown" {
  set_time_limit(120s)
  for controls in ways_to_save {
    tab = open_small()
    for control in controls[..controls.size - 1] { tab.click(control) }
    newer = save_unheard(tab)
    tab.click(controls[controls.size - 1])
    expect tab.stored(:local, "study") == newer
    expect tab.texts(css(".note"))[0] == "a year, over 999 refrigerators"
    expect tab.has_text(css(".toast"), "Another tab")
    expect tab.is_disabled("Undo") and tab.is_disabled("Redo")
    tab.close()
  }
}

test "while the browser can't save, edits and Undo go on working" {
  tab = open_small()
  tab.set_storage_full(true)
  tab.click("Seal")
  tab.click(item_row("Box"))
  tab.click("Seal")
  expect tab.count(css(".item-row .badge")) == 3
  expect tab.is_visible("Your changes couldn't be saved on this device.")
  tab.set_storage_full(false)
  tab.click("Undo")
  tab.reload()
  expect tab.count(css(".item-row .badge")) == 2
}
