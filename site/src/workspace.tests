import json
import test_tabs { BrowserTab, css, open_blank_tab, wait }
import ./rules/fixtures { small_design }
import ./views/helpers { item_row, open_small }

with test_tabs

// Saves a larger fleet as another tab would, while this one is frozen and doesn't hear of it.
fn save_unheard(tab: BrowserTab) -> ignorable Text {
  var newer = small_design()
  newer.fleet.units = 999
  text = json.encode(Study.of(newer))
  tab.store(:local, "study", text, is_heard: false)
  text
}

test "a tab that slept through another's save doesn't erase it" {
  tab = open_small()
  save_unheard(tab)
  tab.click("Seal")
  tab.reload()
  expect tab.texts(css(".note"))[0] == "a year, over 999 refrigerators"
}

// The last control of each of these saves, and those before it lead up to that.
const ways_to_save: List<List<Text>> = [
  ["Seal"],
  ["Seal", "Undo"],
  ["Seal", "Undo", "Redo"],
  ["Edit fault", "Delete fault"],
  ["Seal", "Compare", "Make this the baseline"],
  ["Seal", "Compare", "Go back to the baseline"],
  ["File", "Start an empty design", "Start over"],
]

test "no control saves over a design that this tab hasn't shown" {
  set_time_limit(120s)
  for controls in ways_to_save {
    tab = open_small()
    for control in controls[..controls.size - 1] { tab.click(control) }
    newer = save_unheard(tab)
    tab.click(controls[controls.size - 1])
    expect tab.stored(:local, "study") == newer
    expect tab.texts(css(".note"))[0] == "a year, over 999 refrigerators"
    expect tab.has_text(css(".toast"), "Another tab")
    expect tab.is_disabled("Undo") and tab.is_disabled("Redo")
    tab.close()
  }
}

test "while the browser can't save, edits and Undo go on working" {
  tab = open_small()
  tab.set_storage_full(true)
  tab.click("Seal")
  tab.click(item_row("Box"))
  tab.click("Seal")
  expect tab.count(css(".item-row .badge")) == 3
  expect tab.is_visible("Your changes couldn't be saved on this device.")
  tab.set_storage_full(false)
  tab.click("Undo")
  tab.reload()
  expect tab.count(css(".item-row .badge")) == 2
}

// Each field that a form saves, as it is in the small design and as another tab changes it.
const fields_of_forms: List<(Text, List<(Text, Text)>)> = [
  (
    "Edit item",
    [
      (`"Fridge"`, `"Cooler"`),
      (`500.00`, `501.00`),
      (`contents":false`, `contents":true`),
      (`"minutes":60`, `"minutes":61`),
      (`["Trolley"]`, `["Torch"]`),
      (`"minutes":10`, `"minutes":11`),
      (`10,"tools":[]`, `10,"tools":["Torch"]`),
    ],
  ),
  (
    "Edit fault",
    [
      (`"Fuse blows"`, `"Fuse melts"`),
      (`"breaks":[3]`, `"breaks":[4]`),
      (`"rate":20`, `"rate":21`),
      (`cooling":true`, `cooling":false`),
    ],
  ),
]

test "a form warns just when another tab has changed one of its fields" {
  study = json.encode(Study.of(small_design()))
  for (form, changes) in fields_of_forms {
    tab = open_small()
    tab.click(form)
    for (was, now) in changes {
      tab.store(:local, "study", study.replace(`"Board"`, `"Card"`))
      wait(1s)
      expect tab.texts(css("dialog .primary")) == ["Save"] and tab.count(css("dialog .alert")) == 0
      tab.store(:local, "study", study.replace(was, now))
      wait(1s)
      expect tab.has_text(css("dialog"), "Another tab has changed this")
    }

    tab.click("Save anyway")
    expect tab.count(css("dialog")) == 0 and tab.is_enabled("Undo")
    tab.close()
  }
}

test "a damaged save isn't passed over in silence" {
  tab = open_blank_tab()
  tab.store(:local, "study", "[1, 2")
  tab.visit("/")
  expect tab.has_text(css(".alert"), "couldn’t be read")
}
