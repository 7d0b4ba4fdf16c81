import test_tabs { BrowserTab, css }
import ./rules/fixtures { small_design }
import ./views/helpers { open_small }

with test_tabs

// Saves a larger fleet as another tab would, while this one is frozen and doesn't hear of it.
fn save_unheard(tab: BrowserTab) -> ignorable Text {
  var newer = small_design()
  newer.fleet.units = 999
  text = json.encode(Study.of(newer))
  tab.store(:local, "study", text, is_heard: false)
  text
}

test "a tab that slept through another's save doesn't erase it" {
  tab = open_small()
  save_unheard(tab)
  tab.click("Seal")
  tab.reload()
  expect tab.texts(css(".note"))[0] == "a year, over 999 refrigerators"
}
