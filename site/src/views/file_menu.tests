import json
import test_tabs { becomes_true, css, in_row, open_tab }
import ../rules/fixtures { small_design }
import ./helpers { listed_changes, move_into, open_file, open_small, pick, saved_file }

with test_tabs

test "a saved design opens in another browser" {
  tab = open_small()
  saved = saved_file(tab)
  other = open_tab("/", browser: "other")
  open_file(other, saved)
  expect other.texts(css(".amount")) == ["42.5", "$10,980", "$8,080"]
}

// Returns the file of the example with its fan moved into its cabinet.
fn saved_redesign() -> Text {
  tab = open_tab("/", browser: "author")
  move_into(tab, "Fan", "Cabinet")
  saved_file(tab)
}

test "a file brings its baseline, in one step that can be undone" {
  saved = saved_redesign()
  tab = open_small()
  open_file(tab, saved)
  tab.click("Compare")
  expect listed_changes(tab)
    == ["Moved Fan from Cooling unit to Cabinet. “Flood damage” no longer reaches it."]
  expect tab.texts(css(".amount"))[0] == "290 −105"
  tab.click("Undo")
  expect tab.texts(css(".amount")) == ["42.5", "$10,980", "$8,080"] and tab.is_disabled("Undo")
}

test "a misspelled key in the baseline refuses the whole file" {
  (design, some(baseline)) = saved_redesign().cut_text(`"baseline"`) else panic("it's saved")
  tab = open_small()
  open_file(tab, design + `"baseline"` + baseline.replace(`"hourly_rate"`, `"hourly_rat"`))
  expect tab.has_text(css(".toast"), `"baseline.clinic": line`)
  expect tab.has_text(css(".toast"), "hourly_rat isn't allowed here.")
  expect tab.texts(css(".amount"))[0] == "42.5" and tab.is_disabled("Undo")
}

test "a file whose fault breaks an unlisted item is refused" {
  tab = open_tab("/")
  open_file(tab, json.encode(small_design()).replace(`"breaks":[6]`, `"breaks":[66]`))
  expect tab.has_text(css(".toast"), "has to break listed items") and tab.is_disabled("Undo")
}

test "a file with a misspelled key is refused, and the key is named" {
  tab = open_small()
  cover = `"opening":{"minutes":25,"tools":`
  open_file(
    tab,
    json.encode(example.solar_refrigerator()).replace(cover, cover.replace("tools", "tool")),
  )
  expect tab.has_text(css(".toast"), `"assembly[8].opening": line 1: tool isn't allowed here.`)
  expect tab.texts(css(".amount"))[0] == "42.5" and tab.is_disabled("Undo")
}

test "an empty design shows on every tab, and can be undone" {
  tab = open_small()
  pick(tab, "Start an empty design")
  tab.click("Start over")
  for topic in ["Spares", "Compare", "Sites", "Ideas"] { tab.click(topic) }
  expect becomes_true(
    1s,
    () => tab.is_visible("None of those would save over 1% of the days or the cost."),
  )
  expect tab.texts(css(".amount")) == ["0", "$0", "$0"]
  tab.click("Undo")
  expect tab.count(css(".item-row")) == 6
}

test "an empty design shows the tools that its workshop keeps from the example" {
  tab = open_small()
  pick(tab, "Start an empty design")
  tab.click("Start over")
  tab.click("Sites")
  expect tab.is_checked(in_row("District workshop", "Brazing kit"))
}
