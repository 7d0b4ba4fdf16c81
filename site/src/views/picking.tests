// Choosing a tool or a broken item by typing its name.
import test_tabs { BrowserTab, css, open_tab }
import ./helpers { chips, edit_fault, edit_item, item_row, totals }

with test_tabs

const tools = "Tools to replace"
const broken = "What it breaks"

fn enter(tab: BrowserTab, field: Str, text: Str) {
  tab.type(field, text)
  tab.press("enter")
}

test "Enter takes the Wrench for its name, and the Torque wrench for part of its own" {
  tab = open_tab("/")
  edit_item(tab, "Sensor")
  enter(tab, tools, "Torque wrench")
  tab.click("Save")
  unchanged: List<Text> = ["805", "$93,221", "$29,844"]
  expect totals(tab) == unchanged
  for (typed, tool, after) in [
    ("Wrench", "Wrench", unchanged),
    ("wrench", "Wrench", unchanged),
    ("Torq", "Torque wrench", ["1,723", "$190,945", "$34,644"]),
  ] {
    edit_item(tab, "Fan")
    enter(tab, tools, typed)
    tab.click("Save")
    expect tab.texts(css(".item-card dd"))[0] == "15 min · Screwdriver, {tool}"
    expect totals(tab) == after
    tab.click("Undo")
  }
}

test "Enter takes the Gasket, and not the Lid gasket" {
  tab = open_tab("/")
  tab.click(item_row("Cabinet"))
  tab.click("Add part")
  tab.type("Name", "Gasket")
  tab.type("Price", "2")
  tab.click("Save")
  tab.click("Add fault")
  tab.type("What happens", "Perishes")
  tab.type("Times a year", "1")
  enter(tab, broken, "Gasket")
  tab.click("Save")
  edit_fault(tab, "Perishes")
  expect chips(tab) == ["Gasket"]
}
