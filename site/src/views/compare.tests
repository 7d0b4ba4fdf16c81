import test_tabs { BrowserTab, css, open_tab }
import ../rules/fixtures { small_design }
import ./helpers {
  begin_part, edit_item, fix_price, item_row, listed_changes, move_into, open_small, open_with,
  rename, totals,
}

with test_tabs

fn open_unsealed() -> BrowserTab {
  tab = open_small()
  tab.click(item_row("Circuit"))
  tab.click("Unseal")
  tab.click("Compare")
  tab
}

test "the chart shows each fault's days, and what they were" {
  tab = open_unsealed()
  expect listed_changes(tab) == ["Unsealed Circuit"]
  expect tab.texts(css(".losses li")) == [
    "Fuse blows Fuse at the clinic 21.0",
    "Seized Circuit at the workshop → Compressor at the clinic 2.2 −14.1 was 16.4",
    "Lightning Box at the clinic 5.2",
    "Display dims Box at the clinic 0",
  ]

  expect tab.count(css(".now [data-tier=clinic]")) == 4
  bars = tab.bounding_boxes(css(".bars i"))
  expect bars[..4].map(bar => (bar.width / bars[0].width).to_fixed(2))
    == ["1.00", "0.11", "0.78", "0.25"]
}

test "the design can go back to the baseline, or become it" {
  tab = open_unsealed()
  tab.click("Go back to the baseline")
  expect tab.texts(css(".amount"))[0] == "42.5"
  tab.click("Undo")
  tab.click("Make this the baseline")
  expect tab.texts(css(".amount"))[0] == "28.4" and tab.is_disabled("Go back to the baseline")
}

test "a fault that's removed stays in the chart" {
  tab = open_unsealed()
  tab.click("Delete item")
  expect tab.texts(css(".losses li"))[1] == "Seized Circuit at the workshop → Not listed was 16.4"
}

test "a new item isn't taken for a deleted one" {
  var design = small_design()
  design.faults = []
  tab = open_with(design)
  tab.click(item_row("Compressor"))
  tab.click("Delete item")
  begin_part(tab, "Lamp", "1")
  tab.click("Save")
  tab.click("Compare")
  expect listed_changes(tab) == ["Added Lamp", "Removed Compressor"]
}

test "a remedy doesn't seem to change when another item takes its name" {
  tab = open_small()
  rename(tab, "Circuit", "Fuse")
  tab.click("Compare")
  expect listed_changes(tab) == ["Edited Fuse in Fridge"]
  expect tab.texts(css(".losses .words small"))[..2]
    == ["Fuse in Box at the clinic", "Circuit at the workshop → Fuse in Fridge at the workshop"]
}

test "an item's move, seal, fixed price and edit are each listed, in that order" {
  tab = open_tab("/")
  fix_price(tab, "Controller", "200")
  for control in ["Compare", "Make this the baseline"] { tab.click(control) }
  move_into(tab, "Fuse", "Controller")
  move_into(tab, "Controller", "Cabinet")
  tab.click("Unseal")
  edit_item(tab, "Controller")
  tab.type("Minutes to replace", "20")
  tab.click("Save")
  expect totals(tab) == ["370", "$45,535", "$38,873"]
  expect listed_changes(tab) == [
    "Moved Controller from Control box to Cabinet. “Flood damage” no longer reaches it.",
    "Unsealed Controller",
    "The fixed price of Controller went from $200.00 to $201.50",
    "Edited Controller",
    "Moved Fuse from Control box to Controller. “Flood damage” no longer reaches it.",
  ]
}
