// What a move does to the example's figures, and what the page says of it.
import test_tabs { BrowserTab, css, open_tab, wait }
import ./helpers { edit_item, fix_price, item_row, listed_changes, move_into }

with test_tabs

fn prices(tab: BrowserTab, names: [Text]) -> List<Text> {
  (listed, shown) = (tab.texts(css(".item-row .name")), tab.texts(css(".item-row .price")))
  names.map(name => shown[listed.find(name) else panic("it's in the outline")])
}

test "a fixed price gains what's moved in, and one Undo puts both back" {
  tab = open_tab("/")
  fix_price(tab, "Cabinet", "600")
  move_into(tab, "Compressor drive", "Cabinet")
  expect prices(tab, ["Cabinet", "Cooling unit", "Solar refrigerator"])
    == ["$710.00", "$490.00", "$1,541.50"]
  tab.click("Undo")
  expect prices(tab, ["Cabinet", "Cooling unit"]) == ["$600.00", "$600.00"]
  expect tab.texts(css(".holder option:checked")) == ["Cooling unit"]
}

test "a fixed price changes only if its module gains or loses the item, at any depth" {
  tab = open_tab("/")
  fix_price(tab, "Gas circuit", "400")
  fix_price(tab, "Cooling unit", "550")
  names: List<Text> = ["Gas circuit", "Cooling unit", "Cabinet", "Solar refrigerator"]
  expect prices(tab, names) == ["$400.00", "$550.00", "$582.00", "$1,473.50"]
  move_into(tab, "Compressor", "Cooling unit")
  expect prices(tab, names) == ["$140.00", "$550.00", "$582.00", "$1,473.50"]
  move_into(tab, "Compressor", "Cabinet")
  expect prices(tab, names) == ["$140.00", "$290.00", "$842.00", "$1,473.50"]
  edit_item(tab, "Cabinet")
  expect tab.value("Price") == "40.00"
}

test "a fixed-price module moves at that price" {
  tab = open_tab("/")
  fix_price(tab, "Gas circuit", "400")
  fix_price(tab, "Cabinet", "600")
  move_into(tab, "Gas circuit", "Cabinet")
  expect prices(tab, ["Cabinet", "Gas circuit", "Cooling unit"])
    == ["$1,000.00", "$400.00", "$186.00"]
}

test "a move that would take a fixed price over the limit is refused" {
  tab = open_tab("/")
  fix_price(tab, "Gas circuit", "400")
  fix_price(tab, "Cabinet", "999600.01")
  saved = tab.stored(:local, "study")
  tab.drag(item_row("Gas circuit"), item_row("Cabinet"))
  expect tab.is_visible("That move would take the fixed price of Cabinet above $1,000,000.")
  expect tab.stored(:local, "study") == saved
}

test "a move that would take a fixed price below $0 is refused, and isn't an idea" {
  tab = open_tab("/")
  fix_price(tab, "Controller", "80")
  saved = tab.stored(:local, "study")
  move_into(tab, "Logic board", "Control box")
  expect tab.is_visible("That move would take the fixed price of Controller below $0.")
  expect tab.stored(:local, "study") == saved
  expect tab.texts(css(".holder option:checked")) == ["Controller"]
  tab.click("Ideas")
  wait(1s)
  offered = tab.texts(css("tbody b"))
  expect offered.has("Move Fan out of Cooling unit")
    and not offered.any(idea => idea.contains("Logic"))
}

test "a move can leave a fixed price at $0" {
  tab = open_tab("/")
  fix_price(tab, "Controller", "85")
  move_into(tab, "Logic board", "Control box")
  expect prices(tab, ["Controller", "Control box"]) == ["$0.00", "$123.50"]
}

// Returns the notices that name a fault, and waits for them to go.
fn notices(tab: BrowserTab) -> List<Text> {
  shown = tab.texts(css(".toast")).filter(text => text.contains("reach"))
  wait(1m)
  shown.map(text => text.replace(" ×", ""))
}

test "the page and Compare name the fault that a move escapes, or walks into" {
  tab = open_tab("/")
  tab.click("Compare")
  move_into(tab, "Gas circuit", "Solar refrigerator")
  expect notices(tab) == ["“Flood damage” no longer reaches Gas circuit."]
  expect listed_changes(tab) == [
    "Moved Gas circuit from Cooling unit to Solar refrigerator. “Flood damage” no longer reaches it.",
  ]

  move_into(tab, "Gas circuit", "Cooling unit")
  expect notices(tab) == ["“Flood damage” now reaches Gas circuit."]

  // The flood breaks both modules.
  move_into(tab, "Fan", "Control box")
  expect notices(tab) == []
  expect listed_changes(tab) == ["Moved Fan from Cooling unit to Control box"]
}

test "a move names the fault however it's made" {
  (escapes, meets) = ("“Flood damage” no longer reaches Fan.", "“Flood damage” now reaches Fan.")
  tab = open_tab("/")
  tab.drag(item_row("Fan"), item_row("Cabinet"))
  expect notices(tab) == [escapes]
  tab.click("Undo")
  expect notices(tab) == [meets]
  tab.click("Redo")
  expect notices(tab) == [escapes]
  move_into(tab, "Fan", "Cooling unit")
  expect notices(tab) == [meets]
  tab.click(item_row("Fan"))
  tab.press("alt+shift+left")
  expect notices(tab) == [escapes]
}

test "an idea names the fault that it escapes, before and after it's tried" {
  tab = open_tab("/")
  tab.click("Ideas")
  wait(1s)
  offered = tab.texts(css("tbody tr > :first-child"))
  expect offered.has("Move Fan out of Cooling unit “Flood damage” no longer reaches it.")
  expect offered.has("Move Relay out of Controller")
  tab.click("Try it: Move Fan out of Cooling unit")
  expect notices(tab) == ["“Flood damage” no longer reaches Fan."]
}
