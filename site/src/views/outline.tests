import test_tabs { BrowserTab, css, open_tab, wait }
import ./helpers { clinic_remedies, item_row, open_small, show_fault }

with test_tabs

fn rows(tab: BrowserTab) -> Text { tab.texts(css(".item-row")).join(", ") }

const first_remedies: List<Text> = ["Fuse", "Box", "Unrepairable", "Box"]

test "dragging a part out of a sealed module lets the clinic replace it" {
  tab = open_small()
  expect rows(tab)
    == "Fridge $902.00, Box $102.00, Fuse $2.00, Board $80.00, Circuit sealed $300.00, Compressor $200.00"
  tab.drag(item_row("Compressor"), item_row("Box"))
  expect tab.texts(css(".item-row:not([data-kind=part])"))
    == ["Fridge $902.00", "Box $302.00", "Circuit sealed $100.00"]
  expect clinic_remedies(tab) == ["Fuse", "Box", "Compressor", "Box"]
}

test "a drag that's given up changes nothing" {
  tab = open_small()
  tab.hover(item_row("Compressor"))
  tab.pointer_down()
  tab.hover(item_row("Box"))
  tab.press("escape")
  tab.pointer_up()
  expect clinic_remedies(tab) == first_remedies and tab.is_disabled("Undo")
}

test "an item can be moved without dragging, but not into itself" {
  tab = open_small()
  tab.click(item_row("Box"))
  expect tab.count(css(".holder option")) == 2
  tab.type("Inside", "Circuit")
  expect clinic_remedies(tab) == List.filled(4, "Unrepairable")
}

test "sealing can be undone and redone, and outlasts a reload" {
  tab = open_small()
  tab.click(item_row("Box"))
  tab.click("Seal")
  expect clinic_remedies(tab)[0] == "Box"
  tab.press("ctrl+z")
  expect clinic_remedies(tab) == first_remedies
  tab.click("Redo")
  tab.reload()
  expect clinic_remedies(tab)[0] == "Box"
}

test "a deleted module takes its faults, and an ungrouped one leaves them" {
  tab = open_small()
  tab.click(item_row("Box"))
  tab.double_click("Delete item")
  expect tab.is_visible("Removed Box, and 3 faults with it.")
  tab.click(item_row("Circuit"))
  tab.click("Ungroup")
  expect rows(tab) == "Fridge $700.00, Compressor $200.00"
    and clinic_remedies(tab) == ["Compressor"]
}

test "the flood still breaks what was in the cooling unit, once that's ungrouped" {
  tab = open_tab("/")
  tab.click(item_row("Cooling unit"))
  tab.click("Ungroup")
  show_fault(tab, "Flood damage")
  expect tab.texts(css(".tag.broken"))
    == ["Control box", "Gas circuit", "Compressor drive", "Fan", "Insulated liner"]
  expect tab.texts(css(".remedy.best"))[10] == "Solar refrigerator $4,859 · 40.1 days"
}

test "another tab's change shows here, and can't be undone from here" {
  tab = open_small()
  tab.click("Seal")
  other = open_tab("/")
  other.click(item_row("Circuit"))
  other.click("Delete item")
  wait(1s)
  expect rows(tab) == "Fridge sealed $602.00, Box $102.00, Fuse $2.00, Board $80.00"
  expect tab.is_disabled("Undo")
}

test "a part can be dragged into a module that's new and empty" {
  tab = open_small()
  tab.click("Add module")
  tab.type("Name", "Drawer")
  tab.type("Price", "5")
  tab.click("Save")
  tab.drag(item_row("Board"), item_row("Drawer"))
  expect clinic_remedies(tab) == ["Fuse", "Fuse + Drawer", "Unrepairable", "Drawer"]
}

test "the keys move an item above its neighbor" {
  tab = open_small()
  tab.click(item_row("Board"))
  tab.press("alt+shift+up")
  expect tab.texts(css(".item-row .name"))[2..4] == ["Board", "Fuse"]
}
