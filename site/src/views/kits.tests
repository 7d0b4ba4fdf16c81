import test_tabs { css, open_tab }
import ../rules/assembly { Item }
import ../rules/edits
import ../rules/fixtures { compressor, small_design }
import ./helpers {
  edit_fault, edit_item, item_row, kit, move_into, open_small, open_with, packing_list, rename,
  set_pack, totals,
}

with test_tabs

test "each kit lists its spares and what it's worth" {
  tab = open_small()
  tab.click("Spares")
  expect kit(tab, "clinic")
    == ["Box 6 $102.00 30.0 0.5 Lightning, Display dims", "Fuse 8 $2.00 40.0 0.3 Fuse blows"]
  expect kit(tab, "workshop") == ["Circuit 3 $300.00 4.0 0.1 Seized"]
  expect tab.is_visible("Nothing is repaired here, so there’s nothing to stock.")
  expect tab.texts(css(".worth")) == ["$628 a kit", "$900 a kit", "$0 a kit"]
  expect tab.is_visible("2 kits, to last 6 months")
}

test "a regrouping shows what joins a kit and what leaves one" {
  tab = open_small()
  tab.click("Spares")
  move_into(tab, "Compressor", "Fridge")
  expect kit(tab, "clinic")[2] == "Compressor new 2 $200.00 4.0 0.1 Seized"
  expect kit(tab, "workshop") == ["Circuit was 3 0 $100.00 0 0 No repair here uses it now"]
  expect tab.texts(css(".worth")) == ["+$400 $1,028 a kit", "−$900 $0 a kit", "$0 a kit"]
}

test "a kit that shrinks because its faults can't be repaired isn't shown as a saving" {
  var design = small_design()
  design.factory.tools = Set()
  tab = open_with(design)
  tab.click("Seal")
  tab.click("Spares")
  expect tab.texts(css(".worth"))
    == ["Can’t compare $0 a kit", "Can’t compare $0 a kit", "$0 a kit"]
  expect kit(tab, "workshop") == ["Circuit was 3 0 $300.00 0 0 No repair here uses it now"]
}

test "a deleted spare is listed by its name in the baseline, until that goes too" {
  tab = open_small()
  tab.click("Spares")
  tab.click(item_row("Circuit"))
  tab.click("Delete item")
  expect kit(tab, "workshop") == ["Circuit was 3 0 $300.00 0 0 Removed from the design"]
  for control in ["File", "Start an empty design", "Start over"] { tab.click(control) }
  expect tab.texts(css(".worth")) == List.filled(3, "$0 a kit") and tab.count(css(".kit del")) == 0
}

test "a pack is set, marked, undone, kept and cleared" {
  tab = open_small()
  tab.click("Spares")
  set_pack(tab, "Fuse", "clinic", "3")
  expect kit(tab, "clinic")[1] == "Fuse set was 8 3 $2.00 40.0 13.5 Fuse blows"
  expect tab.texts(css(".worth"))[0] == "−$10 $618 a kit"
  tab.click("Undo")
  expect tab.value("Pack of Fuse at the clinic") == "" and tab.is_disabled("Undo")
  tab.click("Redo")
  tab.reload()
  tab.click("Spares")
  expect tab.value("Pack of Fuse at the clinic") == "3"
  set_pack(tab, "Fuse", "clinic", "")
  expect kit(tab, "clinic")[1] == "Fuse 8 $2.00 40.0 0.3 Fuse blows"
}

test "a pack can be set for an item that's not in the kit, and is listed but not packed" {
  tab = open_small()
  tab.click("Spares")
  for (item, text) in [("Board", "4"), ("Fridge", "0")] {
    tab.click("Set another pack at the factory")
    tab.type("Item", item)
    tab.type("How many", text)
    tab.click("Save")
  }

  expect kit(tab, "factory") == [
    "Fridge set 0 $902.00 0 0 Never replaced here",
    "Board set 0 $80.00 0 0 No repair here uses it now",
  ]
  expect tab.value("Pack of Board at the factory") == "4"
  expect not packing_list(tab).contains("Factory")
  tab.click("Clear the pack of Fridge at the factory")
  expect kit(tab, "factory").size == 1
}

test "every column of a kit fits on a laptop" {
  tab = open_small()
  tab.resize(1280, 800)
  tab.click("Spares")
  (card, table) = (tab.bounding_boxes(css(".kit"))[0], tab.bounding_boxes(css(".kit table"))[0])
  expect table.x + table.width < card.x + card.width
}

test "a struck-out spare has its present name and price, until it's removed" {
  tab = open_tab("/")
  tab.click("Spares")
  set_pack(tab, "Fuse", "clinic", "0")
  edit_item(tab, "Surge arrester")
  tab.type("Name", "Varistor")
  tab.type("Price", "30")
  tab.click("Save")
  expect kit(tab, "clinic").last() == "Varistor was 1 0 $30.00 0 0 No repair here uses it now"
  expect tab.is_visible("Pack of Varistor at the clinic")
  expect totals(tab) == ["536", "$60,155", "$26,784"]
  tab.click("Delete item")
  expect kit(tab, "clinic").last() == "Surge arrester was 1 0 $12.00 0 0 Removed from the design"
  expect tab.count(css(".kit[data-tier=clinic] tbody input")) == kit(tab, "clinic").size - 1
}

test "a struck-out spare is told from others of its name as they are now" {
  tab = open_tab("/")
  rename(tab, "Surge arrester", "Fuse")
  for control in ["Compare", "Make this the baseline", "Spares"] { tab.click(control) }
  set_pack(tab, "Fuse #1 in Control box", "clinic", "0")
  tab.click(css(".item-row", text: "Fuse $1.50"))
  tab.type("Inside", "Cabinet")
  for tier in ["clinic", "workshop"] {
    rows = kit(tab, tier).filter(row => row.contains(" $12.00 "))
    expect rows.size == 1 and rows[0].starts_with("Fuse in Control box ")
  }
}

test "a spare isn't taken for a removed one because of what its fault is called" {
  tab = open_tab("/")
  edit_fault(tab, "Gasket splits")
  tab.type("What happens", "Removed from the design")
  tab.click("Save")
  tab.click("Spares")
  set_pack(tab, "Lid gasket", "clinic", "2")
  expect kit(tab, "clinic").last()
    == "Lid gasket set was 1 2 $14.00 18.0 0.1 Removed from the design"
  expect tab.count(css(".kit del")) == 0 and tab.value("Pack of Lid gasket at the clinic") == "2"
  expect totals(tab) == ["395", "$47,043", "$28,176"]
}

test "a removed spare is struck out with the pack that it had, and has no field" {
  tab = open_tab("/")
  tab.click("Spares")
  set_pack(tab, "Lid gasket", "clinic", "5")
  for control in ["Compare", "Make this the baseline", "Spares"] { tab.click(control) }
  tab.click(item_row("Lid gasket"))
  tab.click("Delete item")
  expect kit(tab, "clinic").last() == "Lid gasket was 5 0 $14.00 0 0 Removed from the design"
  expect tab.texts(css(".kit del")) == ["Lid gasket"]
  expect tab.count(css(".kit[data-tier=clinic] tbody tr:has(del) input")) == 0
  expect totals(tab) == ["395", "$46,060", "$24,802"]
}

test "the packing list has every kit" {
  tab = open_small()
  tab.click("Spares")
  expect packing_list(tab).replace("\"", "").lines()[1..] == [
    "Clinic,Box,6,10,60,102.00",
    "Clinic,Fuse,8,10,80,2.00",
    "District workshop,Circuit,3,2,6,300.00",
  ]
}

test "the packing list tells two spares of one name apart" {
  var design = small_design()
  edits.update_item(edit design, Item { id: compressor, name: "Fuse", price: 2 })
  tab = open_with(design)
  tab.click(item_row("Circuit"))
  tab.click("Unseal")
  tab.click("Spares")
  expect packing_list(tab).lines()[2..]
    == ["Clinic,Fuse in Box,8,10,80,2.00", "Clinic,Fuse in Circuit,2,10,20,2.00"]
}
