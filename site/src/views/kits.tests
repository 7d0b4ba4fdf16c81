import test_tabs { BrowserTab, css }
import ../rules/assembly { Item }
import ../rules/edits
import ../rules/fixtures { compressor, small_design }
import ./helpers { item_row, open_small, open_with }

with test_tabs

fn packed(tab: BrowserTab, tier: Str) -> List<Text> {
  tab.texts(css(".kit[data-tier={tier}] tbody tr"))
}

test "each kit lists its spares and what it's worth" {
  tab = open_small()
  tab.click("Spares")
  expect packed(tab, "clinic")
    == ["Box 6 $102.00 30.0 Lightning, Display dims", "Fuse 8 $2.00 40.0 Fuse blows"]
  expect packed(tab, "workshop") == ["Circuit 3 $300.00 4.0 Seized"]
  expect tab.is_visible("Nothing is repaired here, so there’s nothing to stock.")
  expect tab.texts(css(".worth")) == ["$628 a kit", "$900 a kit", "$0 a kit"]
  expect tab.is_visible("2 kits, to last 6 months")
}

test "a regrouping shows what joins a kit and what leaves one" {
  tab = open_small()
  tab.click("Spares")
  tab.click(item_row("Compressor"))
  tab.type("Inside", "Fridge")
  expect packed(tab, "clinic")[2] == "Compressor new 2 $200.00 4.0 Seized"
  expect packed(tab, "workshop") == ["Circuit was 3 0 $300.00 0 No repair here uses it now"]
  expect tab.texts(css(".worth")) == ["+$400 $1,028 a kit", "−$900 $0 a kit", "$0 a kit"]
}

test "a kit that shrinks because its faults can't be repaired isn't shown as a saving" {
  var design = small_design()
  design.factory.tools = Set()
  tab = open_with(design)
  tab.click("Seal")
  tab.click("Spares")
  expect tab.texts(css(".worth"))
    == ["Can’t compare $0 a kit", "Can’t compare $0 a kit", "$0 a kit"]
  expect packed(tab, "workshop") == ["Circuit was 3 0 $300.00 0 No repair here uses it now"]
}

test "the packing list tells two spares of one name apart" {
  var design = small_design()
  edits.update_item(edit design, Item { id: compressor, name: "Fuse", price: 2 })
  tab = open_with(design)
  tab.click(item_row("Circuit"))
  tab.click("Unseal")
  tab.click("Spares")
  tab.click("Packing list")
  expect tab.downloads()[0].text().lines()[2..]
    == ["Clinic,Fuse in Box,8,10,80,2.00", "Clinic,Fuse in Circuit,2,10,20,2.00"]
}

test "a deleted spare is listed by its name in the baseline, until that goes too" {
  tab = open_small()
  tab.click("Spares")
  tab.click(item_row("Circuit"))
  tab.click("Delete item")
  expect packed(tab, "workshop") == ["Circuit was 3 0 $300.00 0 No repair here uses it now"]
  for control in ["File", "Start an empty design", "Start over"] { tab.click(control) }
  expect tab.texts(css(".worth")) == List.filled(3, "$0 a kit") and tab.count(css(".kit del")) == 0
}
