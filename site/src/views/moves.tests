// What a move does to the example's figures, and what the page says of it.
import test_tabs { BrowserTab, css, open_tab }
import ./helpers { fix_price, move_into }

with test_tabs

fn prices(tab: BrowserTab, names: [Text]) -> List<Text> {
  (listed, shown) = (tab.texts(css(".item-row .name")), tab.texts(css(".item-row .price")))
  names.map(name => shown[listed.find(name) else panic("it's in the outline")])
}

test "a fixed price gains what's moved in, and one Undo puts both back" {
  tab = open_tab("/")
  fix_price(tab, "Cabinet", "600")
  move_into(tab, "Compressor drive", "Cabinet")
  expect prices(tab, ["Cabinet", "Cooling unit", "Solar refrigerator"])
    == ["$710.00", "$490.00", "$1,541.50"]
  tab.click("Undo")
  expect prices(tab, ["Cabinet", "Cooling unit"]) == ["$600.00", "$600.00"]
  expect tab.texts(css(".holder option:checked")) == ["Cooling unit"]
}
