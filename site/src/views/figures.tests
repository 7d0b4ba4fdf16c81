// Figures that an item's or a fault's form doesn't take.
import test_tabs { css, open_tab }
import ./helpers { chips, edit_item, first_totals, kit, problems, totals }

with test_tabs

const rate = "Enter a rate from 0 to 1,000, with up to two decimal places."
const minutes = "Enter whole minutes from 0 to 10,000."

test "a rate of 0.125 stays while a tool is added, and stops Save until it's corrected" {
  tab = open_tab("/")
  tab.click("Add part")
  tab.type("Name", "Lamp")
  tab.type("Price", "3")
  tab.type("Failures a year", "0.125")
  tab.click("Tools to replace")
  tab.type("Tools to replace", "Wrench")
  tab.click("Save")
  expect tab.count(css("dialog")) == 1 and totals(tab) == first_totals
  expect tab.value("Failures a year") == "0.125" and chips(tab) == ["Wrench"]
  expect problems(tab) == [rate]
  tab.type("Failures a year", "0.13")
  tab.click("Save")
  expect totals(tab) == ["397", "$46,914", "$26,517"]
  expect kit(tab, "workshop").any(row => row.starts_with("Lamp new 1 $3.00 "))
}

test "minutes of 7.5 stay while a tool is added, and Cancel leaves the item as it was" {
  tab = open_tab("/")
  edit_item(tab, "Fan")
  tab.type("Minutes to replace", "7.5")
  tab.click("Tools to replace")
  tab.type("Tools to replace", "Wrench")
  tab.press("enter")
  expect tab.value("Minutes to replace") == "7.5"
  tab.click("Save")
  expect tab.value("Minutes to replace") == "7.5" and problems(tab) == [minutes]
  tab.click("Cancel")
  expect tab.texts(css(".item-card dd"))[0] == "15 min · Screwdriver" and tab.is_disabled("Undo")
}
