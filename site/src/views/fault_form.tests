import test_tabs { BrowserTab, css, open_tab, role, wait }
import ./helpers { begin_fault, clinic_remedies, edit_fault, item_row, open_small }

with test_tabs

fn choose(tab: BrowserTab, name: Str) {
  tab.type("What it breaks", name)
  tab.click(role(:option, name))
}

test "a new fault has to break something, and is then shown" {
  tab = open_small()
  begin_fault(tab, "Dropped", "0.5")
  expect tab.is_disabled("Save")
  choose(tab, "Compressor")
  choose(tab, "Fuse")
  tab.press_in("What happens", "enter")
  expect tab.texts(css(".fault-name[aria-current=true]")) == ["Dropped 1.0 a year"]
  expect tab.texts(css(".steps b")) == ["Fridge", "Box", "Fuse", "Circuit"]
  expect tab.texts(css(".total")) == ["Total $974.50"]
}

test "a fault can be edited, and a canceled edit is forgotten" {
  tab = open_small()
  tab.click("Edit fault")
  tab.type("What happens", "Oops")
  tab.press("escape")
  tab.click("Edit fault")
  tab.type("Times a year", "1")
  tab.click("Cooling stops until it’s repaired")
  tab.click("Save")
  expect tab.texts(css(".fault-name"))[0] == "Fuse blows 2.0 a year"
  expect tab.texts(css(".remedy.best"))[0] == "Fuse $6 · stays cold"
}

test "deleting a fault takes just that one" {
  tab = open_small()
  edit_fault(tab, "Seized")
  tab.click("Delete fault")
  expect clinic_remedies(tab) == ["Fuse", "Box", "Box"] and tab.count(css("dialog")) == 0
}

test "a new fault can be saved after another tab deletes one of its items" {
  tab = open_small()
  begin_fault(tab, "Dropped", "1")
  choose(tab, "Compressor")
  choose(tab, "Fuse")
  other = open_tab("/")
  other.click(item_row("Compressor"))
  other.click("Delete item")
  wait(1s)
  tab.press_in("What happens", "enter")
  expect tab.count(css("dialog")) == 0 and clinic_remedies(tab) == ["Fuse", "Box", "Box", "Fuse"]
}
