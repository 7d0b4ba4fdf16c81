import json
import test_tabs { css, in_row, open_tab, wait }
import ../example
import ../rules/fixtures { fuse, small_design, with_ticks }
import ../rules/study { Study }
import ./helpers {
  begin_part, clinic_remedies, edit_item, item_row, listed_changes, open_file, open_small,
  open_with, rename, saved_file, tick_box, ticked_rows, toggle_tick,
}

with test_tabs

test "a new part goes beside the selected one, with its fault, in one step" {
  tab = open_small()
  tab.click(item_row("Fuse"))
  begin_part(tab, "Lamp", "3.50")
  tab.type("Failures a year", "1.5")

  // The tool is in the wrong case, and is still in its field when Save is pressed.
  tab.type("Tools to replace", "iron")
  tab.click("Save")
  expect tab.texts(css(".item-row"))[1] == "Box $105.50"
  expect tab.texts(css(".item-card dd"))[0] == "15 min · Iron"
  expect tab.texts(css(".fault-name")).last() == "Lamp fails 3.0 a year"
  expect clinic_remedies(tab).last() == "Box"
  tab.click("Undo")
  expect tab.count(css(".item-row")) == 6 and tab.count(css(".fault-name")) == 4
}

test "an item needs a name, and a form that's canceled is forgotten" {
  tab = open_small()
  tab.click("Add module")
  tab.type("Name", "  ")
  expect tab.is_disabled("Save")
  tab.type("Name", "Door")
  tab.type("Price", "4")
  tab.click("Cancel")
  expect tab.is_disabled("Undo")
  tab.click("Add module")
  expect tab.value("Name") == ""
}

test "editing a module changes its price, its times and the tools that sites can have" {
  tab = open_small()
  edit_item(tab, "Box")
  tab.click("The price includes the contents")
  tab.type("Minutes to replace", "25")
  tab.type("Tools to open", "Key,")
  tab.click("Save")
  expect tab.texts(css(".item-card dd"))[..2] == ["25 min · by hand", "20 min · Screwdriver, Key"]
  expect tab.texts(css(".remedy.best"))[0] == "Box $99 · 12.6 hours"
  tab.click("Sites")
  expect not tab.is_checked(in_row("Factory", "Key"))
}

test "saving an item as it was is no change" {
  tab = open_small()
  edit_item(tab, "Circuit")
  tab.click("Save")
  expect tab.count(css("dialog")) == 0 and tab.is_disabled("Undo")
}

test "editing a part keeps the minutes to open that a file gave it" {
  var design = example.solar_refrigerator()
  fan = design.assembly.items.first_where(item => item.name == "Fan") else panic("it's listed")
  edits.update_item(edit design, Item { ..fan, opening: Work { minutes: 1234 } })
  tab = open_tab("/")
  open_file(tab, Study.of(design).to_file())
  edit_item(tab, "Fan")
  tab.type("Price", "17")
  tab.click("Save")
  saved = Study.from_file(saved_file(tab)).design.assembly.item(fan.id)
  expect saved?.price == 17 and saved?.opening.minutes == 1234
  tab.click("Compare")
  expect listed_changes(tab) == ["Edited Fan"]
}

test "parts and their faults can be added to a design that has the highest id" {
  // The id 1 is a fault's too, and comes just after the first free one.
  var design = small_design()
  (design.faults[0].id, design.faults[1].id) = (1_000_000_000_000, 1)
  tab = open_with(design)
  for name in ["Lamp", "Latch"] {
    begin_part(tab, name, "1")
    tab.type("Failures a year", "1")
    tab.click("Save")
  }

  expect clinic_remedies(tab) == ["Fuse", "Box", "Unrepairable", "Box", "Lamp", "Latch"]
}

test "a form that's open warns that it would undo a tool that another tab added" {
  tab = open_small()
  other = open_tab("/")
  for each_tab in [tab, other] { edit_item(each_tab, "Fuse") }

  other.type("Tools to replace", "Torch,")
  other.click("Save")
  wait(1s)
  expect tab.has_text(css("dialog"), "Another tab has changed this")
}

test "a part is ticked as it's added or edited, and the tick is shown, kept and undone" {
  tab = open_small()
  tab.click("Add part")
  expect not tab.is_checked(tick_box)
  tab.type("Name", "Seal ring")
  tab.type("Price", "3")
  tab.click(tick_box)
  tab.click("Save")
  expect tab.texts(css(".item-card dd"))[0] == "15 min · by hand, whenever its module is opened"
  toggle_tick(tab, "Fuse")
  rename(tab, "Fuse", "Link")
  tab.reload()
  both: List<Text> = ["Link single use $2.00", "Seal ring single use $3.00"]
  expect ticked_rows(tab) == both
  toggle_tick(tab, "Link")
  expect ticked_rows(tab) == both[1..]
  tab.click("Undo")
  expect ticked_rows(tab) == both
}

test "a module has no tick box" {
  tab = open_small()
  for (row, form) in [("Box", "Add module"), ("Box", "Edit item"), ("Circuit", "Edit item")] {
    tab.click(item_row(row))
    tab.click(form)
    expect tab.texts(css("dialog label:has([type=checkbox])"))
      == ["The price includes the contents"]
    tab.click("Cancel")
  }
}

test "an open form warns if another tab unticks its part, and never saves a ticked module" {
  var as_module = small_design()
  edits.update_item(edit as_module, Item { id: fuse, name: "Fuse", kind: :module })
  tab = open_with(with_ticks(small_design(), [fuse]))
  edit_item(tab, "Fuse")
  for design in [small_design(), as_module] {
    tab.store(:local, "study", json.encode(Study.of(design)))
    wait(1s)
    expect tab.has_text(css("dialog"), "Another tab has changed this")
  }

  tab.click("Save anyway")
  expect tab.count(css("dialog")) == 0 and ticked_rows(tab).is_empty()
}
