// Choosing a tool or a broken item by typing its name.
import test_tabs { BrowserTab, css, open_tab }
import unicode
import ../rules/assembly { Item, Work }
import ../rules/edits
import ../rules/fixtures { fridge, fuse, small_design }
import ./helpers {
  begin_fault, begin_part, chips, edit_fault, edit_item, enter, first_totals, item_row, open_with,
  problems, totals,
}

with test_tabs

const tools = "Tools to replace"
const broken = "What it breaks"

test "Enter takes the Wrench for its name, and the Torque wrench for part of its own" {
  set_time_limit(120s)
  tab = open_tab("/")
  edit_item(tab, "Sensor")
  enter(tab, tools, "Torque wrench")
  tab.click("Save")
  unchanged: List<Text> = ["805", "$93,221", "$29,844"]
  expect totals(tab) == unchanged
  for (typed, tool, after) in [
    ("Wrench", "Wrench", unchanged),
    ("wrench", "Wrench", unchanged),
    ("Torq", "Torque wrench", ["1,723", "$190,945", "$34,644"]),
  ] {
    edit_item(tab, "Fan")
    enter(tab, tools, typed)
    tab.click("Save")
    expect tab.texts(css(".item-card dd"))[0] == "15 min · Screwdriver, {tool}"
    expect totals(tab) == after
    tab.click("Undo")
  }
}

test "Enter takes the Gasket, and not the Lid gasket" {
  tab = open_tab("/")
  tab.click(item_row("Cabinet"))
  begin_part(tab, "Gasket", "2")
  tab.click("Save")
  begin_fault(tab, "Perishes", "1")
  enter(tab, broken, "Gasket")
  tab.click("Save")
  edit_fault(tab, "Perishes")
  expect chips(tab) == ["Gasket"]
}

// Each of these holds another, is held by one, or differs from one only in capitals or an accent.
const alike: List<Text> = ["Door seal", "Door", "Resealer", "Séal", "Seal", "SEAL"]

// Opens an empty form with this field, in a design that has a tool and a part for each name.
fn open_picker(field: Str, names: [Text]) -> BrowserTab {
  var design = small_design()
  for at, name in names {
    edits.add_item(edit design, Item { id: 20 + at, name }, fridge)
    design.factory.equip(name, true)
  }

  tab = open_with(design)
  tab.click(if field == tools { "Add part" } else { "Add fault" })
  tab
}

test "Enter takes every name for itself, however it's typed and whatever is listed before it" {
  set_time_limit(120s)
  field = each(tools, broken)
  tab = open_picker(field, alike)
  for name in alike {
    // Of two that differ only in capitals, a third spelling takes the first.
    first = if name == "SEAL" { "Seal" } else { name }
    for (typed, wanted) in [(name, name), (" {name}  ", name), (unicode.lower(name), first)] {
      enter(tab, field, typed)
      expect chips(tab) == [wanted] and tab.value(field) == ""
      tab.click(css(".chip-remove"))
    }
  }
}

test "Enter on a name that's chosen already adds no other in its place" {
  set_time_limit(120s)
  field = each(tools, broken)
  tab = open_picker(field, alike)
  for at, name in alike {
    for _ in 0..2 {
      enter(tab, field, name)
      expect chips(tab) == alike[..at + 1] and tab.value(field) == ""
    }
  }
}

test "a chosen tool that's typed again, however it's spelled, is all that the list offers" {
  tab = open_tab("/")
  edit_item(tab, "Fan")
  tab.type(tools, " screwdriver")
  expect tab.texts(css("dialog [role=option]")) == ["Screwdriver (already chosen)"]
}

test "an arrow key wins over the typed name, and part of a name takes the first that has it" {
  field = each(tools, broken)
  tab = open_picker(field, alike)
  tab.type(field, "Door")
  tab.press("down")
  tab.press("enter")
  expect chips(tab) == ["Door seal"]
  enter(tab, field, "eal")
  expect chips(tab) == ["Door seal", "Resealer"]
}

test "Enter takes items of one name from the top, each once" {
  tab = open_picker(broken, ["Hinge pin", "Pin", "Pin"])
  both: List<Text> = ["Pin #1 in Fridge", "Pin #2 in Fridge"]
  for count in [1, 2, 2] {
    enter(tab, broken, "pin")
    expect chips(tab) == both[..count]
  }
}

test "a tool that's put back in its field to be corrected is taken by its name too" {
  tab = open_picker(tools, alike)
  for name in ["Door", "Seal"] { enter(tab, tools, name) }
  for (typed, after) in [("Seal", "Door, Seal"), ("Door", "Door")] {
    tab.press_in(tools, "backspace")
    expect tab.value(tools) == "Seal"
    enter(tab, tools, typed)
    expect chips(tab).join(", ") == after
  }
}

const pick_or_clear = "Pick an item from the list, or clear the text."

test "Save is refused for Pump, and adds the Compressor drive that's only typed" {
  tab = open_tab("/")
  edit_fault(tab, "Fuse blows")
  tab.type(broken, "Pump")
  tab.click("Save")
  expect problems(tab) == [pick_or_clear] and tab.value(broken) == "Pump"
  expect totals(tab) == first_totals
  tab.type(broken, "Compressor drive")
  tab.click("Save")
  expect totals(tab) == ["515", "$61,609", "$29,181"]
  tab.click("Edit fault")
  expect chips(tab) == ["Fuse", "Compressor drive"]
}

test "whatever is left under What it breaks is saved, or stays there and stops Save" {
  set_time_limit(120s)
  tab = open_picker(broken, alike + ["Pin", "Pin"])
  tab.click("Cancel")

  // Each text is followed by what "Fuse blows" then breaks, or by none if Save is refused.
  cases: List<(Text, Text?)> = [
    ("Door", "Fuse, Door"),
    ("  dOOR SEAL ", "Fuse, Door seal"),
    ("SÉAL", "Fuse, Séal"),
    ("fuse", "Fuse"),
    ("  ", "Fuse"),
    ("Reseal", none),
    ("Seal", none),
    ("Pin", none),
    ("Door, Board", none),
  ]
  is_by_key = each(false, true)
  for (typed, breaks) in cases {
    edit_fault(tab, "Fuse blows")
    tab.type(broken, typed)
    tab.click("What happens")
    if is_by_key { tab.press("enter") } else { tab.click("Save") }
    if breaks is none {
      expect problems(tab) == [pick_or_clear] and tab.value(broken) == typed
      tab.click("Cancel")
    } else {
      expect tab.count(css("dialog")) == 0
      tab.click("Edit fault")
      expect chips(tab).join(", ") == breaks
      tab.click("Cancel")
      if breaks != "Fuse" { tab.click("Undo") }
    }

    expect tab.is_disabled("Undo")
  }
}

test "a new fault can be saved with only a typed item, and text that's cleared stops nothing" {
  tab = open_picker(broken, alike)
  tab.type("What happens", "Dropped")
  tab.type("Times a year", "1")
  tab.type(broken, "Pump")
  expect tab.is_visible("No item has that name.")
  tab.press("enter")
  expect problems(tab) == [pick_or_clear] and not tab.is_visible("No item has that name.")
  tab.click("Save")
  expect problems(tab) == [pick_or_clear] and tab.is_focused(broken)
  tab.type(broken, "")
  expect problems(tab).is_empty() and tab.is_disabled("Save")
  tab.type(broken, "door")
  tab.click("Save")

  // Text that was used to pick an item isn't left, and taking a chip away doesn't clear any.
  edit_fault(tab, "Dropped")
  enter(tab, broken, "Reseal")
  tab.type(broken, "Board")
  tab.click("Remove: Door")
  expect tab.value(broken) == "Board"
  tab.click("Save")
  tab.click("Edit fault")
  expect chips(tab) == ["Resealer", "Board"]
}

test "Enter takes a typed name when the list is closed, as it is after Escape or a refusal" {
  field = each(tools, broken)
  tab = open_picker(field, alike + ["Pin", "Pin"])
  for name in ["SEAL", "pin"] {
    tab.type(field, name)
    tab.press("escape")
    tab.press("enter")
    expect tab.value(field) == "" and tab.is_focused(field) and problems(tab).is_empty()
  }

  expect chips(tab) == ["SEAL", if field == tools { "Pin" } else { "Pin #1 in Fridge" }]
  expect not tab.screen().contains("You had typed")
}

test "adding a tool doesn't respell one that the item already needs" {
  // A file can spell a tool in two ways, and Sites then lists both.
  var design = small_design()
  edits.update_item(edit design, Item {
    id: fuse,
    name: "Fuse",
    swapping: Work { tools: ["screwdriver"] },
  })

  tab = open_with(design)
  edit_item(tab, "Fuse")
  tab.type("Tools to replace", "Iron,")
  tab.click("Save")
  expect tab.texts(css(".item-card dd"))[0] == "0 min · screwdriver, Iron"
}
