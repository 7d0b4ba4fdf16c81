// What packs, empty shelves and holding do to the example, as its owner worked them out.
import json
import test_tabs { BrowserTab, css, in_row, open_blank_tab, open_tab }
import ../example
import ./helpers {
  begin_part, first_totals, ideas, item_row, job, kit, listed_changes, open_file, packing_list,
  rename, saved_file, set_pack, show_job, totals,
}

with test_tabs

fn open_spares() -> BrowserTab {
  tab = open_tab("/")
  tab.click("Spares")
  tab
}

fn toggle_multimeter(tab: BrowserTab) {
  tab.click("Sites")
  tab.click(in_row("Clinic", "Multimeter"))
}

test "the example's totals have their waits and holding, and its bills don't" {
  tab = open_tab("/")
  expect totals(tab) == first_totals
  expect tab.texts(css(".parts"))
    == ["72.9 of them waiting for spares", "$37,037 repairs + $4,371 waiting + $5,299 holding"]
  tab.click("Spares")
  expect kit(tab, "clinic")[..2] == [
    "Controller 1 $123.00 30.0 3.5 Lightning surge, Relay sticks, Display fades",
    "Fuse 1 $1.50 33.0 4.1 Lightning surge, Fuse blows",
  ]
  expect job(tab, "Lightning surge", "clinic")
    == ["Controller", "Fuse", "Surge arrester", "Total $156.39"]
  tab.click("Compare")
  bars = tab.texts(css(".losses li"))
  expect bars.has("Lightning surge Controller + Fuse + Surge arrester at the clinic 16.4")
  expect bars.has("Display fades Controller at the clinic 0")
}

test "the example keeps its old totals, from an older file or an older save" {
  var older = json.encode(example.older_refrigerator())
  for key in [
    `,"rush_days":0.00`,
    `,"packs":[]`,
    `,"holding_percent":0`,
    `,"used_up_by_opening":false`,
  ] {
    expect older.contains(key)
    older = older.replace(key, "")
  }

  opened = open_tab("/")
  open_file(opened, older)
  returning = open_blank_tab(browser: "returning")
  returning.store(:local, "study", `{"design":` + older + `,"baseline":` + older + "}")
  returning.visit("/")
  for tab in [opened, returning] {
    expect tab.texts(css(".amount")) == ["322", "$37,037", "$26,496"]
    expect tab.is_visible("Example, with made-up figures")
  }
}

test "a second fuse changes no remedy, and saves most of its waits" {
  tab = open_tab("/")
  remedies = tab.texts(css(".remedy"))
  tab.click("Spares")
  set_pack(tab, "Fuse", "clinic", "2")
  for text in ["−1", "1.5", "1,000,001"] { set_pack(tab, "Fuse", "clinic", text) }
  tab.click("Spares")
  expect kit(tab, "clinic")[1] == "Fuse set was 1 2 $1.50 33.0 0.4 Lightning surge, Fuse blows"
  expect totals(tab) == ["358", "$44,529", "$26,676"]
  expect packing_list(tab).lines().has("Clinic,Fuse,2,120,240,1.50")
  tab.click("Repairs")
  expect tab.texts(css(".remedy")) == remedies
  tab.click("Compare")
  expect listed_changes(tab) == ["The clinic’s pack of Fuse went from automatic to 2"]
  tab.click("Spares")
  tab.click("Clear the pack of Fuse at the clinic")
  expect tab.texts(css(".amount")) == first_totals
}

test "a clinic with no controller sends its faults on, until it can open one" {
  tab = open_spares()
  set_pack(tab, "Controller", "clinic", "0")
  expect packing_list(tab).lines().filter(line => line.starts_with("Clinic"))
    == ["Clinic,Fuse,1,120,120,1.50", "Clinic,Lid gasket,1,120,120,14.00"]
  expect totals(tab) == ["482", "$53,869", "$14,148"]
  tab.click("Repairs")
  for fault in ["Lightning surge", "Relay sticks", "Display fades"] {
    show_job(tab, fault, "clinic")
    expect tab.texts(css(".obstacles li")).has("Controller is not stocked here.")
    expect tab.has_text(css(".verdict"), "Cheapest at the district workshop")
  }

  tab.click(item_row("Controller"))
  tab.click("Unseal")
  expect job(tab, "Relay sticks", "clinic") == ["Relay", "Total $24.80"]
  expect totals(tab) == ["404", "$42,851", "$14,358"]
}

test "a clinic with no fuse replaces the box that holds it" {
  tab = open_tab("/")
  toggle_multimeter(tab)
  tab.click("Spares")
  set_pack(tab, "Fuse", "clinic", "0")
  expect job(tab, "Fuse blows", "clinic") == ["Control box", "Total $180.29"]
  expect totals(tab) == ["320", "$48,672", "$45,072"]
}

test "packs of 0 can strand a fault, and the ideas that rescue it come first" {
  tab = open_spares()
  set_pack(tab, "Solar refrigerator", "factory", "0")
  expect job(tab, "Flood damage", "factory")
    == ["Control box", "Cooling unit", "Cabinet", "Total $5,433.29"]
  tab.click("Spares")
  set_pack(tab, "Cooling unit", "factory", "0")
  expect tab.has_text(css(".totals .alert"), "No site can repair “Flood damage”")
  expect tab.texts(css(".amount > span")) == List.filled(3, "Can’t compare")
  expect kit(tab, "factory") == [
    "Solar refrigerator set was 1 0 $1,523.50 0 0 Never replaced here",
    "Cooling unit set 0 $600.00 0 0 Never replaced here",
  ]
  tab.click("Ideas")
  rescues = ideas(tab).map(idea => idea.contains("Makes 1 fault repairable"))
  expect rescues[..4].all(it => it) and not rescues[4..].has(true)
  expect tab.texts(css("tbody b"))[..4] == [
    "Add Hoist to the workshop’s tools",
    "Clear the factory’s pack of Solar refrigerator",
    "Clear the factory’s pack of Cooling unit",
    "Add Hoist to the clinic’s tools",
  ]
}

test "a pack is remembered while it's unused, renamed and in a file, and goes with its item" {
  set_time_limit(120s)
  tab = open_spares()
  set_pack(tab, "Sensor", "workshop", "9")
  expect totals(tab) == ["393", "$46,681", "$26,784"]
  toggle_multimeter(tab)
  tab.click("Spares")
  expect kit(tab, "workshop").has("Sensor set was 3 0 $8.00 0 0 No repair here uses it now")
  expect totals(tab) == ["330", "$41,238", "$27,312"]
  rename(tab, "Sensor", "Probe")
  toggle_multimeter(tab)
  file = saved_file(tab)

  fresh = open_tab("/", browser: "fresh")
  open_file(fresh, file)
  fresh.click("Spares")
  expect kit(fresh, "workshop").has("Probe set was 3 9 $8.00 12.0 <0.1 Sensor drifts")
  fresh.click(item_row("Probe"))
  fresh.click("Delete item")
  begin_part(fresh, "Lamp", "1")
  fresh.click("Save")
  expect not fresh.texts(css(".kit .badge")).has("set")
  expect fresh.stored(:local, "study")?.contains(`"packs":[[`) == false
}

test "the ideas weigh what stock costs, and one undoes a hoist that doesn't pay" {
  tab = open_tab("/")
  tab.click("Ideas")
  listed = ideas(tab)
  expect listed.size == 14
  expect listed[0].starts_with("Move Fan out of Cooling unit")
    and listed[0].contains(" −105 −$9,129 ")
  expect listed.filter(idea => idea.contains(" at the ") or idea.contains("pack")) == [
    "Pack 2 of Fuse at the clinic −36.9 −$2,179 +$180 Try it",
    "Pack 2 of Controller at the clinic −21.3 +$1,673 +$14,760 Try it",
  ]
  expect listed[13] == "Add Hoist to the clinic’s tools −23.8 +$34,240 +$181,297 Try it"

  tab.click("Try it: Add Hoist to the clinic’s tools")
  later = ideas(tab)
  expect later[0] == "Stock no Solar refrigerator at the clinic +23.8 −$34,240 −$181,297 Try it"
  expect later.count(idea => idea.contains("Solar refrigerator at the clinic")) == 1
  tab.click("Try it: Stock no Solar refrigerator at the clinic")
  expect totals(tab) == first_totals
}

test "a pack is set and cleared on a phone" {
  tab = open_spares()
  tab.resize(390, 800)
  set_pack(tab, "Solar refrigerator", "factory", "1000000")
  expect totals(tab)[2] == "$1,523,524,972"
  expect not tab.overflows_horizontally(css("html"))
    and not tab.overflows_horizontally(css(".topic"))
  tab.click("Clear the pack of Solar refrigerator at the factory")
  expect totals(tab) == first_totals
}
