// What ticking a part does to the example, as its owner worked it out.
import test_tabs { BrowserTab, css, in_row, open_tab }
import ./helpers {
  first_totals, ideas, item_row, job, kit, listed_changes, move_into, open_file, packing_list,
  saved_file, set_pack, show_fault, ticked_rows, toggle_tick, totals,
}

with test_tabs

fn open_ticked(parts: [Text]) -> BrowserTab {
  tab = open_tab("/")
  for part in parts { toggle_tick(tab, part) }
  tab
}

// The site that the fault goes to, the spares that it takes there, and the total.
fn remedy(tab: BrowserTab, fault: Str) -> List<Text> {
  tab.click("Repairs")
  show_fault(tab, fault)
  tab.texts(css(".site-choice .best small, .steps [data-action=replace] b, .job-sheet .total"))
}

test "opening the cabinet for its sensor uses up a gasket" {
  tab = open_tab("/")
  expect ticked_rows(tab).is_empty()
  expect remedy(tab, "Sensor drifts") == ["Workshop", "Sensor", "Total $518.22"]
  toggle_tick(tab, "Lid gasket")
  expect remedy(tab, "Sensor drifts") == ["Workshop", "Lid gasket", "Sensor", "Total $538.05"]
  expect tab.texts(css(".steps li:has(.why)"))
    == ["Replace Lid gasket 20 min · by hand Opening Cabinet uses it up. $19.83"]
  expect remedy(tab, "Gasket splits") == ["Clinic", "Lid gasket", "Total $16.66"]
  tab.click("Spares")
  expect kit(tab, "workshop").has("Lid gasket new 3 $14.00 12.0 0.3 Sensor drifts")
  expect packing_list(tab).lines().has("District workshop,Lid gasket,3,6,18,14.00")
  expect totals(tab) == ["396", "$47,078", "$26,748"]
  tab.click("Compare")
  expect listed_changes(tab) == ["Lid gasket is now replaced whenever its module is opened"]
  tab.click("Undo")
  expect tab.texts(css(".amount")) == first_totals
}

test "a fan that moves into the cabinet takes a gasket too" {
  tab = open_ticked(["Lid gasket"])
  move_into(tab, "Fan", "Cabinet")
  expect remedy(tab, "Fan seizes") == ["Clinic", "Lid gasket", "Fan", "Total $50.96"]
  tab.click("Spares")
  expect kit(tab, "clinic").has("Lid gasket 1 $14.00 39.0 5.7 Fan seizes, Gasket splits")
  expect totals(tab) == ["320", "$40,176", "$28,464"]
}

test "a filter drier is used up only once its circuit can be opened" {
  remedies = open_tab("/", browser: "unticked").texts(css(".remedy"))
  tab = open_ticked(["Filter drier"])
  expect tab.texts(css(".remedy")) == remedies and totals(tab) == first_totals
  tab.click("Ideas")
  expect ideas(tab).any(idea => idea.starts_with("Unseal Gas circuit +2.8 −$2,292 "))
  tab.click("Try it: Unseal Gas circuit")
  expect job(tab, "Gas leaks", "workshop") == ["Condenser", "Filter drier", "Total $645.25"]
  expect job(tab, "Compressor burns out", "workshop")
    == ["Compressor", "Filter drier", "Total $839.00"]
  expect job(tab, "Fan seizes", "workshop") == ["Fan", "Total $529.13"]
  expect totals(tab) == ["398", "$44,416", "$24,096"]
}

test "two ticked parts in one box are each replaced once, broken or not" {
  tab = open_ticked(["Fuse", "Surge arrester"])
  expect job(tab, "Fuse blows", "clinic") == ["Fuse", "Surge arrester", "Total $31.76"]
  for fault in ["Relay sticks", "Lightning surge"] {
    expect job(tab, fault, "clinic") == ["Controller", "Fuse", "Surge arrester", "Total $156.39"]
  }

  tab.click("Spares")
  lines = kit(tab, "clinic")
  expect lines[1].starts_with("Fuse was 1 2 ") and lines[2].starts_with("Surge arrester was 1 2 ")
  expect totals(tab) == ["380", "$46,844", "$28,116"]
}

test "a tick applies to the module that takes its part over, and is kept in a file" {
  set_time_limit(120s)
  tab = open_ticked(["Lid gasket"])
  tab.click(item_row("Cabinet"))
  tab.click("Ungroup")
  expect job(tab, "Fuse blows", "clinic") == ["Fuse", "Lid gasket", "Total $34.83"]
  expect tab.texts(css(".why")) == ["Opening Solar refrigerator uses it up."]
  expect job(tab, "Flood damage", "factory") == ["Solar refrigerator", "Total $4,878.50"]
  file = saved_file(tab)

  fresh = open_tab("/", browser: "fresh")
  open_file(fresh, file)
  for each_tab in [tab, fresh] {
    expect ticked_rows(each_tab) == ["Lid gasket single use $14.00"]
    expect totals(each_tab) == ["420", "$50,369", "$28,724"]
  }

  key = `"used_up_by_opening": `
  (above, some(from_box)) = file.cut_text(`"Control box"`) else panic("it's listed")
  (box, some(below)) = from_box.cut_text(key + "false") else panic("each item has the key")
  refusing = open_tab("/", browser: "refusing")
  open_file(refusing, above + `"Control box"` + box + key + "true" + below)
  expect refusing.has_text(css(".toast"), `"assembly[1]"`)
  expect refusing.has_text(css(".toast"), "only a part can be used up by opening its module")
  expect totals(refusing) == first_totals and refusing.is_disabled("Undo")
}

test "a workshop with no gaskets replaces the cabinet whole, if it can" {
  tab = open_ticked(["Lid gasket"])
  tab.click("Spares")
  set_pack(tab, "Lid gasket", "workshop", "0")
  expect remedy(tab, "Sensor drifts")[..3] == ["Factory", "Lid gasket", "Sensor"]
  tab.click("Workshop Can’t")
  expect tab.texts(css(".obstacles li"))[0]
    == "Opening Cabinet uses up Lid gasket. Lid gasket is not stocked here."
  tab.click("Sites")
  tab.click(in_row("District workshop", "Hoist"))
  expect remedy(tab, "Sensor drifts")[..2] == ["Workshop", "Cabinet"]
}
