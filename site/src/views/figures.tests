// Every figure's field: what it takes, what it refuses, and what it then says. The sections are for
// the forms, Sites, packs and files. rules/study.tests has the other flaws that refuse a file.
import json
import test_tabs { BrowserTab, css, in_row, open_blank_tab, open_tab, role, wait }
import ../example
import ./helpers {
  begin_fault, begin_part, chips, edit_fault, edit_item, enter, first_totals, kit, open_file,
  open_small, problems, rename, set_pack, totals,
}

with test_tabs

// These are written out, and not taken from rules/units.stet, so that a slip there is caught.
const amount = "Enter an amount from 0 to 1,000,000, in dollars and cents."
const rate = "Enter a rate from 0 to 1,000, with up to two decimal places."
const minutes = "Enter whole minutes from 0 to 10,000."
const days = "Enter from 0 to 1,000 days, with up to two decimal places."
const count = "Enter a whole number from 1 to 1,000,000."
const pack = "Enter a whole number from 0 to 1,000,000."

// A field, what it says that it allows, and entries that it takes and refuses.
data Entries { label: Text, allows: Text, taken: List<Text>, refused: List<Text> }

// The notices at the foot of the window, for fields that aren't in a form.
fn refusals(tab: BrowserTab) -> List<Text> { tab.texts(css(".refusal > span")) }

// In an item's or a fault's form.

const in_forms: List<Entries> = [
  Entries {
    label: "Price",
    allows: amount,
    taken: ["0", "1,000,000"],
    refused: ["0.125", "-0.01", "1000000.01", ""],
  },
  Entries {
    label: "Failures a year",
    allows: rate,
    taken: ["0", "1,000", ""],
    refused: ["0.125", "-0.01", "1000.01"],
  },
  Entries {
    label: "Times a year",
    allows: rate,
    taken: ["0", "1,000"],
    refused: ["often", "0.125", "1000.01", ""],
  },
  Entries {
    label: "Minutes to open",
    allows: minutes,
    taken: ["0", "10,000"],
    refused: ["10001", "7.5", "-1", "", " "],
  },
  Entries {
    label: "Minutes to replace",
    allows: minutes,
    taken: ["0", "10,000"],
    refused: ["-1", "7.5", "10001", ""],
  },
]

type Form = new_part | new_module | part | module | new_fault | fault

// Opens the form, with enough in it to be saved.
fn open_form(tab: BrowserTab, form: Form) {
  match form {
    :new_part | :new_module => {
      tab.click(if form == :new_part { "Add part" } else { "Add module" })
      tab.type("Name", "Door")
      tab.type("Price", "4")
    }
    :part => edit_item(tab, "Fuse")
    :module => edit_item(tab, "Box")
    :new_fault => {
      begin_fault(tab, "Dropped", "1")
      enter(tab, "What it breaks", "Board")
    }
    :fault => edit_fault(tab, "Seized")
  }
}

// Every figure in the open form, so that one that's added later is tried too.
fn fields_in(tab: BrowserTab) -> List<Entries> {
  found = in_forms.filter(figure => tab.count(role(:field, figure.label)) == 1)
  expect found.size == tab.count(css("dialog [inputmode]"))
  found
}

// Clicks each control that leaves the form open, and adds and removes something in each picker.
fn use_other_controls(tab: BrowserTab) {
  for picker in ["Tools to open", "Tools to replace", "What it breaks"] {
    if tab.count(role(:field, picker)) == 0 { continue }
    tab.click(picker)
    tab.click(css("dialog [role=option]:first-child"))
    tab.press("backspace")
    tab.press("tab")
  }

  tab.click(css("dialog [type=checkbox]"))
  tab.click(css("dialog h2"))
}

test "each figure in a form takes just what its refusal says" {
  set_time_limit(180s)
  tab = open_small()
  form = each(Form.new_part, Form.module, Form.fault)
  open_form(tab, form)
  for figure in fields_in(tab) {
    for text in figure.refused {
      enter(tab, figure.label, text)
      expect problems(tab) == [figure.allows] and tab.value(figure.label) == text
    }

    for text in figure.taken {
      enter(tab, figure.label, text)
      expect tab.count(css("dialog")) == 0
      open_form(tab, form)
    }
  }
}

test "a refused figure stays as typed whatever else is done in any form, and stops Save" {
  set_time_limit(180s)
  tab = open_small()
  open_form(tab, each(Form.all))
  for figure in fields_in(tab) {
    tab.type(figure.label, figure.refused[0])
    use_other_controls(tab)
    expect tab.value(figure.label) == figure.refused[0]
    tab.click("Save")
    expect problems(tab) == [figure.allows] and tab.value(figure.label) == figure.refused[0]
    tab.type(figure.label, "2")
  }

  tab.click("Cancel")
  expect tab.is_disabled("Undo") and not tab.screen().contains("You had typed")
}

test "a form says what each of its refused figures allows, all at once" {
  tab = open_tab("/")
  begin_part(tab, "Lamp", "3.333")
  tab.type("Failures a year", "0.125")
  tab.type("Minutes to replace", "7.5")
  tab.click("Save")
  expect problems(tab) == [amount, rate, minutes] and totals(tab) == first_totals
}

test "a form that's half filled or wrong saves nothing" {
  tab = open_small()
  tab.click("Add module")
  tab.type("Name", "Door")
  tab.click("Save")
  tab.type("Price", "-4")
  tab.click("Save")
  tab.type("Price", "4")
  tab.type("Minutes to open", "")
  tab.click("Save")
  tab.click("Cancel")
  expect tab.is_disabled("Undo")
}

test "a rate of 0.125 stays while a tool is added, and stops Save until it's corrected" {
  tab = open_tab("/")
  begin_part(tab, "Lamp", "3")
  tab.type("Failures a year", "0.125")
  tab.click("Tools to replace")
  tab.type("Tools to replace", "Wrench")
  tab.click("Save")
  expect tab.count(css("dialog")) == 1 and totals(tab) == first_totals
  expect tab.value("Failures a year") == "0.125" and chips(tab) == ["Wrench"]
  expect problems(tab) == [rate]
  tab.type("Failures a year", "0.13")
  tab.click("Save")
  expect totals(tab) == ["397", "$46,914", "$26,517"]
  tab.click("Spares")
  expect kit(tab, "workshop").any(row => row.starts_with("Lamp new 1 $3.00 "))
}

test "minutes of 7.5 stay while a tool is added, and Cancel leaves the item as it was" {
  tab = open_tab("/")
  edit_item(tab, "Fan")
  tab.type("Minutes to replace", "7.5")
  tab.click("Tools to replace")
  enter(tab, "Tools to replace", "Wrench")
  expect tab.value("Minutes to replace") == "7.5"
  tab.click("Save")
  expect tab.value("Minutes to replace") == "7.5" and problems(tab) == [minutes]
  tab.click("Cancel")
  expect tab.texts(css(".item-card dd"))[0] == "15 min · Screwdriver" and tab.is_disabled("Undo")
}

test "a form keeps its figures, typed or not, when another tab changes them" {
  tab = open_small()
  other = open_tab("/")
  for each_tab in [tab, other] { edit_item(each_tab, "Fuse") }
  tab.type("Minutes to replace", "7.5")
  other.type("Price", "9")
  other.type("Minutes to replace", "9")
  other.click("Save")
  wait(1s)
  tab.click("Save anyway")
  expect tab.value("Minutes to replace") == "7.5" and problems(tab) == [minutes]
  tab.type("Minutes to replace", "8")
  tab.click("Save anyway")
  expect tab.texts(css(".item-card dd"))[0] == "8 min · by hand"
  expect tab.texts(css(".item-row")).has("Fuse $2.00")
}

test "a form shows and reads its figures as its reader writes numbers" {
  tab = open_blank_tab()
  tab.set_language("de")
  tab.visit("/")
  edit_item(tab, "Fuse")
  tab.click("Save")
  expect tab.count(css("dialog")) == 0 and tab.is_disabled("Undo")
  edit_item(tab, "Fuse")
  tab.type("Price", "1234,5")
  tab.click("Save")
  expect tab.texts(css(".item-row")).has("Fuse $1,234.50")
}

// Under Sites.

// The first six are each site's, and the rest are the fleet's.
const under_sites: List<Entries> = [
  Entries {
    label: "Travel cost",
    allows: amount,
    taken: ["0", "1,000,000"],
    refused: ["-0.01", "1000000.01", "0.125"],
  },
  Entries {
    label: "Travel and wait",
    allows: days,
    taken: ["0", "1,000"],
    refused: ["-0.01", "1000.01", "0.125"],
  },
  Entries {
    label: "Labor",
    allows: amount,
    taken: ["0", "1,000,000"],
    refused: ["-0.01", "1000000.01"],
  },
  Entries {
    label: "Restocked every",
    allows: "Enter whole months, from 1 to 120.",
    taken: ["1", "120"],
    refused: ["0", "121", "1.5"],
  },
  Entries {
    label: "A rush order takes",
    allows: days,
    taken: ["1,000", "0"],
    refused: ["-0.01", "1000.01"],
  },
  Entries {
    label: "How many",
    allows: count,
    taken: ["1", "1,000,000"],
    refused: ["0", "1000001", "lots"],
  },
  Entries {
    label: "Refrigerators",
    allows: count,
    taken: ["1,000,000", "1"],
    refused: ["0", "1000001"],
  },
  Entries {
    label: "A day without cooling",
    allows: amount,
    taken: ["0", "1,000,000"],
    refused: ["-0.01", "1000000.01"],
  },
  Entries {
    label: "Stock confidence",
    allows: "Enter a whole percentage from 50 to 99.",
    taken: ["50", "99"],
    refused: ["49", "100"],
  },
  Entries {
    label: "Holding cost",
    allows: "Enter a whole percentage from 0 to 100.",
    taken: ["100", "0"],
    refused: ["-1", "101", "2.5"],
  },
]

test "each figure under Sites takes just what its refusal says" {
  set_time_limit(120s)
  tab = open_small()
  tab.click("Sites")
  expect tab.count(css(".fields input")) == 3 * 6 + 4
  for at, figure in under_sites {
    field = if at < 6 { in_row("District workshop", figure.label) } else { figure.label }
    for text in figure.refused + figure.taken {
      saved = tab.stored(:local, "study")
      enter(tab, field, text)
      if figure.taken.has(text) {
        expect refusals(tab).is_empty() and tab.stored(:local, "study") != saved
      } else {
        expect refusals(tab) == ["{figure.label}: {figure.allows}"]
        expect tab.stored(:local, "study") == saved
      }
    }
  }

  expect tab.count(css(".toast")) == 0
}

test "a figure that makes no sense is not taken" {
  tab = open_small()
  tab.click("Sites")
  for text in ["-1", "1000.01"] {
    enter(tab, in_row("District workshop", "A rush order takes"), text)
  }

  for text in ["-1", "2.5", "101"] { enter(tab, "Holding cost", text) }
  for text in ["0", "-3", "lots", ""] { enter(tab, in_row("Clinic", "How many"), text) }
  tab.press("tab")
  expect tab.value(in_row("Clinic", "How many")) == "10" and tab.is_disabled("Undo")
}

test "a figure that's left empty is put back, and the page says what it allows" {
  tab = open_small()
  tab.click("Sites")
  tab.type("Stock confidence", "")
  tab.press("tab")
  expect tab.has_text(css(".toast"), "Stock confidence: Enter a whole percentage from 50 to 99.")
  expect tab.value("Stock confidence") == "95" and tab.is_disabled("Undo")
}

test "a figure is still read as its reader writes numbers" {
  tab = open_blank_tab()
  tab.set_language("fr")
  tab.visit("/")
  tab.click("Sites")
  enter(tab, "A day without cooling", "1,5")
  expect tab.stored(:local, "study")?.contains(`"downtime_cost":1.50`) == true
}

// Packs.

test "a pack that makes no sense neither sets one nor clears one" {
  set_time_limit(120s)
  tab = open_small()
  tab.click("Spares")
  set_pack(tab, "Fuse", "clinic", "1000000")
  saved = tab.stored(:local, "study")
  for item in ["Fuse", "Box"] {
    for text in ["-1", "−1", "1.5", "1000001", "1,000,001", "lots"] {
      set_pack(tab, item, "clinic", text)
      tab.press("tab")
      expect tab.stored(:local, "study") == saved
    }
  }

  expect tab.value("Pack of Fuse at the clinic") == "1000000"
  expect tab.value("Pack of Box at the clinic") == ""
}

test "a refused pack or holding cost changes nothing, and the page says what each takes" {
  tab = open_tab("/")
  tab.click("Spares")
  set_pack(tab, "Fuse", "clinic", "1.5")
  tab.click("Sites")
  enter(tab, "Holding cost", "101")
  expect refusals(tab) == [
    "Pack of Fuse at the clinic: {pack}",
    "Holding cost: Enter a whole percentage from 0 to 100.",
  ]
  expect not tab.screen().contains("isn't valid")
  expect totals(tab) == first_totals and tab.is_disabled("Undo")
  tab.click(css(".refusals > :first-child button"))
  expect refusals(tab).size == 1
}

test "a pack that's refused as it's left is named in full, whatever its item is called" {
  tab = open_small()
  rename(tab, "Fuse", "Labor: 5 A")
  tab.click("Spares")
  tab.type("Pack of Labor: 5 A at the clinic", "-1")
  tab.click("Sites")
  expect refusals(tab) == ["Pack of Labor: 5 A at the clinic: {pack}"]
}

test "the form for another pack says what it allows, and stays open" {
  tab = open_small()
  tab.click("Spares")
  tab.click("Set another pack at the clinic")
  tab.type("Item", "Board")
  for text in ["1.5", "-1", "1000001", ""] {
    tab.type("How many", text)
    tab.click("Save")
    expect problems(tab) == [pack]
  }

  tab.type("How many", "1,000")
  tab.click("Save")
  expect tab.value("Pack of Board at the clinic") == "1000"
}

// In a file.

test "a file with a figure beyond its limit is refused, in the words that files have" {
  (right, wrong, flaw) = each(
    (`"rate":9.00`, `"rate":1000.01`, `"faults[1].rate": Enter a rate from 0 to 1,000.`),
    (
      `1.50,"price_includes_contents":false,"swapping":{"minutes":5,`,
      `1.50,"price_includes_contents":false,"swapping":{"minutes":10001,`,
      `"assembly[6].swapping.minutes": Enter whole minutes, from 0 to 10,000.`,
    ),
    (
      `"confidence":95`,
      `"confidence":100`,
      `"fleet.confidence": Enter a whole percentage, from 50 to 99.`,
    ),
  )
  tab = open_tab("/")
  open_file(tab, json.encode(example.solar_refrigerator()).replace(right, wrong))
  expect tab.is_visible("That file isn’t a design: {flaw}")
  expect totals(tab) == first_totals and tab.is_disabled("Undo")
}
