// Figures that an item's or a fault's form doesn't take.
import test_tabs { BrowserTab, css, open_blank_tab, open_tab, role, wait }
import ./helpers {
  begin_fault, begin_part, chips, edit_fault, edit_item, enter, first_totals, kit, open_small,
  problems, totals,
}

with test_tabs

const amount = "Enter an amount from 0 to 1,000,000, in dollars and cents."
const rate = "Enter a rate from 0 to 1,000, with up to two decimal places."
const minutes = "Enter whole minutes from 0 to 10,000."

test "a rate of 0.125 stays while a tool is added, and stops Save until it's corrected" {
  tab = open_tab("/")
  begin_part(tab, "Lamp", "3")
  tab.type("Failures a year", "0.125")
  tab.click("Tools to replace")
  tab.type("Tools to replace", "Wrench")
  tab.click("Save")
  expect tab.count(css("dialog")) == 1 and totals(tab) == first_totals
  expect tab.value("Failures a year") == "0.125" and chips(tab) == ["Wrench"]
  expect problems(tab) == [rate]
  tab.type("Failures a year", "0.13")
  tab.click("Save")
  expect totals(tab) == ["397", "$46,914", "$26,517"]
  tab.click("Spares")
  expect kit(tab, "workshop").any(row => row.starts_with("Lamp new 1 $3.00 "))
}

test "minutes of 7.5 stay while a tool is added, and Cancel leaves the item as it was" {
  tab = open_tab("/")
  edit_item(tab, "Fan")
  tab.type("Minutes to replace", "7.5")
  tab.click("Tools to replace")
  enter(tab, "Tools to replace", "Wrench")
  expect tab.value("Minutes to replace") == "7.5"
  tab.click("Save")
  expect tab.value("Minutes to replace") == "7.5" and problems(tab) == [minutes]
  tab.click("Cancel")
  expect tab.texts(css(".item-card dd"))[0] == "15 min · Screwdriver" and tab.is_disabled("Undo")
}

test "a form says what each of its refused figures allows, all at once" {
  tab = open_tab("/")
  begin_part(tab, "Lamp", "3.333")
  tab.type("Failures a year", "0.125")
  tab.type("Minutes to replace", "7.5")
  tab.click("Save")
  expect problems(tab) == [amount, rate, minutes] and totals(tab) == first_totals
}

type Form = new_part | new_module | part | module | new_fault | fault

// Opens the form, with enough in it to be saved.
fn open_form(tab: BrowserTab, form: Form) {
  match form {
    :new_part | :new_module => {
      tab.click(if form == :new_part { "Add part" } else { "Add module" })
      tab.type("Name", "Door")
      tab.type("Price", "4")
    }
    :part => edit_item(tab, "Fuse")
    :module => edit_item(tab, "Box")
    :new_fault => {
      begin_fault(tab, "Dropped", "1")
      enter(tab, "What it breaks", "Board")
    }
    :fault => edit_fault(tab, "Seized")
  }
}

// A field, what it says that it allows, and entries that it takes and refuses.
data Entries { label: Text, allows: Text, taken: List<Text>, refused: List<Text> }

// Every figure in the open form, so that one that's added later is tried too.
fn fields_in(tab: BrowserTab) -> List<Entries> {
  known = [
    Entries {
      label: "Price",
      allows: amount,
      taken: ["0", "1,000,000"],
      refused: ["0.125", "-0.01", "1000000.01", ""],
    },
    Entries {
      label: "Failures a year",
      allows: rate,
      taken: ["0", "1,000", ""],
      refused: ["0.125", "-0.01", "1000.01"],
    },
    Entries {
      label: "Times a year",
      allows: rate,
      taken: ["0", "1,000"],
      refused: ["often", "0.125", "1000.01", ""],
    },
    Entries {
      label: "Minutes to open",
      allows: minutes,
      taken: ["0", "10,000"],
      refused: ["10001", "7.5", "-1", "", " "],
    },
    Entries {
      label: "Minutes to replace",
      allows: minutes,
      taken: ["0", "10,000"],
      refused: ["-1", "7.5", "10001", ""],
    },
  ]
  found = known.filter(figure => tab.count(role(:field, figure.label)) == 1)
  expect found.size == tab.count(css("dialog [inputmode]"))
  found
}

// Clicks each control that leaves the form open, and adds and removes something in each picker.
fn use_other_controls(tab: BrowserTab) {
  for picker in ["Tools to open", "Tools to replace", "What it breaks"] {
    if tab.count(role(:field, picker)) == 0 { continue }
    tab.click(picker)
    tab.click(css("dialog [role=option]:first-child"))
    tab.press("backspace")
    tab.press("tab")
  }

  tab.click(css("dialog [type=checkbox]"))
  tab.click(css("dialog h2"))
}

test "a refused figure stays as typed whatever else is done in any form, and stops Save" {
  set_time_limit(180s)
  tab = open_small()
  open_form(tab, each(Form.all))
  for figure in fields_in(tab) {
    tab.type(figure.label, figure.refused[0])
    use_other_controls(tab)
    expect tab.value(figure.label) == figure.refused[0]
    tab.click("Save")
    expect problems(tab) == [figure.allows] and tab.value(figure.label) == figure.refused[0]
    tab.type(figure.label, "2")
  }

  tab.click("Cancel")
  expect tab.is_disabled("Undo") and not tab.screen().contains("You had typed")
}

test "each figure in a form takes just what its refusal says" {
  set_time_limit(180s)
  tab = open_small()
  form = each(Form.new_part, Form.module, Form.fault)
  open_form(tab, form)
  for figure in fields_in(tab) {
    for text in figure.refused {
      enter(tab, figure.label, text)
      expect problems(tab) == [figure.allows] and tab.value(figure.label) == text
    }

    for text in figure.taken {
      enter(tab, figure.label, text)
      expect tab.count(css("dialog")) == 0
      open_form(tab, form)
    }
  }
}

test "a form shows and reads its figures as its reader writes numbers" {
  tab = open_blank_tab()
  tab.set_language("de")
  tab.visit("/")
  edit_item(tab, "Fuse")
  tab.click("Save")
  expect tab.count(css("dialog")) == 0 and tab.is_disabled("Undo")
  edit_item(tab, "Fuse")
  tab.type("Price", "1234,5")
  tab.click("Save")
  expect tab.texts(css(".item-row")).has("Fuse $1,234.50")
}

test "a form keeps its figures, typed or not, when another tab changes them" {
  tab = open_small()
  other = open_tab("/")
  for each_tab in [tab, other] { edit_item(each_tab, "Fuse") }
  tab.type("Minutes to replace", "7.5")
  other.type("Price", "9")
  other.type("Minutes to replace", "9")
  other.click("Save")
  wait(1s)
  tab.click("Save anyway")
  expect tab.value("Minutes to replace") == "7.5" and problems(tab) == [minutes]
  tab.type("Minutes to replace", "8")
  tab.click("Save anyway")
  expect tab.texts(css(".item-card dd"))[0] == "8 min · by hand"
  expect tab.texts(css(".item-row")).has("Fuse $2.00")
}
