import test_tabs { BrowserTab, css, in_row, open_blank_tab, open_tab }
import ./helpers { enter, first_totals, open_small, problems, rename, set_pack, totals }

with test_tabs

fn refusals(tab: BrowserTab) -> List<Text> { tab.texts(css(".refusal > span")) }

test "a refused pack or holding cost changes nothing, and the page says what each takes" {
  tab = open_tab("/")
  tab.click("Spares")
  set_pack(tab, "Fuse", "clinic", "1.5")
  tab.click("Sites")
  enter(tab, "Holding cost", "101")
  expect refusals(tab) == [
    "Pack of Fuse at the clinic: Enter a whole number from 0 to 1,000,000.",
    "Holding cost: Enter a whole percentage from 0 to 100.",
  ]
  expect not tab.screen().contains("isn't valid")
  expect totals(tab) == first_totals and tab.is_disabled("Undo")
  tab.click(css(".refusals > :first-child button"))
  expect refusals(tab).size == 1
}

// Each field's label, what it says that it allows, its two limits, and entries just beyond those.
const limits: List<(Text, Text, List<Text>, List<Text>)> = [
  (
    "Travel cost",
    "an amount from 0 to 1,000,000, in dollars and cents",
    ["0", "1,000,000"],
    ["-0.01", "1000000.01", "0.125"],
  ),
  (
    "Travel and wait",
    "from 0 to 1,000 days, with up to two decimal places",
    ["0", "1,000"],
    ["-0.01", "1000.01", "0.125"],
  ),
  (
    "Labor",
    "an amount from 0 to 1,000,000, in dollars and cents",
    ["0", "1,000,000"],
    ["-0.01", "1000000.01"],
  ),
  ("Restocked every", "whole months, from 1 to 120", ["1", "120"], ["0", "121", "1.5"]),
  (
    "A rush order takes",
    "from 0 to 1,000 days, with up to two decimal places",
    ["1,000", "0"],
    ["-0.01", "1000.01"],
  ),
  ("How many", "a whole number from 1 to 1,000,000", ["1", "1,000,000"], ["0", "1000001", "lots"]),
  ("Refrigerators", "a whole number from 1 to 1,000,000", ["1,000,000", "1"], ["0", "1000001"]),
  (
    "A day without cooling",
    "an amount from 0 to 1,000,000, in dollars and cents",
    ["0", "1,000,000"],
    ["-0.01", "1000000.01"],
  ),
  ("Stock confidence", "a whole percentage from 50 to 99", ["50", "99"], ["49", "100"]),
  ("Holding cost", "a whole percentage from 0 to 100", ["100", "0"], ["-1", "101", "2.5"]),
]

test "each figure under Sites takes just what its refusal says" {
  set_time_limit(120s)
  tab = open_small()
  tab.click("Sites")
  expect tab.count(css(".fields input")) == 3 * 6 + 4
  for at, (label, allows, taken, refused) in limits {
    field = if at < 6 { in_row("District workshop", label) } else { label }
    for text in refused + taken {
      saved = tab.stored(:local, "study")
      enter(tab, field, text)
      if taken.has(text) {
        expect refusals(tab).is_empty() and tab.stored(:local, "study") != saved
      } else {
        expect refusals(tab) == ["{label}: Enter {allows}."]
        expect tab.stored(:local, "study") == saved
      }
    }
  }

  expect tab.count(css(".toast")) == 0
}

test "a figure that's left empty is put back, and the page says what it allows" {
  tab = open_small()
  tab.click("Sites")
  tab.type("Stock confidence", "")
  tab.press("tab")
  expect tab.has_text(css(".toast"), "Stock confidence: Enter a whole percentage from 50 to 99.")
  expect tab.value("Stock confidence") == "95" and tab.is_disabled("Undo")
}

test "a figure is still read as its reader writes numbers" {
  tab = open_blank_tab()
  tab.set_language("fr")
  tab.visit("/")
  tab.click("Sites")
  enter(tab, "A day without cooling", "1,5")
  expect tab.stored(:local, "study")?.contains(`"downtime_cost":1.50`) == true
}

test "a pack that's refused as it's left is named in full, whatever its item is called" {
  tab = open_small()
  rename(tab, "Fuse", "Labor: 5 A")
  tab.click("Spares")
  tab.type("Pack of Labor: 5 A at the clinic", "-1")
  tab.click("Sites")
  expect refusals(tab)
    == ["Pack of Labor: 5 A at the clinic: Enter a whole number from 0 to 1,000,000."]
}

test "the form for another pack says what it allows, and stays open" {
  tab = open_small()
  tab.click("Spares")
  tab.click("Set another pack at the clinic")
  tab.type("Item", "Board")
  for text in ["1.5", "-1", "1000001", ""] {
    tab.type("How many", text)
    tab.click("Save")
    expect problems(tab) == ["Enter a whole number from 0 to 1,000,000."]
  }

  tab.type("How many", "1,000")
  tab.click("Save")
  expect tab.value("Pack of Board at the clinic") == "1000"
}
