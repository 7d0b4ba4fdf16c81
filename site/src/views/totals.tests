import test_tabs { BrowserTab, css, in_row, open_tab, role, wait }
import ../example
import ../rules/design { Design, Tier }
import ../rules/fixtures
import ../rules/study { Study }
import ./helpers {
  edit_fault, enter, first_totals, item_row, move_into, open_small, open_study, open_with, totals,
}

with test_tabs

test "the totals follow a regrouping, and say how far they've moved" {
  tab = open_small()
  expect tab.texts(css(".amount")) == ["42.5", "$10,980", "$8,080"]
  expect tab.texts(css(".by-site span")) == ["70.0 clinic", "4.0 workshop", "0 factory"]
  whole = tab.bounding_boxes(css(".bar"))[0].width
  expect tab.bounding_boxes(css(".bar i"))[..2].map(part => (part.width / whole).to_fixed(2))
    == ["0.95", "0.05"]

  // Four repairs of $965 and 4.09 days become four of $282 and 0.53 days. Ten clinics each stock
  // two compressors, in place of two workshops' three circuits.
  move_into(tab, "Compressor", "Fridge")
  expect tab.texts(css(".amount")) == ["28.3 −14.2", "$8,248 −$2,732", "$10,280 +$2,200"]
  expect tab.texts(css(".by-site span")) == ["74.0 clinic", "0 workshop", "0 factory"]
}

test "a change that leaves a fault with no repair isn't shown as a saving" {
  var design = fixtures.small_design()
  design.factory.tools = Set()
  tab = open_with(design)
  tab.click("Seal")
  expect tab.texts(css(".amount")) == ["0 Can’t compare", "$0 Can’t compare", "$0 Can’t compare"]
  expect tab.has_text(
    css(".totals .alert"),
    "No site can repair “Fuse blows”, “Lightning”, “Seized” and “Display dims”",
  )
}

test "more than four faults with no repair are counted, and not named" {
  tab = open_tab("/")
  tab.click("Sites")
  tab.click(in_row("Factory", "Hoist"))
  tab.click(item_row("Cooling unit"))
  tab.click("Seal")
  expect tab.texts(css(".totals .alert"))
    == ["No site can repair 5 of the faults, so the days, cost and spares above are incomplete."]
  expect tab.texts(css(".amount"))
    == ["153 Can’t compare", "$18,887 Can’t compare", "$18,204 Can’t compare"]
}

test "the keyboard alone can show the baseline's figure" {
  tab = open_small()
  tab.click("Seal")
  tab.press_in("File", "tab")
  wait(1s)
  expect tab.texts(role(:tooltip)) == ["The baseline has 42.5."]
}

test "a fault that never happens leaves the totals whole, though no site can repair it" {
  tab = open_with(example.older_refrigerator())
  tab.click("Sites")
  tab.click(in_row("Factory", "Hoist"))
  expect tab.has_text(css(".totals .alert"), "incomplete")
  expect tab.texts(css(".amount > span")) == List.filled(3, "Can’t compare")

  tab.click("Repairs")
  edit_fault(tab, "Flood damage")
  tab.type("Times a year", "0")
  tab.click("Save")
  expect tab.texts(css(".remedy"))[30..] == List.filled(3, "Unrepairable")
  expect tab.texts(css(".amount")) == ["298 −24.1", "$34,086 −$2,951", "$24,972 −$1,524"]
  expect tab.count(css(".totals .alert")) == 0
  tab.click("Compare")
  expect tab.texts(css(".losses li"))
    .has("Flood damage Solar refrigerator at the factory → No site can repair it 0 −24.1 was 24.1")
}

// Each total, and each change beside one, is on one line inside its card, on a page that fits.
fn expect_whole_totals(tab: BrowserTab, width: Int) {
  tab.resize(width, 800)
  for (figures, line_height) in [(".amount > b", 32.0), (".amount > span", 24.0)] {
    if tab.count(css(figures)) == 0 { continue }
    cards = tab.bounding_boxes(css(".tile"))
    for at, figure in tab.bounding_boxes(css(figures)) {
      expect figure.height <= line_height
      expect cards[at].x < figure.x and figure.x + figure.width < cards[at].x + cards[at].width
    }
  }

  expect not tab.overflows_horizontally(css("html, .totals, .tile, .amount, .amount > *"))
}

test "the example's totals are whole in any window, and so are those of 30,000 refrigerators" {
  set_time_limit(120s)
  tab = open_tab("/")
  widths = [320, 360, 900, 1024, 1440]
  expect totals(tab) == first_totals
  for width in widths { expect_whole_totals(tab, width) }
  tab.click("Sites")
  enter(tab, "Refrigerators", "30000")
  expect totals(tab) == ["32,602", "$3,898,016", "$848,737"]
  expect tab.texts(css(".amount > span"))[1] == "+$3,851,308"
  for width in widths { expect_whole_totals(tab, width) }
}

// Each of its totals has nine digits for a million refrigerators, and one fewer for each tenth.
fn costly_design(units: Int) -> Design {
  var design = fixtures.small_design()
  for tier in Tier.all {
    design.site(tier).travel_days = 1000
    design.site(tier).travel_cost = 2000
  }

  (design.fleet.units, design.fleet.downtime_cost) = (units, 0)
  (design.clinic.count, design.clinic.packs[fixtures.fuse]) = (400, units)
  design
}

test "totals of up to nine digits, and their changes either way, are whole from 320 pixels up" {
  set_time_limit(180s)
  (now, before, size) =
    each((1_000_000, 1, 11), (10_000, 1, 9), (1000, 1_000_000, 7), (0, 1_000_000, 1))
  var design = costly_design(max(1, now))
  if now == 0 { design.faults = [] }
  tab = open_study(Study { design, baseline: costly_design(before) })
  expect totals(tab).map(total => total.size) == [size, size + 1, size + 1]
  expect tab.count(css(".amount .better, .amount .worse")) == 3

  // The layout changes after 704 pixels, and the outline comes alongside at 896.
  for width in [
    320, 360, 420, 500, 600, 704, 705, 800, 895, 896, 960, 1024, 1150, 1280, 1440, 1920,
  ] {
    expect_whole_totals(tab, width)
  }
}

test "a total that's too long for any card still leaves the page no wider than a phone" {
  var design = costly_design(1_000_000)
  design.fleet.downtime_cost = 1_000_000
  tab = open_study(Study { design, baseline: costly_design(1) })
  tab.resize(320, 800)
  expect totals(tab)[1].size > 18 and not tab.overflows_horizontally(css("html, .totals, .tile"))
}
