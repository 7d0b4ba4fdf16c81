import test_tabs { css, in_row, role, wait }
import ../example
import ../rules/fixtures
import ./helpers { item_row, open_small }

with test_tabs

test "the totals follow a regrouping, and say how far they've moved" {
  tab = open_small()
  expect tab.texts(css(".amount")) == ["42.5", "$10,980", "$8,080"]
  expect tab.texts(css(".by-site span")) == ["70.0 clinic", "4.0 workshop", "0 factory"]
  whole = tab.bounding_boxes(css(".bar"))[0].width
  expect tab.bounding_boxes(css(".bar i"))[..2].map(part => (part.width / whole).to_fixed(2))
    == ["0.95", "0.05"]

  // Four repairs of $965 and 4.09 days become four of $282 and 0.53 days. Ten clinics each stock
  // two compressors, in place of two workshops' three circuits.
  tab.click(item_row("Compressor"))
  tab.type("Inside", "Fridge")
  expect tab.texts(css(".amount")) == ["28.3 −14.2", "$8,248 −$2,732", "$10,280 +$2,200"]
  expect tab.texts(css(".by-site span")) == ["74.0 clinic", "0 workshop", "0 factory"]
}

test "a change that leaves a fault with no repair isn't shown as a saving" {
  var design = fixtures.small_design()
  design.factory.tools = Set()
  tab = helpers.open_with(design)
  tab.click("Seal")
  expect tab.texts(css(".amount")) == ["0 Can’t compare", "$0 Can’t compare", "$0 Can’t compare"]
  expect tab.has_text(
    css(".totals .alert"),
    "No site can repair “Fuse blows”, “Lightning”, “Seized” and “Display dims”",
  )
}

test "the keyboard alone can show the baseline's figure" {
  tab = open_small()
  tab.click("Seal")
  tab.press_in("File", "tab")
  wait(1s)
  expect tab.texts(role(:tooltip)) == ["The baseline has 42.5."]
}

test "a fault that never happens leaves the totals whole, though no site can repair it" {
  tab = helpers.open_with(example.older_refrigerator())
  tab.click("Sites")
  tab.click(in_row("Factory", "Hoist"))
  expect tab.has_text(css(".totals .alert"), "incomplete")
  expect tab.texts(css(".amount > span")) == List.filled(3, "Can’t compare")

  tab.click("Repairs")
  tab.click(in_row("Flood damage", css(".fault-name")))
  tab.click("Edit fault")
  tab.type("Times a year", "0")
  tab.click("Save")
  expect tab.texts(css(".remedy"))[30..] == List.filled(3, "Unrepairable")
  expect tab.texts(css(".amount")) == ["298 −24.1", "$34,086 −$2,951", "$24,972 −$1,524"]
  expect tab.count(css(".totals .alert")) == 0
  tab.click("Compare")
  expect tab.texts(css(".losses li"))
    .has("Flood damage Solar refrigerator at the factory → No site can repair it 0 −24.1 was 24.1")
}
