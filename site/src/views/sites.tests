import test_tabs { css, in_row }
import ../rules/fixtures { small_design }
import ./helpers { clinic_remedies, enter, open_small, open_with, totals }

with test_tabs

test "a tool for the clinic changes its remedies, and taking it back is no change" {
  tab = open_small()
  tab.click("Sites")
  for _ in 0..2 { tab.click(in_row("District workshop", "Screwdriver")) }
  expect tab.texts(css(".amount")) == ["42.5", "$10,980", "$8,080"]
  tab.click(in_row("Clinic", "Iron"))
  tab.click("Repairs")
  expect clinic_remedies(tab) == ["Fuse", "Fuse + Board", "Unrepairable", "Board"]
}

test "each of a site's figures reaches the totals" {
  tab = open_small()
  tab.click("Sites")
  for (field, text) in [
    ("Travel cost", "150"), ("Travel and wait", "2"), ("Labor", "18"), ("Restocked every", "12"),
    ("How many", "1"),
  ] {
    enter(tab, in_row("District workshop", field), text)
  }

  // Each of four repairs is two days shorter and $175 cheaper, and one workshop keeps 8 circuits.
  expect tab.texts(css(".amount")) == ["34.5 −8.0", "$10,280 −$700", "$8,680 +$600"]
}

test "each of the fleet's figures reaches the totals" {
  tab = open_small()
  tab.click("Sites")
  enter(tab, "Refrigerators", "400")
  enter(tab, "A day without cooling", "0")
  enter(tab, "Stock confidence", "50")

  // That's 80 × $5.50, 60 × $104.50 and 8 × $376, and each site stocks just what it expects to use.
  expect totals(tab) == ["85.0", "$9,718", "$7,480"]
}

test "a site's rush orders and the holding cost reach the totals" {
  tab = open_small()
  tab.click("Sites")

  // A workshop expects one call for its three circuits, so 2.33% of four repairs wait 100 days.
  enter(tab, in_row("District workshop", "A rush order takes"), "100")
  enter(tab, "Holding cost", "10")
  expect tab.texts(css(".amount")) == ["51.8 +9.3", "$13,132 +$2,152", "$8,080 No change"]
  expect tab.texts(css(".parts"))
    == ["9.3 of them waiting for spares", "$10,980 repairs + $1,344 waiting + $808 holding"]
  tab.click("Compare")
  expect tab.texts(css(".losses li"))[0] == "Seized Circuit at the workshop 25.7 +9.3 was 16.4"
  for _ in 0..2 { tab.click("Undo") }
  expect tab.texts(css(".amount")) == ["42.5", "$10,980", "$8,080"]
}

test "every tool that a site has is shown and keeps its spelling, even if nothing needs it" {
  // The bits of a tool's number say which sites have it, and no item needs any of these.
  var design = small_design()
  names = List.filled_by(7, at => "Tool {at + 1}")
  for at, name in names {
    for tier in Tier.all {
      design.site(tier).equip(name, ((at + 1) >> Int(tier)) % 2 == 1)
    }
  }

  tab = open_with(design)
  tab.click("Sites")
  for tool in names + ["Iron", "Screwdriver", "Torch", "Trolley"] {
    for tier in Tier.all {
      expect tab.is_checked(in_row(tier.label, tool)) == design.site(tier).tools.has(tool)
    }
  }

  tab.click("Edit item")
  tab.type("Tools to open", names.join(",").lower_ascii() + ",")
  tab.click("Save")
  expect tab.texts(css(".item-card dd"))[1] == "10 min · {names.join(", ")}"
}
