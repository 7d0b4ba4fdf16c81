import test_tabs { css, open_tab }
import ../rules/fixtures { board, control_box, fuse, small_design, with_ticks }
import ./helpers { kit, open_small, open_with, rename, set_pack, show_fault, show_job }

with test_tabs

test "each fault has a remedy at each site, or is marked unrepairable" {
  tab = open_small()
  expect tab.texts(css(".fault-name")) == [
    "Fuse blows 40.0 a year",
    "Lightning 10.0 a year",
    "Seized 4.0 a year",
    "Display dims 20.0 a year",
  ]
  expect tab.texts(css(".remedy[data-tier=clinic]"))
    == ["Fuse $81 · 12.6 hours", "Box $179 · 12.4 hours", "Unrepairable", "Box $105 · stays cold"]
  expect tab.texts(css(".remedy[data-tier=workshop]")) == [
    "Fuse $639 · 4.0 days",
    "Fuse + Board $728 · 4.0 days",
    "Circuit $965 · 4.1 days",
    "Board $142 · stays cold",
  ]
  expect tab.texts(css(".remedy[data-tier=factory]")) == [
    "Fuse $4,761 · 30.0 days",
    "Box $4,850 · 30.0 days",
    "Circuit $5,163 · 30.1 days",
    "Box $527 · stays cold",
  ]
  expect tab.texts(css(".remedy.best small"))
    == ["$81 · 12.6 hours", "$179 · 12.4 hours", "$965 · 4.1 days", "$105 · stays cold"]
  expect tab.texts(css(".remedy.best .spares:has([data-scale=module])"))
    == ["Box", "Circuit", "Box"]
}

test "the job sheet lists each shared cover once, and adds up both ways" {
  tab = open_small()
  show_job(tab, "Lightning", "workshop")
  expect tab.texts(css(".verdict")) == ["Cheapest at the clinic, after 12.4 hours without cooling."]
  expect tab.texts(css(".steps li")) == [
    "Travel and wait 4.0 days $626.00",
    "Open Fridge 10 min · by hand $3.00",
    "Open Box 20 min · Screwdriver $6.00",
    "Replace Fuse 5 min · by hand $3.50",
    "Replace Board 30 min · Iron $89.00",
  ]
  expect tab.texts(css(".total")) == ["Total $727.50"]
  expect tab.texts(css(".charges div"))
    == ["Parts $82.00", "Labor $13.00", "Travel $50.00", "Downtime $582.50"]
}

test "a fault's name shows it at its cheapest site, and the sheet's buttons at the others" {
  tab = open_small()
  show_fault(tab, "Seized")
  expect tab.texts(css(".site-choice [aria-pressed=true]")) == ["Workshop $965"]
  tab.click("Factory $5,163")
  expect tab.texts(css(".total")) == ["Total $5,163.00"]
}

test "with no faults there's no job sheet" {
  var design = small_design()
  design.faults = []
  tab = open_with(design)
  expect tab.is_visible("No faults are listed yet.") and tab.count(css(".job-sheet")) == 0
}

test "the cutaway marks what's broken, opened, replaced and sealed" {
  tab = open_small()
  show_fault(tab, "Lightning")
  expect tab.texts(css(".tag.broken")) == ["Fuse", "Board"]
  expect tab.texts(css("[data-action=open] > .tag")) == ["Fridge"]
  expect tab.texts(css("[data-action=replace] > .tag")) == ["Box"]
  expect tab.texts(css("[data-kind=sealed_module] .tag")) == ["Circuit", "Compressor"]
  tab.click("Workshop $728")
  expect tab.texts(css("[data-action=open] > .tag")) == ["Fridge", "Box"]
  expect tab.texts(css("[data-action=replace] > .tag")) == ["Fuse", "Board"]
}

test "the sheet says why a module goes whole, and why a site can't repair at all" {
  tab = open_small()
  show_fault(tab, "Lightning")
  expect tab.texts(css(".why")) == ["Replacing Board needs Iron."]
  tab.click("Factory $4,850")
  expect tab.texts(css(".why")) == ["That’s cheaper than working inside it."]
  show_fault(tab, "Seized")
  expect tab.texts(css(".why")) == ["Circuit is sealed."]
  tab.click("Clinic Can’t")
  expect tab.texts(css(".obstacles li"))
    == ["Circuit is sealed.", "Replacing Circuit needs Torch.", "Replacing Fridge needs Trolley."]
}

test "a ticked part's step says why it's there, unless the fault breaks it" {
  tab = open_with(with_ticks(small_design(), [fuse]))
  show_job(tab, "Display dims", "workshop")
  expect tab.texts(css(".steps [data-action=replace]")) == [
    "Replace Fuse 5 min · by hand Opening Box uses it up. $3.00",
    "Replace Board 30 min · Iron $86.00",
  ]
  expect tab.texts(css("[data-action=replace] > .tag")) == ["Fuse", "Board"]
  expect tab.texts(css(".tag.broken")) == ["Board"]
  show_fault(tab, "Fuse blows")
  expect tab.texts(css(".steps b")) == ["Fridge", "Box", "Fuse"] and tab.count(css(".why")) == 0
}

test "the sheet says when a ticked part is why a module goes whole, or nothing can" {
  var design = with_ticks(small_design(), [board])
  (design.workshop.packs[board], design.workshop.packs[control_box]) = (0, 0)
  design.workshop.equip("Screwdriver", false)
  design.factory.packs[board] = 0
  tab = open_with(design)
  expect tab.texts(css(".why")) == ["Opening Box uses up Board. Replacing Board needs Iron."]
  show_job(tab, "Fuse blows", "workshop")
  expect tab.texts(css(".obstacles li")) == [
    "Opening Box needs Screwdriver.",
    "Opening Box uses up Board. Board is not stocked here.",
    "Box is not stocked here.",
    "Replacing Fridge needs Trolley.",
  ]
  show_job(tab, "Lightning", "factory")
  expect tab.texts(css(".why")) == ["Board is not stocked here."]
}

test "the bill's bar is divided as the bill is" {
  tab = open_small()
  show_fault(tab, "Seized")
  whole = tab.bounding_boxes(css(".shares"))[0].width
  shares = tab.bounding_boxes(css(".shares i")).map(part => (part.width / whole).to_fixed(2))
  expect shares == ["0.31", "0.03", "0.05", "0.61"]
}

test "two parts of one name are told apart in their remedies" {
  tab = open_tab("/")
  rename(tab, "Sensor", "Fan")
  remedies = tab.texts(css(".remedy[data-tier=workshop]"))
  expect remedies[4].starts_with("Fan in Cooling unit $529 ")
  expect remedies[8].starts_with("Fan in Cabinet $518 ")
  expect remedies[1].starts_with("Fuse $")
  show_job(tab, "Fan seizes", "workshop")
  expect tab.texts(css(".steps b")) == ["Solar refrigerator", "Cooling unit", "Fan in Cooling unit"]
}

test "the job sheet says when a pack of 0 is why a module goes whole, or nothing can" {
  tab = open_small()
  tab.click("Spares")
  set_pack(tab, "Fuse", "clinic", "0")
  expect kit(tab, "clinic")[1] == "Fuse set was 8 0 $2.00 0 0 Never replaced here"
  tab.click("Repairs")
  expect tab.texts(css(".why")) == ["Fuse is not stocked here."]
  tab.click("Spares")
  set_pack(tab, "Box", "clinic", "0")
  tab.click("Repairs")
  show_job(tab, "Fuse blows", "clinic")
  expect tab.texts(css(".obstacles li"))
    == ["Fuse is not stocked here.", "Box is not stocked here.", "Replacing Fridge needs Trolley."]
}
