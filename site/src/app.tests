import test_tabs { BrowserTab, css, in_row, open_tab, wait }
import ./rules/assembly { Assembly, Item }
import ./rules/design { Design, Fault }
import ./rules/edits
import ./rules/fixtures { board, circuit, fridge, large_design, small_design }
import ./rules/study { Study }
import ./views/helpers {
  enter, first_totals, item_row, move_into, open_study, open_with, packing_list, show_fault,
  show_job, totals,
}

with test_tabs

test "a first visit shows the example, with a part, a module and a whole unit as remedies" {
  tab = open_tab("/")
  best = tab.texts(css(".remedy.best"))
  expect best.size == 11
  expect best[1] == "Fuse $19 · 6.3 hours"
  expect best[2] == "Controller $141 · 6.5 hours"
  expect best[10] == "Solar refrigerator $4,919 · 40.1 days"
  expect tab.texts(css(".spares:has([data-scale=unit])")) == ["Solar refrigerator"]
}

test "moving the example's fan into its cabinet gains 105 of its 395 days" {
  tab = open_tab("/")
  expect tab.texts(css(".amount"))[0] == "395"
  move_into(tab, "Fan", "Cabinet")
  expect tab.texts(css(".amount"))[0] == "290 −105"
}

test "the first session in README.md runs as it's shown" {
  tab = open_tab("/")
  expect totals(tab) == first_totals
  show_fault(tab, "Fan seizes")
  expect tab.texts(css(".remedy"))[12..15]
    == ["Unrepairable", "Fan $529 · 6.0 days", "Fan $3,320 · 40.0 days"]
  expect tab.has_text(css(".verdict"), "Cheapest at the district workshop")
  show_job(tab, "Fan seizes", "clinic")
  expect tab.texts(css(".obstacles li"))[0] == "Opening Cooling unit needs Wrench."

  tab.drag(item_row("Fan"), item_row("Cabinet"))
  expect tab.is_visible("“Flood damage” no longer reaches Fan.")
  expect tab.texts(css(".remedy.best"))[4] == "Fan $35 · 6.6 hours"
  expect tab.texts(css(".amount")) == ["290 −105", "$37,639 −$9,069", "$28,128 +$1,632"]

  tab.click("Spares")
  lines = packing_list(tab).lines().map(line => "{line}")
  expect tab.downloads()[0].name == "packing-list.csv"
  expect lines[0] == "Site,Spare,In each kit,Kits,Total to send,Price each (USD)"
  expect lines.has("Clinic,Fan,1,120,120,16.00")
}

test "no tab shows a gain or a loss when all that changed is whether a fault can be repaired" {
  // The workshop's torch is the only way to mend a seized compressor, and is no use otherwise.
  for has_torch in [true, false] {
    var design = small_design()
    design.factory.tools = Set()
    design.workshop.equip("Torch", has_torch)
    tab = open_with(design)
    tab.click("Sites")
    tab.click(in_row("District workshop", "Torch"))

    // Ideas is left out, since it doesn't compare with the baseline.
    for topic in ["Repairs", "Spares", "Compare", "Sites"] {
      tab.click(topic)
      expect tab.texts(css(".better, .worse")) == []
    }
  }
}

test "every tip on every tab is on something that the keyboard can reach" {
  // With no tools at the factory, sealing the unit leaves its faults with no repair.
  for tools in [small_design().factory.tools, Set<Text>()] {
    var design = small_design()
    design.factory.tools = tools
    tab = open_with(design)
    tab.click("Seal")
    for topic in ["Repairs", "Spares", "Compare", "Ideas", "Sites"] {
      tab.click(topic)
      expect tab.count(css(".amount [data-tip]")) == 3
      expect tab.texts(css(`[data-tip]:not(button):not([tabindex="0"])`)) == []
    }
  }
}

test "wherever items are chosen or packed, no two look alike" {
  // Two doors each have a hinge with two pins, and each of those items can fail.
  var items: List<Item> = [Item { id: 0, name: "Fridge", kind: :module }]
  for _ in 0..2 {
    for (level, name) in [(1, "Door"), (2, "Hinge"), (3, "Pin"), (3, "Pin")] {
      items.push(Item {
        id: items.size,
        name,
        level,
        kind: if level < 3 { :module } else { :part },
        price: 1,
      })
    }
  }

  faults = items[1..].map(item => Fault { id: item.id, name: "Worn", breaks: [item.id], rate: 1 })
  items.push(Item { id: items.size, name: "Lamp", level: 1 })
  assembly = Assembly.of(items) else panic("it's an outline")
  tab = open_with(Design { ..small_design(), assembly, faults })

  tab.click(item_row("Lamp"))
  holders = tab.texts(css(".holder option"))
  tab.click("Add fault")
  tab.type("What it breaks", "Pin")
  pins = tab.texts(css("dialog [role=option]"))
  tab.press("escape")
  tab.click("Cancel")
  tab.click("Spares")
  spares = tab.texts(css(".kit tbody tr > :first-child"))
  packed = packing_list(tab).lines()[1..].map(line => "{line}")
  expect [holders, pins, spares, packed].map(names => Set.of(names).size) == [5, 4, 8, 8]
}

// Returns what follows each "Twin" that has no number or module after it. The cutaway is left out,
// since it draws each item inside its module.
fn bare_twins(tab: BrowserTab) -> List<Text> {
  var shown = (tab.texts(css(".topic")) + tab.texts(css(".toast"))).join(" ")
  for drawing in tab.texts(css(".cutaway")) { shown = shown.replace(drawing, "") }
  endings = shown.split_text("Twin").list()[1..].map(rest => "{rest}")
  expect not endings.is_empty()
  endings.filter(rest => not rest.starts_with(" #") and not rest.starts_with(" in "))
}

test "no tab names an item without telling it from others of that name" {
  set_time_limit(120s)
  var baseline = small_design()
  edits.add_item(edit baseline, Item { id: 7, name: "Twin" }, fridge)
  for item in copy baseline.assembly.items[1..] {
    edits.update_item(edit baseline, Item { ..item, name: "Twin" })
  }

  // Each kind of change is made to one of them.
  baseline.factory.packs[7] = 2
  var design = copy baseline
  edits.set_pack(edit design, :workshop, circuit, 0)
  edits.update_item(edit design, Item {
    ..baseline.assembly.items[1],
    kind: :sealed_module,
    price: 9,
  })

  edits.move_item(edit design, board, circuit)
  edits.add_item(edit design, Item { id: 8, name: "Twin" }, circuit)
  edits.remove_item(edit design, 7)
  tab = open_study(Study { design, baseline })
  for fault in design.faults {
    for tier in ["clinic", "workshop", "factory"] {
      show_job(tab, fault.name, tier)
      expect bare_twins(tab) == []
    }
  }

  for topic in ["Spares", "Compare", "Ideas"] {
    tab.click(topic)
    wait(1s)
    expect bare_twins(tab) == []
  }

  idea =
    tab.texts(css("tbody b")).first_where(title => title.contains("Twin")) else panic("one helps")
  tab.click("Try it: {idea}")
  expect bare_twins(tab) == []
}

test "every tab fits a phone" {
  tab = open_tab("/")
  tab.resize(390, 800)
  for topic in ["Repairs", "Spares", "Compare", "Ideas", "Sites"] {
    tab.click(topic)
    expect not tab.overflows_horizontally(css("html"))
      and not tab.overflows_horizontally(css(".topic"))
  }
}

test "the last of 200 faults can be reached" {
  set_time_limit(120s)
  tab = open_with(large_design())
  tab.resize(1440, 900)
  expect tab.texts(css(".by-site span"))[0] == "400 clinic"
  tab.scroll_by(css(".faults"), 0.0, 20_000.0)
  show_fault(tab, "Fault 2010")
  expect tab.texts(css(".steps b")) == ["Fridge", "Module 20"]
}

test "a design that's 300 levels deep is drawn" {
  set_time_limit(120s)
  var design = small_design()
  rows = List.filled_by(300, row => Item {
    id: row,
    name: "M{row}",
    level: row,
    kind: :module,
    price: 1,
  })

  design.assembly = Assembly.of(rows) else panic("each module holds the next")
  design.faults[0].breaks = [299]
  tab = open_with(design)
  expect tab.count(css(".steps b")) == 300 and tab.count(css(".piece")) == 300
  expect tab.texts(css(".piece[data-action=replace]")) == ["M299"]
}

test "clicking and typing at random breaks nothing" {
  set_time_limit(120s)
  open_tab("/").run_random_steps(120)
}

test "on the narrowest phone, a large fleet's figures fit every tab and squeeze no kit's heading" {
  set_time_limit(120s)
  tab = open_tab("/")
  tab.resize(320, 800)
  for units in ["30000", "1000000"] {
    tab.click("Sites")
    enter(tab, "Refrigerators", units)
    for topic in ["Repairs", "Compare", "Ideas", "Sites", "Spares"] {
      tab.click(topic)
      expect not tab.overflows_horizontally(css("html, .topic, .panel"))
    }

    expect tab.bounding_boxes(css(".kit hgroup")).all(heading => heading.width >= 100.0)
  }
}
