import ./edits
import ./fixtures {
  board, circuit, compressor, control_box, fridge, fuse, small_design, with_ticks,
}
import ./generated { FleetSeed, StockSeed, covers_of, fleet_from, stocked_from }

test "each kind of change is named, but not a module's contents when it moves" {
  var design = small_design()
  expect between(small_design(), design).is_empty()

  edits.update_item(edit design, Item { ..small_design().assembly.items[4], kind: :module })
  edits.move_item(edit design, control_box, circuit)
  edits.update_item(edit design, Item { id: board, name: "Card" })
  edits.add_item(edit design, Item { id: 7, name: "Lamp" }, fridge)
  edits.remove_item(edit design, compressor)
  design.faults[0].rate = 1
  design.clinic.equip("Iron", true)
  design.factory.equip("Iron", false)
  (design.workshop.count, design.fleet.units) = (3, 9)
  expect between(small_design(), design) == [
    "Unsealed Circuit",
    "Moved Box from Fridge to Circuit",
    "Edited Card",
    "Added Lamp",
    "Removed Compressor",
    "Edited the fault “Fuse blows”",
    "Removed the fault “Seized”",
    "Added Iron to the clinic’s tools",
    "Changed the workshop’s figures",
    "Took Iron from the factory’s tools",
    "Changed the fleet’s figures",
  ]
}

test "a fixed price that follows a move isn't called an edit" {
  var baseline = small_design()
  module = Item { ..baseline.assembly.items[4], price_includes_contents: true }
  edits.update_item(edit baseline, module)
  var moved = copy baseline, edited = copy baseline
  edits.move_item(edit moved, board, circuit)
  expect between(baseline, moved) == [
    "The fixed price of Circuit went from $100.00 to $180.00",
    "Moved Board from Box to Circuit",
  ]

  edits.update_item(edit edited, Item { ..module, price: 180 })
  expect between(baseline, edited) == ["Edited Circuit"]
}

test "packs, rush orders and the holding cost are listed with their old and new values" {
  var baseline = small_design()
  (baseline.clinic.packs[fuse], baseline.workshop.packs[board]) = (2, 0)
  (baseline.clinic.packs[board], baseline.factory.packs[fridge]) = (4, 7)
  var design = copy baseline
  edits.set_pack(edit design, :clinic, fuse, 1000)
  edits.set_pack(edit design, :clinic, circuit, 0)
  edits.set_pack(edit design, :workshop, board, none)
  (design.factory.rush_days, design.fleet.holding_percent) = (2.25, 15)
  expect between(baseline, design) == [
    "The clinic’s pack of Fuse went from 2 to 1,000",
    "The clinic’s pack of Circuit went from automatic to 0",
    "The workshop’s pack of Board went from 0 to automatic",
    "The factory’s rush orders went from 0 days to 2.25 days",
    "The holding cost went from 0% to 15%",
  ]
}

test "a pack that went with its item isn't said to be automatic" {
  var baseline = small_design()
  baseline.clinic.packs[control_box] = 4
  var design = copy baseline
  edits.ungroup(edit design, control_box)
  expect between(baseline, design)[2..]
    == ["Removed Box", "Removed the clinic’s pack of Box, which was 4"]
}

test "a new order alone is still a change" {
  var design = small_design()
  edits.move_item(edit design, control_box, fridge)
  expect between(small_design(), design) == ["Changed the order of the rows"]
}

fn is_reached(design: Design, fault: Fault, id: Int) -> Bool {
  row = design.assembly.row_of(id) else panic("a move keeps every item")
  (covers_of(design.assembly, row) + [row]).any(
    outer => fault.breaks.has(design.assembly.items[outer].id)
  )
}

test "each move is listed with just the faults that it escaped or met" (
  seed: FleetSeed,
  moves: [(u8, u8); 4],
) {
  baseline = fleet_from(seed)
  size = baseline.assembly.items.size
  var design = copy baseline
  for (id, into) in moves {
    edits.move_item(edit design, id % size, into % size) catch _ { continue }
  }

  for item in baseline.assembly.items {
    line = between(baseline, design).first_where(each => each.starts_with("Moved {item.name} "))
      else continue
    for fault in baseline.faults {
      (was, now) = (is_reached(baseline, fault, item.id), is_reached(design, fault, item.id))
      mentions = line.split('.').list().filter(sentence => sentence.contains("“{fault.name}”"))
      expect mentions.size == (if was == now { 0 } else { 1 })
      expect mentions.all(
        sentence => sentence.contains(if now { "now reach" } else { "no longer" })
      )
    }
  }
}

test "a move can escape some faults and meet others" {
  var baseline = small_design()
  (baseline.faults[0].breaks, baseline.faults[1].breaks) = ([control_box], [control_box])
  baseline.faults[2].breaks = [circuit]
  var design = copy baseline
  edits.move_item(edit design, board, circuit)
  expect of_reach(baseline, design)
    == ["“Fuse blows” and “Lightning” no longer reach Board.", "“Seized” now reaches Board."]
}

test "a fault that still reaches a moved item, by another way, isn't named" {
  var baseline = small_design()
  baseline.faults[2].breaks = [circuit]
  var design = copy baseline
  edits.ungroup(edit design, circuit)
  expect between(baseline, design)[0] == "Moved Compressor from Circuit to Fridge"
  expect of_reach(baseline, design) == []
}

test "a fault that a move escaped goes by the name that it has now" {
  var baseline = small_design()
  baseline.faults[2].breaks = [circuit]
  var design = copy baseline
  edits.move_item(edit design, compressor, fridge)
  design.faults[2].name = "Leaks"
  expect between(baseline, design)[0]
    == "Moved Compressor from Circuit to Fridge. “Leaks” no longer reaches it."
}

test "a fault that's added or deleted is named only if the move matters to it" {
  var design = small_design()
  edits.move_item(edit design, board, circuit)
  edits.remove_fault(edit design, 14)
  edits.put_fault(edit design, Fault { id: 21, name: "Cracks", breaks: [board], rate: 1 })
  edits.put_fault(edit design, Fault { id: 22, name: "Leaks", breaks: [circuit], rate: 1 })
  expect between(small_design(), design)[0]
    == "Moved Board from Box to Circuit. “Leaks” now reaches it."
}

// A file's baseline can be any design at all, and not just one that the page's edits lead from.
test "any two designs can be compared" (
  first: FleetSeed,
  second: FleetSeed,
  stocks: (StockSeed, StockSeed),
) {
  for baseline in [fleet_from(first), stocked_from(first, stocks.0)] {
    for design in [
      fleet_from(second),
      stocked_from(second, stocks.1),
      stocked_from(first, stocks.1),
    ] {
      expect between(baseline, design).is_empty() == (baseline == design)
    }
  }
}

test "a part that a file has made into a module isn't said to be unsealed" {
  var design = small_design()
  edits.update_item(edit design, Item { ..design.assembly.items[3], kind: :module })
  expect between(small_design(), design) == ["Edited Board"]
}

test "a tick that's gained or lost is named, and isn't called an edit or hidden by one" {
  baseline = with_ticks(small_design(), [fuse])
  var design = with_ticks(small_design(), [board, compressor])
  edits.update_item(edit design, Item { ..design.assembly.items[5], price: 1 })
  edits.add_item(edit design, Item { id: 7, name: "Board", used_up_by_opening: true }, circuit)
  expect between(baseline, design) == [
    "Fuse is no longer replaced whenever its module is opened",
    "Board in Box is now replaced whenever its module is opened",
    "Compressor is now replaced whenever its module is opened",
    "Edited Compressor",
    "Added Board in Circuit",
    "Board in Circuit is now replaced whenever its module is opened",
  ]
}

test "a ticked part can be compared with a module that has its id in a file" {
  ticked = with_ticks(small_design(), [board])
  var design = small_design()
  edits.update_item(edit design, Item { ..design.assembly.items[3], kind: :module })
  expect between(design, ticked)
    == ["Board is now replaced whenever its module is opened", "Edited Board"]
  expect between(ticked, design)
    == ["Board is no longer replaced whenever its module is opened", "Edited Board"]
}
