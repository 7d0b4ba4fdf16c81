import ./edits
import ./fixtures { board, circuit, compressor, control_box, fridge, small_design }

test "each kind of change is named, but not a module's contents when it moves" {
  var design = small_design()
  expect between(small_design(), design).is_empty()

  edits.update_item(edit design, Item { ..small_design().assembly.items[4], kind: :module })
  edits.move_item(edit design, control_box, circuit)
  edits.update_item(edit design, Item { id: board, name: "Card" })
  edits.add_item(edit design, Item { id: 7, name: "Lamp" }, fridge)
  edits.remove_item(edit design, compressor)
  design.faults[0].rate = 1
  design.clinic.equip("Iron", true)
  design.factory.equip("Iron", false)
  (design.workshop.count, design.fleet.units) = (3, 9)
  expect between(small_design(), design) == [
    "Unsealed Circuit",
    "Moved Box from Fridge to Circuit",
    "Edited Card",
    "Added Lamp",
    "Removed Compressor",
    "Edited the fault “Fuse blows”",
    "Removed the fault “Seized”",
    "Added Iron to the clinic’s tools",
    "Changed the workshop’s figures",
    "Took Iron from the factory’s tools",
    "Changed the fleet’s figures",
  ]
}

test "a new order alone is still a change" {
  var design = small_design()
  edits.move_item(edit design, control_box, fridge)
  expect between(small_design(), design) == ["Changed the order of the rows"]
}
