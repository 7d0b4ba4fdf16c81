import ./fixtures { compressor, small_design }

test "an idea that saves money by leaving a fault unrepairable isn't offered" {
  // Nobody can replace the compressor by itself, or the whole unit.
  var design = small_design()
  design.factory.equip("Trolley", false)
  var item = design.assembly.item(compressor) else panic("it's listed")
  item.swapping.tools = ["Lathe"]
  edits.update_item(edit design, item)

  before = Analysis.of(design)
  trial =
    Trial.of(:move_out(item, design.assembly.items[4], design.assembly.items[0]), design, before)
  expect trial.dollars == -3860.0 and trial.stranded == 1
  expect shortlist([trial], before).is_empty()
}
