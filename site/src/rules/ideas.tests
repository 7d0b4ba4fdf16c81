import ./fixtures { compressor, small_design }

test "an idea that saves money by leaving a fault unrepairable isn't offered" {
  // Nobody can replace the compressor by itself, or the whole unit.
  var design = small_design()
  design.factory.equip("Trolley", false)
  var item = design.assembly.item(compressor) else panic("it's listed")
  item.swapping.tools = ["Lathe"]
  edits.update_item(edit design, item)

  before = Analysis.of(design)
  trial = Trial.of(
    :move_out(item, design.assembly.items[4], design.assembly.items[0]),
    design,
    before,
  ) else panic("no price is fixed")
  expect trial.dollars == -3860.0 and trial.stranded == 1
  expect shortlist([trial], before).is_empty()
}

test "an idea moves a fixed price as any move does, and isn't tried if that's refused" {
  var design = small_design()
  (unit, box, part) = (design.assembly.items[0], design.assembly.items[1], design.assembly.items[3])
  idea = Idea.move_out(part, box, unit)
  edits.update_item(edit design, Item { ..box, price: 79.99, price_includes_contents: true })
  expect Trial.of(idea, design, Analysis.of(design)) is none
  edits.update_item(edit design, Item { ..box, price: 90, price_includes_contents: true })
  idea.apply(edit design)
  expect design.assembly.spare_prices == [890, 10, 2, 300, 200, 80]
}
