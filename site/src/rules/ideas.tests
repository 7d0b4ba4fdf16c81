import ./fixtures { board, compressor, fuse, small_design }
import ./generated { FleetSeed, StockSeed, stocked_from }

test "an idea that saves money by leaving a fault unrepairable isn't offered" {
  // Nobody can replace the compressor by itself, or the whole unit.
  var design = small_design()
  design.factory.equip("Trolley", false)
  var item = design.assembly.item(compressor) else panic("it's listed")
  item.swapping.tools = ["Lathe"]
  edits.update_item(edit design, item)

  before = Analysis.of(design)
  trial = Trial.of(
    :move_out(item, design.assembly.items[4], design.assembly.items[0]),
    design,
    before,
  ) else panic("no price is fixed")
  expect trial.dollars == -3860.0 and trial.stranded == 1
  expect shortlist([trial], before).is_empty()
}

test "an idea moves a fixed price as any move does, and isn't tried if that's refused" {
  var design = small_design()
  (unit, box, part) = (design.assembly.items[0], design.assembly.items[1], design.assembly.items[3])
  idea = Idea.move_out(part, box, unit)
  edits.update_item(edit design, Item { ..box, price: 79.99, price_includes_contents: true })
  expect Trial.of(idea, design, Analysis.of(design)) is none
  edits.update_item(edit design, Item { ..box, price: 90, price_includes_contents: true })
  idea.apply(edit design)
  expect design.assembly.spare_prices == [890, 10, 2, 300, 200, 80]
}

fn trials_of(design: Design) -> List<Trial> {
  analysis = Analysis.of(design)
  ideas_for(design, analysis).filter_map(idea => Trial.of(idea, design, analysis))
}

test "each spare in a kit is tried with one more, one fewer and none, and each set pack cleared" {
  var design = small_design()
  (design.clinic.packs[fuse], design.factory.packs[board]) = (1, 5)
  expect trials_of(design)
      .filter(trial => trial.idea is :set_pack(_, _, _))
      .map(trial => trial.title)
    == [
      "Pack 7 of Box at the clinic",
      "Pack 5 of Box at the clinic",
      "Stock no Box at the clinic",
      "Pack 2 of Fuse at the clinic",
      "Stock no Fuse at the clinic",
      "Clear the clinic’s pack of Fuse",
      "Pack 4 of Circuit at the workshop",
      "Pack 2 of Circuit at the workshop",
      "Stock no Circuit at the workshop",
      "Clear the factory’s pack of Board",
    ]
}

test "no pack is tried that couldn't be typed" {
  expect packs_near(1_000_000) == [999_999, 0] and packs_near(1_000_001) == [1_000_000, 0]
  expect packs_near(101_700_000) == [0]
}

test "each idea is a different change, and does what it promises" (
  seed: FleetSeed,
  stock: StockSeed,
) {
  design = stocked_from(seed, stock)
  before = Analysis.of(design)
  var seen: List<Design> = [design]
  for trial in trials_of(design) {
    var changed = copy design
    trial.idea.apply(edit changed)
    expect not seen.has(changed)
    after = Analysis.of(changed)
    expect trial.days == after.days_without_cooling() - before.days_without_cooling()
    expect trial.dollars == after.dollars() - before.dollars()
    expect trial.stock_dollars == after.stock_dollars() - before.stock_dollars()
    if trial.idea is :set_pack(tier, id, some(_)) {
      expect before.repacked(changed, tier, id) == after
    }

    seen.push(changed)
  }
}

test "ideas go by faults rescued, then by cost, then by days" {
  any_trial = trials_of(small_design())[0]
  figures = [(0, -900.0000000001, -1.0), (0, -500.0, -30.0), (1, 70.0, 9.0), (0, -900.0, -2.0)]
  trials = figures.map(((rescued, dollars, days)) => Trial { ..any_trial, rescued, dollars, days })
  expect shortlist(trials, Analysis.of(small_design())).map(trial => trial.days)
    == [9.0, -2.0, -1.0, -30.0]
}
