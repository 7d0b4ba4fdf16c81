import ./fixtures { board, fuse, small_design, with_ticks }
import ./generated { PackSeeds, RowSeed, covers_of, design_from, variants_of }

fn repair_of(fault_name: Str, tier: Tier) -> Repair? {
  design = small_design()
  fault = design.faults.first_where(each => each.name == fault_name) else panic("it's listed")
  Job(design, fault, tier).cheapest_repair()
}

fn outline_of(repair: Repair) -> List<Text> {
  items = small_design().assembly.items
  repair.steps.map(step => "{step.action.name} {items[step.row].name}")
}

test "a fuse is replaced by itself, and the bill has the wait and the work" {
  repair = repair_of("Fuse blows", :clinic) else panic("the clinic has a screwdriver")
  expect outline_of(repair) == ["open Fridge", "open Box", "replace Fuse"]
  expect repair.bill() == Bill { parts: 200, labor: 350, travel: 0, downtime: 7200 + 350 }
  expect repair.cost() == 8100
  expect repair.days_without_cooling == 0.5 + 35.0 / 1440.0
}

test "two parts behind the same covers pay for them once" {
  repair = repair_of("Lightning", :workshop) else panic("the workshop has an iron")
  expect outline_of(repair) == ["open Fridge", "open Box", "replace Fuse", "replace Board"]
  expect repair.bill() == Bill { parts: 8200, labor: 1300, travel: 5000, downtime: 57600 + 650 }
}

test "the module is replaced where a tool is missing, or where labor is dear" {
  for tier in [Tier.clinic, :factory] {
    expect repair_of("Lightning", tier).map(outline_of) == ["open Fridge", "replace Box"]
  }
}

test "a sealed module is replaced whole, or not at all" {
  expect repair_of("Seized", :clinic) is none
  expect repair_of("Seized", :factory).map(outline_of) == ["open Fridge", "replace Circuit"]
}

test "a fault that leaves the cooling on has no downtime" {
  repair = repair_of("Display dims", :workshop) else panic("the workshop has an iron")
  expect repair.bill() == Bill { parts: 8000, labor: 1200, travel: 5000, downtime: 0 }
  expect repair.days_without_cooling == 0.0
}

fn ticked_repair(ids: [Int], fault: Size, tier: Tier) -> Repair? {
  design = with_ticks(small_design(), ids)
  Job(design, design.faults[fault], tier).cheapest_repair()
}

test "a ticked part is on the bill and in the days, and is replaced once if it's broken too" {
  repair = ticked_repair([board], 0, :workshop) else panic("the workshop has an iron")
  expect outline_of(repair) == ["open Fridge", "open Box", "replace Fuse", "replace Board"]
  expect repair.bill() == Bill { parts: 8200, labor: 1300, travel: 5000, downtime: 57600 + 650 }
  expect repair.days_without_cooling == 4.0 + 65.0 / 1440.0
  expect ticked_repair([fuse, board], 1, :workshop) == repair_of("Lightning", :workshop)
}

test "a module goes whole where its ticked part needs a missing tool, or makes opening dearer" {
  for tier in [Tier.clinic, :factory] {
    expect ticked_repair([board], 0, tier).map(outline_of) == ["open Fridge", "replace Box"]
  }
}

test "opening a module further out uses nothing up" {
  expect ticked_repair([fuse, board], 2, :workshop) == repair_of("Seized", :workshop)
}

expect share(1, 1, 60) == 2 and share(0.29, 1, 60) == 0 and share(0.30, 1, 60) == 1

// Returns the cost of replacing just the rows whose bits are set, if that's allowed and enough.
fn cost_of_swapping(design: Design, bits: Int) -> Int? {
  assembly = design.assembly
  var cents = 0, covers = Set<Size>()
  for row, item in assembly.items {
    is_new = (covers_of(assembly, row) + [row]).any(outer => (bits >> outer) % 2 == 1)
    if design.faults[0].breaks.has(row) and not is_new { return none }
    if (bits >> row) % 2 == 0 { continue }
    if item.swapping.tools.has("Lathe") or design.clinic.packs.get(row) == 0 { return none }
    cents += assembly.spare_prices[row].units + 100 * item.swapping.minutes
    for cover in covers_of(assembly, row) { covers.add(cover) }
  }

  for row in covers {
    cover = assembly.items[row]
    if cover.kind == :sealed_module or cover.opening.tools.has("Lathe") { return none }
    cents += 100 * cover.opening.minutes
  }

  for row, item in assembly.items {
    is_spoiled = item.used_up_by_opening and covers.has(assembly.parents[row])
    if is_spoiled and (bits >> row) % 2 == 0 { return none }
  }

  cents
}

test "a repair costs the least of every set of spares" (
  unit: RowSeed,
  rest: List<RowSeed>,
  packs: PackSeeds,
) {
  for design in variants_of(design_from(unit, rest), packs) {
    costs = List.filled_by(1 << design.assembly.items.size, bits => cost_of_swapping(design, bits))
    repair = Job(design, design.faults[0], :clinic).cheapest_repair()
    expect repair?.cost() == costs.filter_map(cost => cost).min()
    expect repair?.bill().total() == repair?.cost()
  }
}
