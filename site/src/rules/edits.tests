import ./assembly { Kind }
import ./fixtures {
  board, circuit, compressor, control_box, fridge, fuse, sketch, small_design, with_ticks,
}
import ./generated { FleetSeed, RowSeed, covers_of, design_from, fleet_from }
import ./repair { Job }
import ./study { Study }

test "a part that moves takes its price with it" {
  var design = small_design()
  move_item(edit design, board, circuit, before: compressor)
  expect sketch(design.assembly) == "Fridge -Box --Fuse -Circuit --Board --Compressor"
  expect design.assembly.spare_prices == [902, 22, 2, 380, 80, 200]
}

test "a module moves with its contents, up or down" {
  var design = small_design()
  move_item(edit design, circuit, fridge, before: control_box)
  expect sketch(design.assembly) == "Fridge -Circuit --Compressor -Box --Fuse --Board"
  move_item(edit design, circuit, control_box)
  expect sketch(design.assembly) == "Fridge -Box --Fuse --Board --Circuit ---Compressor"
}

test "an impossible move is refused" {
  var design = small_design()
  expect move_item(edit design, fridge, circuit) fails :whole_unit
  expect move_item(edit design, fuse, board) fails :into_part
  expect move_item(edit design, circuit, circuit) fails :into_itself
  expect move_item(edit design, 77, circuit) fails :gone
}

test "a move can take a fixed price up to the limit, but not past it" {
  var design = small_design()
  module = Item { ..design.assembly.items[4], price: 999_920, price_includes_contents: true }
  update_item(edit design, module)
  move_item(edit design, board, circuit)
  expect design.assembly.item(circuit)?.price == 1_000_000
  expect move_item(edit design, fuse, circuit) fails :price_too_high("Circuit")
}

test "a move changes one item's parent, or nothing" (
  unit: RowSeed,
  rest: List<RowSeed>,
  picks: (u8, u8, u8),
) {
  earlier = design_from(unit, rest)
  size = earlier.assembly.items.size
  (id, into, before) = (picks.0 % size, picks.1 % size, picks.2 % size)
  var design = copy earlier
  move_item(edit design, id, into, before: before) catch _ {
    expect design == earlier
    return
  }

  expect design.assembly.items.size == size and design.faults == earlier.faults
  for item in earlier.assembly.items {
    parent = if item.id == id { some(into) } else { earlier.assembly.parent_of(item.id)?.id }
    expect design.assembly.parent_of(item.id)?.id == parent
  }
}

test "a move changes a spare's price by just what went into it or came out" (
  unit: RowSeed,
  rest: List<RowSeed>,
) {
  earlier = design_from(unit, rest)
  for id, amount in earlier.assembly.spare_prices {
    for into in 0..earlier.assembly.items.size {
      var design = copy earlier
      move_item(edit design, id, into) catch _ { continue }
      for row, item in design.assembly.items {
        var price = earlier.assembly.spare_prices[item.id]
        if with_contents(earlier.assembly, outer => outer == item.id).has(id) { price -= amount }
        if with_contents(design.assembly, outer => outer == row).has(id) { price += amount }
        expect design.assembly.spare_prices[row] == price
      }
    }
  }
}

test "an item is added at the end of its module, and edited in place" {
  var design = small_design()
  add_item(edit design, Item { id: 7, name: "Lamp" }, control_box)
  update_item(edit design, Item { id: fuse, name: "Breaker" })
  expect sketch(design.assembly) == "Fridge -Box --Breaker --Board --Lamp -Circuit --Compressor"
}

test "a fault lasts until all that it breaks is removed" {
  var design = small_design()
  remove_item(edit design, fuse)
  expect design.faults.map(fault => fault.breaks) == [[board], [compressor], [board]]
  remove_item(edit design, control_box)
  expect sketch(design.assembly) == "Fridge -Circuit --Compressor"
  expect design.faults.map(fault => fault.name) == ["Seized"]
}

test "ungrouping keeps the contents and their faults" {
  var design = small_design()
  ungroup(edit design, control_box)
  expect sketch(design.assembly) == "Fridge -Fuse -Board -Circuit --Compressor"
  expect design.faults == small_design().faults
}

test "a fault that broke an ungrouped module breaks each of its contents, once" {
  var design = small_design()
  design.faults[0].breaks = [control_box]
  design.faults[1].breaks = [board, control_box, circuit]
  ungroup(edit design, control_box)
  expect design.faults.map(fault => fault.breaks)
    == [[fuse, board], [circuit, fuse, board], [compressor], [board]]
}

test "an empty module can be ungrouped, unless a fault breaks it" {
  var design = small_design()
  move_item(edit design, compressor, fridge)
  design.faults[2].breaks = [circuit]
  expect ungroup(edit design, circuit) fails :nothing_inside
  design.faults[2].breaks = [compressor]
  ungroup(edit design, circuit)
  expect sketch(design.assembly) == "Fridge -Box --Fuse --Board -Compressor"
}

// Returns the ids of these items, and of all that's inside them.
fn with_contents(assembly: Assembly, is_chosen: fn(Size) -> Bool) -> List<Int> {
  var ids = List<Int>()
  for row, item in assembly.items {
    if (covers_of(assembly, row) + [row]).any(outer => is_chosen(outer)) { ids.push(item.id) }
  }

  ids
}

test "after ungrouping, no remedy leaves in place what its fault broke" (
  seed: FleetSeed,
  pick: u8,
) {
  earlier = fleet_from(seed)
  gone = pick % earlier.assembly.items.size
  var design = copy earlier
  ungroup(edit design, gone) catch _ {
    expect design == earlier
    return
  }

  for at, fault in earlier.faults {
    repair =
      Job(design, design.faults[at], :factory).cheapest_repair() else panic("it has every tool")
    renewed = with_contents(design.assembly, row => repair.plan[row] == :replace)
    broken = with_contents(earlier.assembly, row => fault.breaks.has(row))
    expect broken.all(id => id == gone or renewed.has(id))
  }
}

// Each number picks one of the items or faults that there are by then.
type Edit =
  | move(u8, u8, u8)
  | add(u8, Kind)
  | change_kind(u8, Kind)
  | tick(u8)
  | delete(u8)
  | flatten(u8)
  | add_fault(u8)
  | delete_fault(u8)
  | pack(Tier, u8, Pack?)

type Edits = List<Edit> where it.size <= 12

fn picked(design: Design, pick: u8) -> Item {
  design.assembly.items[pick % design.assembly.items.size]
}

fn after_edit(before: Design, step: Edit) -> Design {
  var design = before
  new_id = before.unused_id(before)
  match step {
    :move(item, into, next) => move_item(
      edit design,
      picked(before, item).id,
      picked(before, into).id,
      before: picked(before, next).id,
    )
    :add(into, kind) => {
      add_item(edit design, Item { id: new_id, name: "New", kind }, picked(before, into).id)
      expect design.assembly.parent_of(new_id) == picked(before, into)
    }
    :change_kind(item, kind) =>
      update_item(edit design, Item { ..picked(before, item), kind, used_up_by_opening: false })
    :tick(item) => {
      was = picked(before, item)
      update_item(edit design, Item { ..was, used_up_by_opening: was.kind == :part })
    }
    :delete(item) => {
      remove_item(edit design, picked(before, item).id)
      gone =
        with_contents(before.assembly, row => before.assembly.items[row] == picked(before, item))
      left = before.faults.map(fault => Fault {
        ..fault,
        breaks: fault.breaks.filter(id => not gone.has(id)),
      })

      expect design.faults == left.filter(fault => fault.breaks.size > 0)
    }
    :flatten(item) => ungroup(edit design, picked(before, item).id)
    :add_fault(item) => {
      fault = Fault { id: new_id, name: "New", breaks: [picked(before, item).id], rate: 1 }
      put_fault(edit design, fault)
      expect design.faults == before.faults + [fault]
    }
    :delete_fault(at) => if before.faults.get(at) is some(fault) {
      remove_fault(edit design, fault.id)
      expect design.faults == before.faults[..at] + before.faults[at + 1..]
    }
    :pack(tier, item, pack) => {
      set_pack(edit design, tier, picked(before, item).id, pack)
      expect design.site(tier).packs.get(picked(before, item).id) == pack
    }
  }

  design
}

test "any run of edits leaves a design that can be opened again" (seed: FleetSeed, steps: Edits) {
  var design = fleet_from(seed)
  for step in steps {
    design = after_edit(design, step) catch _ { continue }
  }

  saved = Study { design, baseline: fleet_from(seed) }
  expect Study.from_file(saved.to_file()) == saved
}

fn design_with_packs() -> Design {
  var design = small_design()
  for tier in Tier.all {
    for id in [control_box, fuse, compressor] { design.site(tier).packs[id] = id + Int(tier) }
  }

  design
}

fn packed_ids(design: Design) -> List<List<Id>> {
  Tier.all.map(tier => design.site(tier).packs.keys().sorted())
}

test "a pack stays with its item through a move and an edit" {
  var design = design_with_packs()
  move_item(edit design, fuse, circuit)
  update_item(edit design, Item { id: fuse, name: "Link" })
  expect Tier.all.all(tier => design.site(tier) == design_with_packs().site(tier))
}

test "deleting a module takes its contents' packs too, and ungrouping takes just its own" {
  var deleted = design_with_packs(), ungrouped = design_with_packs()
  remove_item(edit deleted, control_box)
  expect packed_ids(deleted) == [[compressor], [compressor], [compressor]]
  ungroup(edit ungrouped, control_box)
  expect packed_ids(ungrouped) == [[fuse, compressor], [fuse, compressor], [fuse, compressor]]
  expect set_pack(edit deleted, :clinic, fuse, 1) fails Refusal.gone
}

test "a tick stays with its part through a move and ungrouping" {
  var design = with_ticks(small_design(), [fuse, board])
  move_item(edit design, fuse, circuit)
  ungroup(edit design, control_box)
  expect design.assembly.items.filter(item => item.used_up_by_opening).map(item => item.id)
    == [board, fuse]
}
