// The changes that can be made to a design. One that's refused leaves the design as it was.
import ./assembly { Assembly, Item, ends_at, has_own_ids, is_nested, is_parent }
import ./design { Design, Fault, Site, Tier }
import ./edits_proof { Move }
import ./edits_spec {
  is_handed_down, is_listed, is_moved, is_removed, is_added, is_parent_without, is_ungrouped, holds,
  may_move, may_ungroup, may_update, keeps_faults_of, keeps_sites, unplaced, kept_by_move,
  prices_follow, keeps_packs_of, is_pack_set,
}
import ./price_proof { is_repriced }
import ./units { Id, Pack, Price }

pub type Refusal =
  | gone
  | whole_unit
  | into_part
  | into_itself
  | nothing_inside
  | price_too_low(module: Text)
  | price_too_high(module: Text)

pub table Refusal.message(self) -> Text {
  :gone                   => "That’s no longer in the design."
  :whole_unit             => "The whole unit has to stay at the top."
  :into_part              => "Only a module can hold other items."
  :into_itself            => "A module can’t go inside itself."
  :nothing_inside         => "A fault breaks this module, and it has no contents to take that over. Delete it instead."
  :price_too_low(module)  => "That move would take the fixed price of {module} below $0."
  :price_too_high(module) => "That move would take the fixed price of {module} above $1,000,000."
}

// Moves an item, with all that's in it, to just before one of a module's items or else to its end.
// Its price goes along, out of the modules that lose it and into those that gain it.
pub fn move_item(edit design: Design, id: Int, into: Int, before: Int? = none) {
  spec earlier = old design.assembly
  claim succeeds == may_move(earlier, id, into)
  claim if fails { identical(design, old design) }
  claim is_permutation(kept_by_move(design.assembly.items), kept_by_move(earlier.items))
  claim if succeeds { is_moved(earlier.items, design.assembly.items, id, into) }
  claim every row, item in earlier.items {
    every target, module in earlier.items {
      if succeeds and item.id == id and module.id == into {
        prices_follow(earlier, design.assembly, row, target)
      }
    }
  }

  claim design.faults == old design.faults and keeps_sites(old design, design)

  // The same parts never make a cheaper or a dearer refrigerator.
  claim design.assembly.spare_prices[0] == earlier.spare_prices[0]

  assembly = design.assembly
  (row, target) = (inner_row(assembly, id), module_row(assembly, into))
  end = assembly.end_of(row)
  if row <= target < end { fail Refusal.into_itself }

  next = assembly.children_of(target).first_where(child => assembly.items[child].id == before)
  place = next else assembly.end_of(target)
  items = repriced_rows(assembly, row, target)
  design.assembly = outline_of(moved_rows(items, row, end, target, place))

  spec move = Move { row, end, target, place }
  proof edits_proof.move_is_sound(earlier.items, design.assembly.items, move)
  proof price_proof.prices_are_sound(earlier, design.assembly, move)
  prove kept_by_move(items) == kept_by_move(earlier.items)
}

// Only the fixed prices are changed here, since the others are worked out from the contents.
fn repriced_rows(assembly: Assembly, row: Size, target: Size) -> List<Item> {
  proved require row < assembly.items.size and target < assembly.items.size
  claim succeeds == edits_spec.has_room_in_prices(assembly, row, target)
  claim if succeeds {
    result.size == assembly.items.size and every at, item in result {
      item.level == assembly.items[at].level and is_repriced(item, assembly, at, row, target)
    }
  }

  amount = assembly.spare_prices[row]
  var items = assembly.items
  for outer, module in assembly.items {
    invariant every at, item in items {
      if at < outer {
        item.level == assembly.items[at].level and is_repriced(item, assembly, at, row, target)
      } else {
        item == assembly.items[at]
      }
    }

    if not module.price_includes_contents { continue }
    end = assembly.end_of(outer)
    (held, will_hold) = (outer < row < end, outer <= target < end)
    if held and not will_hold {
      items[outer].price = Price.of(module.price - amount)
        else fail Refusal.price_too_low(assembly.label_of(module.id))
    } else if will_hold and not held {
      items[outer].price = Price.of(module.price + amount)
        else fail Refusal.price_too_high(assembly.label_of(module.id))
    }
  }

  items
}

fn moved_rows(items: [Item], row: Size, end: Size, target: Size, place: Size) -> List<Item> {
  spec move = Move { row, end, target, place }
  proved require is_nested(items) and has_own_ids(items) and edits_proof.fits(items, move)
  claim is_nested(result) and has_own_ids(result)
  claim is_permutation(unplaced(result), unplaced(items))
  claim edits_proof.is_made_by(items, result, move)
  claim every now, item in result {
    item == Item { ..items[edits_proof.row_before(move, now)], level: item.level }
  }

  moved = shifted(items[row..end], items[target].level + 1 - items[row].level)
  rows = if place <= row {
    items[..place] + moved + items[place..row] + items[end..]
  } else {
    items[..row] + items[end..place] + moved + items[place..]
  }

  spec plain = unplaced(items)
  prove if place <= row {
    unplaced(rows) == plain[..place] + plain[row..end] + plain[place..row] + plain[end..]
      and plain == plain[..place] + plain[place..row] + plain[row..end] + plain[end..]
  } else {
    unplaced(rows) == plain[..row] + plain[end..place] + plain[row..end] + plain[place..]
      and plain == plain[..row] + plain[row..end] + plain[end..place] + plain[place..]
  }

  proof edits_proof.move_is_sound(items, rows, move)
  rows
}

pub fn add_item(edit design: Design, item: Item, into: Int) {
  require design.assembly.row_of(item.id) is none
  claim succeeds
    == any module in old design.assembly.items { module.id == into and module.kind != :part }
  claim if fails {
    identical(design, old design)
  } else {
    is_added(old design.assembly.items, design.assembly.items, item)
  }

  claim design.faults == old design.faults and keeps_sites(old design, design)

  target = module_row(design.assembly, into)
  var items = design.assembly.items
  items.insert(design.assembly.end_of(target), Item { ..item, level: items[target].level + 1 })
  design.assembly = outline_of(items)
}

// The item stays where it is, whatever its `level` says.
pub fn update_item(edit design: Design, item: Item) {
  claim succeeds == may_update(old design.assembly.items, item)
  claim if fails {
    identical(design, old design)
  } else {
    design.assembly.items == (old design.assembly.items).map(was => if was.id == item.id {
      Item { ..item, level: was.level }
    } else {
      was
    })
  }

  claim design.faults == old design.faults and keeps_sites(old design, design)

  row = design.assembly.row_of(item.id) else fail Refusal.gone
  holds_items = row == 0 or design.assembly.end_of(row) > row + 1
  if item.kind == :part and holds_items { fail Refusal.into_part }

  var items = design.assembly.items
  items[row] = Item { ..item, level: items[row].level }
  design.assembly = outline_of(items)
}

// Removes an item and all that's in it. A fault goes along with the last of the items that it
// breaks, and a pack with its item.
pub fn remove_item(edit design: Design, id: Int) {
  claim succeeds == any row, item in old design.assembly.items { row > 0 and item.id == id }
  claim if fails {
    identical(design, old design)
  } else {
    is_removed(old design.assembly.items, design.assembly.items, id)
  }

  claim if succeeds {
    keeps_faults_of(design.assembly.items, old design.faults, design.faults)
  }

  claim if succeeds { keeps_packs_of(design.assembly.items, old design, design) }

  (items, row) = (design.assembly.items, inner_row(design.assembly, id))
  end = design.assembly.end_of(row)
  assembly = outline_of(items[..row] + items[end..])
  faults = faults_within(assembly, design.faults)
  design = cut_down(design, assembly, faults)
}

// The design with fewer items, and without the packs of those that have gone.
fn cut_down(design: Design, take assembly: Assembly, take faults: List<Fault>) -> Design {
  claim identical(result.assembly, assembly) and result.faults == faults
  claim keeps_packs_of(assembly.items, design, result)

  Design {
    ..design,
    clinic: site_within(assembly, design.clinic),
    workshop: site_within(assembly, design.workshop),
    factory: site_within(assembly, design.factory),
    assembly,
    faults,
  }
}

fn site_within(assembly: Assembly, site: Site) -> Site {
  claim identical(result, Site { ..site, packs: result.packs })
  claim every id: Id {
    result.packs.get(id) == (if is_listed(assembly.items, id) { site.packs.get(id) } else { none })
  }

  Site { ..copy site, packs: site.packs.filter((id, _) => assembly.row_of(id) is not none) }
}

fn faults_within(assembly: Assembly, faults: [Fault]) -> List<Fault> {
  claim keeps_faults_of(assembly.items, faults, result)

  var kept = List<Fault>()
  for fault in faults {
    breaks = fault.breaks.filter(id => assembly.row_of(id) is not none)
    if not breaks.is_empty() { kept.push(Fault { ..fault, breaks }) }
  }

  kept
}

// Removes a module's housing, and leaves its contents in its place. A fault that broke the module
// broke all of it, and so goes on breaking those contents.
pub fn ungroup(edit design: Design, id: Int) {
  spec earlier = old design.assembly.items
  claim succeeds == may_ungroup(old design, id)
  claim if fails { identical(design, old design) }
  claim design.faults.size == old design.faults.size
  claim if succeeds { keeps_packs_of(design.assembly.items, old design, design) }
  claim every gone, item in earlier {
    if succeeds and item.id == id {
      is_ungrouped(earlier, design.assembly.items, gone) and every at, fault in old design.faults {
        is_handed_down(fault, design.faults[at], earlier, gone)
      }
    }
  }

  (items, row) = (design.assembly.items, inner_row(design.assembly, id))
  end = design.assembly.end_of(row)
  if end == row + 1 and design.faults.any(fault => fault.breaks.has(items[row].id)) {
    fail Refusal.nothing_inside
  }

  assembly = outline_of(ungrouped_rows(items, row, end))
  faults = design.faults.map(fault => handed_down(fault, design.assembly, row))
  design = cut_down(design, assembly, faults)
}

fn ungrouped_rows(items: [Item], gone: Size, end: Size) -> List<Item> {
  proved require is_nested(items) and has_own_ids(items) and gone > 0 and ends_at(items, gone, end)
  claim is_nested(result) and has_own_ids(result)
  claim is_ungrouped(items, result, gone)

  rows = items[..gone] + shifted(items[gone + 1..end], -1) + items[end..]
  prove edits_proof.is_cut(items, rows, gone, end)
  prove every row in 0..items.size {
    every parent in 0..row {
      if is_parent_without(items, parent, row, gone) {
        holds(rows, items[parent].id, items[row].id)
      }
    }
  } by {
    edits_proof.cut_row_has_parent(items, rows, gone, end, parent, row)
  }

  rows
}

fn handed_down(fault: Fault, assembly: Assembly, row: Size) -> Fault {
  claim is_handed_down(fault, result, assembly.items, row)

  items = assembly.items
  if not fault.breaks.has(items[row].id) { return fault }
  contents = assembly.children_of(row).map(child => items[child].id)
  prove every inner in 0..items.size {
    contents.has(items[inner].id) == is_parent(items, row, inner)
  }

  others = fault.breaks.filter(id => id != items[row].id and not contents.has(id))
  Fault { ..fault, breaks: others + contents }
}

// Adds the fault, or replaces the one that has its id.
pub fn put_fault(edit design: Design, fault: Fault) {
  claim succeeds == every id in fault.breaks { is_listed(old design.assembly.items, id) }
  claim if fails { identical(design, old design) } else { design.faults.has(fault) }
  claim every other in old design.faults { other.id == fault.id or design.faults.has(other) }
  claim identical(design.assembly, old design.assembly) and keeps_sites(old design, design)

  if fault.breaks.any(id => design.assembly.row_of(id) is none) { fail Refusal.gone }
  if design.faults.find_where(other => other.id == fault.id) is some(at) {
    design.faults[at] = fault
  } else {
    design.faults.push(fault)
  }
}

pub fn remove_fault(edit design: Design, id: Int) {
  claim every fault in old design.faults { design.faults.has(fault) == (fault.id != id) }
  claim identical(design.assembly, old design.assembly) and keeps_sites(old design, design)

  design.faults.retain(fault => fault.id != id)
}

// Sets how many of an item each site of this tier keeps. With none, it's sized automatically again.
pub fn set_pack(edit design: Design, tier: Tier, id: Id, pack: Pack?) {
  claim succeeds == is_listed(old design.assembly.items, id)
  claim if fails {
    identical(design, old design)
  } else {
    is_pack_set(old design, design, tier, id, pack)
  }

  claim identical(design.assembly, old design.assembly) and design.faults == old design.faults

  if design.assembly.row_of(id) is none { fail Refusal.gone }
  if pack is some(quantity) {
    design.site(tier).packs[id] = quantity
  } else {
    design.site(tier).packs.swap_remove(id)
  }
}

fn outline_of(take items: List<Item>) -> Assembly {
  proved require is_nested(items) and has_own_ids(items)

  Assembly.of(items) else panic("an edit leaves an outline")
}

fn shifted(items: [Item], levels: Int) -> List<Item> {
  items.map(item => Item { ..item, level: item.level + levels })
}

fn inner_row(assembly: Assembly, id: Int) -> Size {
  row = assembly.row_of(id) else fail Refusal.gone
  if row == 0 { fail Refusal.whole_unit }
  row
}

fn module_row(assembly: Assembly, id: Int) -> Size {
  row = assembly.row_of(id) else fail Refusal.gone
  if assembly.items[row].kind == :part { fail Refusal.into_part }
  row
}
