// What an edit has to leave as it was.
import ./assembly { Assembly, Item, ends_at, is_parent }
import ./design { Design, Fault, Site, Tier }
import ./kit_spec { site_of }
import ./repair_spec { is_inside }
import ./units { Id, Pack }

pub spec fn keeps_sites(before: Design, after: Design) -> Bool {
  identical(after.clinic, before.clinic)
    and identical(after.workshop, before.workshop)
    and identical(after.factory, before.factory)
    and after.fleet == before.fleet
}

// The sites are as they were, but have packs only for these items.
pub spec fn keeps_packs_of(items: [Item], before: Design, after: Design) -> Bool {
  keeps_all_but_packs(before, after) and every tier: Tier {
    every id: Id {
      pack_at(after, tier, id)
        == (if is_listed(items, id) { pack_at(before, tier, id) } else { none })
    }
  }
}

// The sites are as they were, but for this one pack.
pub spec fn is_pack_set(before: Design, after: Design, tier: Tier, id: Id, pack: Pack?) -> Bool {
  keeps_all_but_packs(before, after) and every each: Tier {
    every other: Id {
      pack_at(after, each, other)
        == (if each == tier and other == id { pack } else { pack_at(before, each, other) })
    }
  }
}

spec fn pack_at(design: Design, tier: Tier, id: Id) -> Pack? { site_of(design, tier).packs.get(id) }

spec fn keeps_all_but_packs(before: Design, after: Design) -> Bool {
  after.fleet == before.fleet and every tier: Tier {
    (was, now) = (site_of(before, tier), site_of(after, tier))
    identical(now, Site { ..was, packs: now.packs })
  }
}

// All that's known of each item, apart from how deep it lies.
pub spec fn unplaced(items: [Item]) -> [Item] { items.map(item => Item { ..item, level: 0 }) }

// All that's known of each item, apart from how deep it lies and a price that's fixed.
pub spec fn kept_by_move(items: [Item]) -> [Item] {
  unplaced(items)
    .map(item => if item.price_includes_contents { Item { ..item, price: 0 } } else { item })
}

// One item is directly inside the other.
pub spec fn holds(items: [Item], outer_id: Int, inner_id: Int) -> Bool {
  any row in 0..items.size {
    any parent in 0..row {
      is_parent(items, parent, row) and items[parent].id == outer_id and items[row].id == inner_id
    }
  }
}

// Anything but the whole unit can go into any module, other than itself or one that it holds, so
// long as every fixed price stays within its limits.
pub spec fn may_move(assembly: Assembly, id: Int, into: Int) -> Bool {
  items = assembly.items
  any row in 1..items.size {
    any target in 0..items.size {
      items[row].id == id
        and items[target].id == into
        and items[target].kind != :part
        and target != row
        and not is_inside(items, target, row)
        and has_room_in_prices(assembly, row, target)
    }
  }
}

pub spec fn has_room_in_prices(assembly: Assembly, row: Int, target: Int) -> Bool {
  every outer, module in assembly.items {
    cents = module.price.units + cents_gained(assembly, outer, row, target)
    not module.price_includes_contents or 0 <= cents <= 100_000_000
  }
}

// When the item at `row` goes into `target`, each module that then holds it gains its price as a
// spare, and each that held it loses that.
pub spec fn cents_gained(assembly: Assembly, outer: Int, row: Int, target: Int) -> Int {
  cents = assembly.spare_prices.get(row)?.units else 0
  (if outer == target or is_inside(assembly.items, target, outer) { cents } else { 0 })
    - (if is_inside(assembly.items, row, outer) { cents } else { 0 })
}

// That's all that happens to the price of any spare, whether it's fixed or not.
pub spec fn prices_follow(before: Assembly, after: Assembly, row: Int, target: Int) -> Bool {
  every was, item in before.items {
    every now, same in after.items {
      same.id != item.id
        or after.spare_prices[now].units
          == before.spare_prices[was].units + cents_gained(before, was, row, target)
    }
  }
}

// This item is now in the module `into`, and every other is in the module that it was in.
pub spec fn is_moved(before: [Item], after: [Item], id: Int, into: Int) -> Bool {
  every row in 0..before.size {
    every parent in 0..row {
      if is_parent(before, parent, row) {
        holds(after, if before[row].id == id { into } else { before[parent].id }, before[row].id)
      }
    }
  }
}

pub spec fn may_ungroup(design: Design, id: Int) -> Bool {
  items = design.assembly.items
  any row in 1..items.size {
    items[row].id == id
      and (is_parent(items, row, row + 1)
        or every fault in design.faults { not fault.breaks.has(items[row].id) })
  }
}

// Only the row `gone` has gone. What it held is now in its own module, and nothing else has moved.
pub spec fn is_ungrouped(before: [Item], after: [Item], gone: Int) -> Bool {
  0 < gone < before.size
    and unplaced(after) == unplaced(before[..gone] + before[gone + 1..])
    and every row in 0..before.size {
      every parent in 0..row {
        if is_parent_without(before, parent, row, gone) {
          holds(after, before[parent].id, before[row].id)
        }
      }
    }
}

pub spec fn is_parent_without(items: [Item], parent: Int, row: Int, gone: Int) -> Bool {
  (parent != gone and row != gone and is_parent(items, parent, row))
    or (is_parent(items, parent, gone) and is_parent(items, gone, row))
}

// The fault is as it was, but for breaking what was directly in the module at `row` in its place.
pub spec fn is_handed_down(before: Fault, after: Fault, items: [Item], row: Int) -> Bool {
  module = items.get(row) else return false
  if not before.breaks.has(module.id) { return after == before }
  after == Fault { ..before, breaks: after.breaks }
    and not after.breaks.has(module.id)
    and every other in 0..items.size {
      other == row
        or after.breaks.has(items[other].id)
          == (before.breaks.has(items[other].id) or is_parent(items, row, other))
    }
}

pub spec fn is_added(before: [Item], after: [Item], item: Item) -> Bool {
  any row in 1..=before.size {
    after.size > row
      and after == before[..row] + [Item { ..item, level: after[row].level }] + before[row..]
  }
}

pub spec fn is_removed(before: [Item], after: [Item], id: Int) -> Bool {
  any row in 1..before.size {
    any end in row..=before.size {
      before[row].id == id and ends_at(before, row, end) and after == before[..row] + before[end..]
    }
  }
}

// Any item can be edited, but the whole unit or a module with contents can't become a part.
pub spec fn may_update(items: [Item], item: Item) -> Bool {
  any row in 0..items.size {
    items[row].id == item.id
      and (item.kind != :part or (row > 0 and not is_parent(items, row, row + 1)))
  }
}

pub spec fn is_listed(items: [Item], id: Int) -> Bool {
  any item in items { item.id == id }
}

// A fault that breaks any of these items is kept, with its name and figures, and breaks just those.
pub spec fn keeps_faults_of(items: [Item], before: [Fault], after: [Fault]) -> Bool {
  every fault in before {
    left = fault.breaks.filter(id => is_listed(items, id))
    left.is_empty() or after.has(Fault { ..fault, breaks: left })
  }
}
