// The rows that Spares lists for a site.
import fields
import ./assembly { Assembly }
import ./design { Design }
import ./kit { Kit }
import ./units { Id, Pack }

// `quantity` is what's stocked, and `pack` is what the engineer has set, if anything.
pub data Line {
  id: Id,
  name: Text,
  faults: Text,
  used: F64 = 0.0,
  empty: F64 = 0.0,
  quantity: Int = 0,
  pack: Pack? = none,
  was: Int,
  cents: Int,
}

pub Line is fields.Fields

const unused = "No repair here uses it now"
const removed = "Removed from the design"

// A spare that has a set pack, or that only the baseline needs, stays on the list when it's not in
// the kit. Its quantity is then 0. `before` is the baseline's kit.
pub fn lines_of(design: Design, kit: Kit, baseline: Assembly, before: Kit) -> List<Line> {
  claim every line in result { describes_its_item(line, design.assembly, baseline, before) }

  // No item that's still there is called removed. A stocked one lists faults, whatever their names.
  claim every line in result {
    if line.faults == removed and kit.spare(line.id) is none {
      design.assembly.row_of(line.id) is none
    }
  }

  // Nothing that's stocked or has a set pack is left off.
  claim every item in design.assembly.items {
    if kit.spare(item.id) is not none or design.site(kit.tier).packs.has(item.id) {
      any line in result { line.id == item.id }
    }
  }

  (assembly, packs) = (design.assembly, design.site(kit.tier).packs)
  var lines = List<Line>()
  for row, item in assembly.items {
    (spare, pack) = (kit.spare(item.id), packs.get(item.id))
    if spare is none and pack is none { continue }
    lines.push(Line {
      id: item.id,
      name: assembly.label_of(item.id),
      faults: spare?.faults.join(", ")
        else (if pack == 0 { "Never replaced here" } else { unused }),
      used: spare?.used_a_year else 0.0,
      empty: spare?.empty_a_year() else 0.0,
      quantity: spare?.quantity else 0,
      pack,
      was: before.quantity_of(item.id),
      cents: assembly.spare_prices[row].units,
    })
  }

  for spare in before.spares {
    if kit.quantity_of(spare.item_id) > 0 or packs.has(spare.item_id) { continue }
    (id, was) = (spare.item_id, spare.quantity)
    lines.push(
      if assembly.row_of(id) is some(row) {
        Line {
          id,
          name: assembly.label_of(id),
          faults: unused,
          was,
          cents: assembly.spare_prices[row].units,
        }
      } else {
        Line { id, name: baseline.label_of(id), faults: removed, was, cents: spare.cents_each }
      }
    )
  }

  lines
}

// Only a line whose item has left the design goes by the baseline.
spec fn describes_its_item(line: Line, now: Assembly, baseline: Assembly, before: Kit) -> Bool {
  if now.row_of(line.id) is some(row) {
    line.name == now.label_of(line.id) and line.cents == now.spare_prices[row].units
  } else {
    line.faults == removed
      and line.name == baseline.label_of(line.id)
      and any spare in before.spares { spare.item_id == line.id and spare.cents_each == line.cents }
  }
}
