// The rows that Spares lists for a site.
import fields
import ./assembly { Assembly }
import ./design { Design }
import ./kit { Kit }
import ./units { Id, Pack }

// Whether a row's spare is stocked, with the names of the faults that it's for, or else why not.
pub type State = stocked(faults: List<Text>) | never_replaced | unused | removed

// What a row says under "For".
pub fn State.words(self) -> Text {
  claim if self is not :stocked(_) { (result == "Removed from the design") == (self is :removed) }

  match self {
    :stocked(faults) => faults.join(", ")
    :never_replaced => "Never replaced here"
    :unused => "No repair here uses it now"
    :removed => "Removed from the design"
  }
}

// `quantity` is what's stocked, and `pack` is what the engineer has set, if anything.
pub data Line {
  id: Id,
  name: Text,
  state: State,
  used: F64,
  empty: F64,
  quantity: Int,
  pack: Pack?,
  was: Int,
  cents: Int,
}

pub Line is fields.Fields

// A spare that has a set pack, or that only the baseline needs, stays on the list when it's not in
// the kit. Its quantity is then 0. `before` is the baseline's kit.
pub fn lines_of(design: Design, kit: Kit, baseline: Assembly, before: Kit) -> List<Line> {
  claim every line in result { describes_its_item(line, design.assembly, baseline, before) }

  // A row is called removed just when its item has gone, and stocked only when it's in the kit.
  claim every line in result {
    (line.state is :removed) == (design.assembly.row_of(line.id) is none)
  }

  claim every line in result {
    if line.state is :stocked(faults) { kit.spare(line.id)?.faults == faults }
  }

  // Nothing that's stocked or has a set pack is left off.
  claim every item in design.assembly.items {
    if kit.spare(item.id) is not none or design.site(kit.tier).packs.has(item.id) {
      any line in result { line.id == item.id }
    }
  }

  wanted = Set.of(kit.spares.map(spare => spare.item_id) + design.site(kit.tier).packs.keys())
  listed = design.assembly.items.map(item => item.id).filter(id => wanted.has(id))
  dropped = before.spares.map(spare => spare.item_id).filter(id => not wanted.has(id))
  (listed + dropped).map(id => line_of(id, design, kit, baseline, before))
}

fn line_of(id: Id, design: Design, kit: Kit, baseline: Assembly, before: Kit) -> Line {
  (row, spare, earlier) = (design.assembly.row_of(id), kit.spare(id), before.spare(id))
  pack = design.site(kit.tier).packs.get(id)
  (name, cents) = if row is some(at) {
    (design.assembly.label_of(id), design.assembly.spare_prices[at].units)
  } else {
    (baseline.label_of(id), earlier?.cents_each else panic("only the baseline's kit can list it"))
  }

  state: State = if row is none {
    :removed
  } else if spare is some(stocked) {
    :stocked(stocked.faults)
  } else if pack == 0 {
    :never_replaced
  } else {
    :unused
  }

  Line {
    id,
    name,
    state,
    used: spare?.used_a_year else 0.0,
    empty: spare?.empty_a_year() else 0.0,
    quantity: spare?.quantity else 0,
    pack,
    was: earlier?.quantity else 0,
    cents,
  }
}

// Only a line whose item has left the design goes by the baseline.
spec fn describes_its_item(line: Line, now: Assembly, baseline: Assembly, before: Kit) -> Bool {
  if now.row_of(line.id) is some(row) {
    line.name == now.label_of(line.id) and line.cents == now.spare_prices[row].units
  } else {
    line.name == baseline.label_of(line.id)
      and any spare in before.spares { spare.item_id == line.id and spare.cents_each == line.cents }
  }
}
