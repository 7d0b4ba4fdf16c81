// A fault reaches an item if it lists that item or any module that holds it. So a move can protect
// an item, or expose it.
import ./assembly { Assembly, Item }
import ./design { Design, Fault }
import ./repair_spec { is_inside }
import ./units { Id }

// The faults that have stopped reaching one item, and those that have begun to.
pub data Shift { stopped: List<Fault> = [], begun: List<Fault> = [] }

pub fn Shift.of(before: Design, after: Design, id: Int) -> Shift {
  claim lists_lost(result.stopped, before, after, id)
  claim lists_lost(result.begun, after, before, id)

  Shift { stopped: reaching_only(before, after, id), begun: reaching_only(after, before, id) }
}

// The faults that reach the item in one design, and not in the other. One that the other doesn't
// list is tried there as it is, so that adding or deleting a fault isn't put down to a move.
fn reaching_only(design: Design, other: Design, id: Int) -> List<Fault> {
  claim lists_lost(result, design, other, id)

  (here, there) = (with_holders(design.assembly, id), with_holders(other.assembly, id))

  // Each list stands for the item's place in one of the designs.
  prove every fault: Fault { breaks_any(fault, here) == reaches(fault, design, id) }
  prove every fault: Fault { breaks_any(fault, there) == reaches(fault, other, id) }
  design.faults.filter(
    fault => breaks_any(fault, here) and not breaks_any(as_in(other, fault), there)
  )
}

// The fault as this design has it, or as it is if the design doesn't list it.
pub fn as_in(design: Design, fault: Fault) -> Fault {
  claim result.id == fault.id
  claim if design.faults.any(each => each.id == fault.id) {
    design.faults.has(result)
  } else {
    result == fault
  }

  design.faults.first_where(each => each.id == fault.id) else fault
}

fn breaks_any(fault: Fault, ids: [Id]) -> Bool { fault.breaks.any(id => ids.has(id)) }

// The ids of an item and of every module that holds it.
pub fn with_holders(assembly: Assembly, id: Int) -> List<Id> {
  claim every each: Id { result.has(each) == is_or_holds(assembly.items, each, id) }

  start = assembly.row_of(id) else panic("the id is one of this assembly's")
  var row = start, ids: List<Id> = [assembly.items[start].id]
  while row > 0 {
    invariant row == start or is_inside(assembly.items, start, row)
    invariant every each: Id {
      ids.has(each) == any outer in row..=start {
        assembly.items[outer].id == each
          and (outer == start or is_inside(assembly.items, start, outer))
      }
    }

    row = assembly.parents[row]
    ids.push(assembly.items[row].id)
  }

  ids
}

spec fn lists_lost(found: [Fault], design: Design, other: Design, id: Int) -> Bool {
  every fault: Fault {
    found.has(fault)
      == (design.faults.has(fault)
        and reaches(fault, design, id)
        and not reaches(as_in(other, fault), other, id))
  }
}

spec fn reaches(fault: Fault, design: Design, id: Int) -> Bool {
  any listed in fault.breaks { is_or_holds(design.assembly.items, listed, id) }
}

spec fn is_or_holds(items: [Item], outer_id: Int, id: Int) -> Bool {
  any row in 0..items.size {
    any outer in 0..=row {
      items[row].id == id
        and items[outer].id == outer_id
        and (outer == row or is_inside(items, row, outer))
    }
  }
}
