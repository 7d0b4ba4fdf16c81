// The changes that can be made to a design. One that's refused leaves the design as it was.
import ./assembly { Assembly, Item }
import ./design { Design, Fault }
import ./units { Id }

pub table Refusal | message: Str {
  gone            | "That’s no longer in the design."
  whole_unit      | "The whole unit has to stay at the top."
  into_part       | "Only a module can hold other items."
  into_itself     | "A module can’t go inside itself."
  nothing_inside  | "A fault breaks this module, and it has no contents to take that over. Delete it instead."
}

// Moves an item, with all that's in it, to just before one of a module's items or else to its end.
pub fn move_item(edit design: Design, id: Int, into: Int, before: Int? = none) {
  assembly = design.assembly
  (row, target) = (inner_row(assembly, id), module_row(assembly, into))
  end = assembly.end_of(row)
  if row <= target < end { fail Refusal.into_itself }

  next = assembly.children_of(target).first_where(child => assembly.items[child].id == before)
  place = next else assembly.end_of(target)
  items = assembly.items
  moved = shifted(items[row..end], items[target].level + 1 - items[row].level)
  design.assembly = outline_of(
    if place <= row {
      items[..place] + moved + items[place..row] + items[end..]
    } else {
      items[..row] + items[end..place] + moved + items[place..]
    }
  )
}

pub fn add_item(edit design: Design, item: Item, into: Int) {
  target = module_row(design.assembly, into)
  var items = design.assembly.items
  items.insert(design.assembly.end_of(target), Item { ..item, level: items[target].level + 1 })
  design.assembly = outline_of(items)
}

// The item stays where it is, whatever its `level` says.
pub fn update_item(edit design: Design, item: Item) {
  row = design.assembly.row_of(item.id) else fail Refusal.gone
  holds_items = row == 0 or design.assembly.end_of(row) > row + 1
  if item.kind == :part and holds_items { fail Refusal.into_part }

  var items = design.assembly.items
  items[row] = Item { ..item, level: items[row].level }
  design.assembly = outline_of(items)
}

// Removes an item and all that's in it. A fault goes along with the last of the items that it
// breaks.
pub fn remove_item(edit design: Design, id: Int) {
  (items, row) = (design.assembly.items, inner_row(design.assembly, id))
  end = design.assembly.end_of(row)
  assembly = outline_of(items[..row] + items[end..])
  var faults = design.faults
  for edit fault in faults {
    fault.breaks.retain(broken => assembly.row_of(broken) is not none)
  }

  faults.retain(fault => not fault.breaks.is_empty())
  design = Design { ..design, assembly, faults }
}

// Removes a module's housing, and leaves its contents in its place. A fault that broke the module
// broke all of it, and so goes on breaking those contents.
pub fn ungroup(edit design: Design, id: Int) {
  (items, row) = (design.assembly.items, inner_row(design.assembly, id))
  end = design.assembly.end_of(row)
  if end == row + 1 and design.faults.any(fault => fault.breaks.has(items[row].id)) {
    fail Refusal.nothing_inside
  }

  contents = design.assembly.children_of(row).map(child => items[child].id)
  assembly = outline_of(items[..row] + shifted(items[row + 1..end], -1) + items[end..])
  faults = design.faults.map(fault => handed_down(fault, items[row].id, contents))
  design = Design { ..design, assembly, faults }
}

fn handed_down(fault: Fault, module: Id, contents: [Id]) -> Fault {
  if not fault.breaks.has(module) { return fault }
  others = fault.breaks.filter(id => id != module and not contents.has(id))
  Fault { ..fault, breaks: others + contents }
}

// Adds the fault, or replaces the one that has its id.
pub fn put_fault(edit design: Design, fault: Fault) {
  if fault.breaks.any(id => design.assembly.row_of(id) is none) { fail Refusal.gone }
  if design.faults.find_where(other => other.id == fault.id) is some(at) {
    design.faults[at] = fault
  } else {
    design.faults.push(fault)
  }
}

pub fn remove_fault(edit design: Design, id: Int) { design.faults.retain(fault => fault.id != id) }

fn outline_of(take items: List<Item>) -> Assembly {
  Assembly.of(items) else panic("an edit leaves an outline")
}

fn shifted(items: [Item], levels: Int) -> List<Item> {
  items.map(item => Item { ..item, level: item.level + levels })
}

fn inner_row(assembly: Assembly, id: Int) -> Size {
  row = assembly.row_of(id) else fail Refusal.gone
  if row == 0 { fail Refusal.whole_unit }
  row
}

fn module_row(assembly: Assembly, id: Int) -> Size {
  row = assembly.row_of(id) else fail Refusal.gone
  if assembly.items[row].kind == :part { fail Refusal.into_part }
  row
}
