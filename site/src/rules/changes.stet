// Says how a design differs from its baseline, with a sentence for each change.
import ../wording
import ./assembly { Assembly, Item }
import ./design { Design, Fault, Fleet, Site, Tier }
import ./units { Pack }
import ./reach { Shift, as_in, with_holders }

pub fn between(before: Design, after: Design) -> List<Text> {
  var found = of_items(before, after) + of_faults(before.faults, after.faults)
  for tier in Tier.all {
    found += of_site(before.site(tier), after.site(tier), tier.name)
    found += of_packs(before, after, tier)
  }

  found += of_fleet(before.fleet, after.fleet)
  if found.is_empty() and before != after { found.push("Changed the order of the rows") }
  found
}

// Says which faults have stopped or begun reaching each item that has moved.
pub fn of_reach(before: Design, after: Design) -> List<Text> {
  moved =
    after.assembly.items.filter(item => route(before.assembly, after.assembly, item.id) is not none)
  moved.flat_map(
    item => wording.shift(Shift.of(before, after, item.id), after.assembly.label_of(item.id))
  )
}

// Returns the modules that an item has moved from and to, or none if it hasn't.
fn route(before: Assembly, after: Assembly, id: Int) -> (Item, Item)? {
  (from, to) = (try before.parent_of(id), try after.parent_of(id))
  if from.id == to.id { none } else { (from, to) }
}

// The ids of the modules that have gained or lost a moved item, at any depth.
fn regrouped(before: Assembly, after: Assembly) -> Set<Int> {
  var ids = Set<Int>()
  for item in after.items {
    if route(before, after, item.id) is none { continue }
    (was, now) = (with_holders(before, item.id), with_holders(after, item.id))
    for id in was + now {
      if was.has(id) != now.has(id) { ids.add(id) }
    }
  }

  ids
}

fn of_items(baseline: Design, design: Design) -> List<Text> {
  (before, after) = (baseline.assembly, design.assembly)
  modules = regrouped(before, after)
  var found = List<Text>()
  for item in after.items {
    earlier = before.item(item.id) else {
      found.push("Added {after.label_of(item.id)}")
      found += of_tick(after, false, item)
      continue
    }

    // A fixed price follows a move, so a new one needn't be an edit.
    is_price_carried =
      earlier.price_includes_contents and item.price_includes_contents and modules.has(item.id)

    found += of_move(baseline, design, item.id)
    found += of_tick(after, earlier.used_up_by_opening, item)
    found += of_seal(after, earlier, item)
    if is_price_carried { found += of_fixed_price(after, earlier, item) }
    if remainder(earlier, is_price_carried) != remainder(item, is_price_carried) {
      found.push("Edited {after.label_of(item.id)}")
    }
  }

  removed = before.items.filter(item => after.row_of(item.id) is none)
  found + removed.map(item => "Removed {before.label_of(item.id)}")
}

// An item without what has a sentence of its own: its place, its tick, its seal and a price that a
// move carried. It's called "Edited" just when this differs.
fn remainder(item: Item, is_price_carried: Bool) -> Item {
  Item {
    ..item,
    level: 0,
    used_up_by_opening: false,
    kind: if item.kind == :part { :part } else { :module },
    price: if is_price_carried { 0 } else { item.price },
  }
}

fn of_move(baseline: Design, design: Design, id: Int) -> List<Text> {
  (before, after) = (baseline.assembly, design.assembly)
  (from, to) = route(before, after, id) else return []
  (source, destination) = (after.label_from(before, from.id), after.label_of(to.id))
  moved = "Moved {after.label_of(id)} from {source} to {destination}"
  var shift = Shift.of(baseline, design, id)
  shift.stopped = shift.stopped.map(fault => as_in(design, fault))
  effects = wording.shift(shift, "it")
  [if effects.is_empty() { moved } else { "{moved}. {effects.join(" ")}" }]
}

fn of_tick(assembly: Assembly, was_ticked: Bool, item: Item) -> List<Text> {
  if item.used_up_by_opening == was_ticked { return [] }
  adverb = if item.used_up_by_opening { "now" } else { "no longer" }
  ["{assembly.label_of(item.id)} is {adverb} replaced whenever its module is opened"]
}

fn of_seal(assembly: Assembly, earlier: Item, item: Item) -> List<Text> {
  match (earlier.kind, item.kind) {
    (:module, :sealed_module) => ["Sealed {assembly.label_of(item.id)}"]
    (:sealed_module, :module) => ["Unsealed {assembly.label_of(item.id)}"]
    else => []
  }
}

fn of_fixed_price(assembly: Assembly, earlier: Item, item: Item) -> List<Text> {
  if item.price == earlier.price { return [] }
  (was, now) = (wording.cents(earlier.price.units), wording.cents(item.price.units))
  ["The fixed price of {assembly.label_of(item.id)} went from {was} to {now}"]
}

fn of_faults(before: [Fault], after: [Fault]) -> List<Text> {
  var found = List<Text>()
  for fault in after {
    if before.has(fault) { continue }
    verb = if before.any(earlier => earlier.id == fault.id) { "Edited" } else { "Added" }
    found.push("{verb} the fault “{fault.name}”")
  }

  for fault in before {
    if after.all(later => later.id != fault.id) { found.push("Removed the fault “{fault.name}”") }
  }

  found
}

fn of_site(before: Site, after: Site, name: Str) -> List<Text> {
  var found = List<Text>()
  for tool in after.tools {
    if not before.tools.has(tool) { found.push("Added {tool} to the {name}’s tools") }
  }

  for tool in before.tools {
    if not after.tools.has(tool) { found.push("Took {tool} from the {name}’s tools") }
  }

  if before.rush_days != after.rush_days {
    (was, now) = (wording.days(before.rush_days), wording.days(after.rush_days))
    found.push("The {name}’s rush orders went from {was} to {now}")
  }

  unedited = Site { ..before, tools: after.tools, rush_days: after.rush_days, packs: after.packs }
  if after != unedited { found.push("Changed the {name}’s figures") }
  found
}

fn of_packs(before: Design, after: Design, tier: Tier) -> List<Text> {
  (earlier, later) = (before.site(tier).packs, after.site(tier).packs)
  var found = List<Text>()
  for item in after.assembly.items {
    (was, now) = (earlier.get(item.id), later.get(item.id))
    if was == now { continue }
    label = after.assembly.label_of(item.id)
    found.push("The {tier.name}’s pack of {label} went from {pack_text(was)} to {pack_text(now)}")
  }

  for id, pack in earlier {
    if after.assembly.row_of(id) is not none { continue }
    found.push(
      "Removed the {tier.name}’s pack of {before.assembly.label_of(id)}, which was {pack_text(pack)}"
    )
  }

  found
}

fn pack_text(pack: Pack?) -> Text { pack?.with_commas() else "automatic" }

fn of_fleet(before: Fleet, after: Fleet) -> List<Text> {
  var found = List<Text>()
  if before.holding_percent != after.holding_percent {
    found.push("The holding cost went from {before.holding_percent}% to {after.holding_percent}%")
  }

  unedited = Fleet { ..before, holding_percent: after.holding_percent }
  if after != unedited { found.push("Changed the fleet’s figures") }
  found
}
