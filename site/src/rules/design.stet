// All that the engineer describes: the refrigerator, how it fails and who repairs it.
import json { Json }
import ./assembly { Assembly, Work, tool_list }
import ./units { Confidence, Count, Days, HoldingRate, Id, Months, Name, Pack, Price, Rate }

// These go from the nearest to the farthest.
pub table Tier | label: Str          | short_label: Str {
  clinic       | "Clinic"            | "Clinic"
  workshop     | "District workshop" | "Workshop"
  factory      | "Factory"           | "Factory"
}

pub data Site {
  tools: Set<Text> = Set(),
  // Getting the refrigerator and the person who mends it together, for one repair.
  travel_cost: Price = 0,
  travel_days: Days = 0,
  hourly_rate: Price = 0,
  // How many such sites share the fleet, and how long each waits for new spares.
  count: Count = 1,
  restock_months: Months = 12,
  // How long a repair waits when one of its spares has run out.
  rush_days: Days = 0,
  // How many of an item each such site keeps, by the item's id, where the engineer has decided.
  packs: Map<Id, Pack> = Map(),
}

pub Site is Json

pub fn Site.can_do(self, work: Work) -> Bool { work.tools.all(tool => @tools.has(tool)) }

// A site whose pack of an item is 0 never replaces it.
pub fn Site.may_stock(self, id: Id) -> Bool { @packs.get(id) != 0 }

pub fn Site.equip(edit self, tool: Str, has_it: Bool) {
  @tools.retain(other => other != tool)
  if has_it { @tools.add(tool) }
}

// One fault can break several items at once, as lightning does.
pub data Fault { key id: Id, name: Name, breaks: List<Id>, rate: Rate, stops_cooling: Bool = true }
pub Fault is Json

pub fn Fault.times_a_year(self, units: Int) -> F64 { F64(@rate.units * units) / 10_000.0 }

pub data Fleet {
  units: Count,
  // What a day without cooling costs, in lost vaccine and missed sessions.
  downtime_cost: Price,
  // How sure a site wants to be, in percent, that a spare lasts until it's restocked.
  confidence: Confidence = 95,
  // What a year of keeping spares on shelves costs, in percent of their price.
  holding_percent: HoldingRate = 0,
}

pub Fleet is Json

pub data Design {
  assembly: Assembly,
  faults: List<Fault>,
  clinic: Site,
  workshop: Site,
  factory: Site,
  fleet: Fleet,
}
  where are_faults_of(faults, assembly),
    "each fault needs its own id, and has to break listed items",
    are_packs_of(clinic, assembly)
      and are_packs_of(workshop, assembly)
      and are_packs_of(factory, assembly), "each pack has to be for a listed item"

pub Design is Json

fn are_faults_of(faults: [Fault], assembly: Assembly) -> Bool {
  item_ids = Set.of(assembly.items.map(item => item.id))
  Set.of(faults.map(fault => fault.id)).size == faults.size
    and faults.all(
      fault => not fault.breaks.is_empty() and fault.breaks.all(id => item_ids.has(id))
    )
}

fn are_packs_of(site: Site, assembly: Assembly) -> Bool {
  site.packs.all((id, _) => assembly.row_of(id) is not none)
}

pub fn Design.site(self, tier: Tier) -> edit Site {
  match tier {
    :clinic => @clinic
    :workshop => @workshop
    :factory => @factory
  }
}

// Every tool that some work needs or some site has.
pub fn Design.tools(self) -> List<Text> {
  var names = @assembly.tools()
  for tier in Tier.all {
    for tool in @site(tier).tools { names.push(tool) }
  }

  tool_list(names)
}

// Returns the lowest id that no item or fault has. A file may hold the highest that there is.
// The baseline's ids count too, or a new item could be taken for one that has been deleted.
pub fn Design.unused_id(self, baseline: Design) -> Id {
  claim every item in @assembly.items + baseline.assembly.items { item.id != result }
  claim every fault in @faults + baseline.faults { fault.id != result }

  var taken = Set<Id>(), id: Id = 0
  for item in @assembly.items + baseline.assembly.items { taken.add(item.id) }
  for fault in @faults + baseline.faults { taken.add(fault.id) }
  while taken.has(id) { id += 1 }
  id
}
