// Builds small designs from generated values, for other files' tests.
import ./assembly { Assembly, Item, Kind, Work }
import ./design { Design, Fault, Fleet, Site, Tier }
import ./fixtures { with_ticks }
import ./units { Confidence, HoldingRate }

type Need = nothing | owned_tool | missing_tool

pub data RowSeed {
  climb: u8,
  kind: Kind,
  price: u8,
  is_price_fixed: Bool,
  to_swap: (u8, Need),
  to_open: (u8, Need),
  is_broken: Bool,
  is_ticked: Bool,
}

fn work_from(seed: (u8, Need)) -> Work {
  tools: List<Text> = match seed.1 {
    :nothing => []
    :owned_tool => ["Pliers"]
    :missing_tool => ["Pliers", "Lathe"]
  }

  Work { minutes: seed.0, tools }
}

// The design has one fault, which always breaks the last row. Each item's id is its row.
pub fn design_from(unit: RowSeed, rest: [RowSeed]) -> Design {
  var items = List<Item>(), breaks = List<units.Id>()
  seeds = [unit] + rest[..min(rest.size, 8)]
  for row, seed in seeds {
    deepest = items.last().map(last => if last.kind == :part { last.level } else { last.level + 1 })
    items.push(Item {
      id: row,
      name: "Item {row}",
      level: deepest.map(level => max(1, level - seed.climb % 3)) else 0,
      kind: if row == 0 { :module } else { seed.kind },
      price: units.Usd.units(Int(seed.price) * 10),
      price_includes_contents: seed.is_price_fixed,
      swapping: work_from(seed.to_swap),
      opening: work_from(seed.to_open),
      used_up_by_opening: seed.is_ticked and row > 0 and seed.kind == :part,
    })

    if seed.is_broken or row == seeds.size - 1 { breaks.push(row) }
  }

  site = Site { tools: Set<Text>.of(["Pliers"]), hourly_rate: 60 }
  Design {
    assembly: Assembly.of(items) else panic("no level is too deep"),
    faults: [Fault { id: 99, name: "Fault", breaks, rate: 1 }],
    clinic: site,
    workshop: site,
    factory: site,
    fleet: Fleet { units: 1, downtime_cost: 0 },
  }
}

pub data SiteSeed { travel_cost: u8, travel_days: u8, count: u8, restock_months: units.Months }
pub data FaultSeed { rows: (u8, u8), rate: u8, stops_cooling: Bool }

pub data FleetSeed {
  unit: RowSeed,
  rest: List<RowSeed>,
  faults: List<FaultSeed>,
  sites: (SiteSeed, SiteSeed, SiteSeed),
  units: u8,
  confidence: Confidence,
}

fn site_from(seed: SiteSeed, tools: [Text]) -> Site {
  Site {
    tools: Set.of(tools),
    travel_cost: units.Usd.units(Int(seed.travel_cost) * 100),
    travel_days: units.Hundredths.units(seed.travel_days),
    hourly_rate: 6,
    count: 1 + seed.count % 8,
    restock_months: seed.restock_months,
  }
}

// This design has several faults, and three sites that differ.
pub fn fleet_from(seed: FleetSeed) -> Design {
  var design = design_from(seed.unit, seed.rest)
  size = design.assembly.items.size
  for at, fault in seed.faults[..min(seed.faults.size, 6)] {
    design.faults.push(Fault {
      id: 100 + at,
      name: "Fault {at}",
      breaks: [fault.rows.0 % size, fault.rows.1 % size],
      rate: units.Hundredths.units(Int(fault.rate) * 10),
      stops_cooling: fault.stops_cooling,
    })
  }

  design.clinic = site_from(seed.sites.0, [])
  design.workshop = site_from(seed.sites.1, ["Pliers"])
  design.factory = site_from(seed.sites.2, ["Pliers", "Lathe"])
  design.fleet = Fleet {
    units: 1 + seed.units % 40,
    downtime_cost: 20,
    confidence: seed.confidence,
  }

  design
}

pub fn covers_of(assembly: Assembly, row: Size) -> List<Size> {
  if row == 0 {
    []
  } else {
    covers_of(assembly, assembly.parents[row]) + [assembly.parents[row]]
  }
}

pub type PackSeeds = List<(Tier, u8, u8)>

// Sets packs of 0 to 3, for items whose ids are their rows.
pub fn with_packs(take design: Design, packs: PackSeeds) -> Design {
  for (tier, pick, pack) in packs {
    design.site(tier).packs[pick % design.assembly.items.size] = pack % 4
  }

  design
}

pub data StockSeed { packs: PackSeeds, rush_days: (u8, u8, u8), holding_percent: HoldingRate }

// This design has packs, rush orders and a holding cost too.
pub fn stocked_from(seed: FleetSeed, stock: StockSeed) -> Design {
  var design = with_packs(fleet_from(seed), stock.packs)
  design.clinic.rush_days = units.Hundredths.units(Int(stock.rush_days.0) * 10)
  design.workshop.rush_days = units.Hundredths.units(Int(stock.rush_days.1) * 10)
  design.factory.rush_days = units.Hundredths.units(Int(stock.rush_days.2) * 10)
  design.fleet.holding_percent = stock.holding_percent
  design
}

// The design with and without its ticks, and with and without these packs.
pub fn variants_of(design: Design, packs: PackSeeds) -> List<Design> {
  [design, with_ticks(design, [])].flat_map(each => [each, with_packs(each, packs)])
}
