// The design that a first visit opens: a solar vaccine refrigerator. Its figures are made up.
import ./rules/assembly { Assembly, Item, Kind, Work }
import ./rules/design { Design, Fault, Fleet, Site }
import ./rules/units { Minutes, Name, Price, Rate }

const screwdriver = "Screwdriver"
const wrench = "Wrench"
const meter = "Multimeter"
const iron = "Soldering iron"
const torch = "Brazing kit"
const hoist = "Hoist"

pub fn solar_refrigerator() -> Design {
  assembly = solar_assembly()
  Design {
    faults: solar_faults(assembly),
    assembly,
    clinic: Site {
      tools: Set<Text>.of([screwdriver]),
      travel_days: 0.25,
      hourly_rate: 4,
      count: 120,
      rush_days: 10,
    },
    workshop: Site {
      tools: Set<Text>.of([screwdriver, wrench, meter, iron, torch]),
      travel_cost: 140,
      travel_days: 6,
      hourly_rate: 15,
      count: 6,
      restock_months: 6,
      rush_days: 5,
    },
    factory: Site {
      tools: Set<Text>.of([screwdriver, wrench, meter, iron, torch, hoist]),
      travel_cost: 850,
      travel_days: 40,
      hourly_rate: 70,
      restock_months: 3,
    },
    fleet: Fleet { units: 300, downtime_cost: 60, holding_percent: 20 },
  }
}

// The example as a browser may have saved it, before there were rush orders or a holding cost.
pub fn older_refrigerator() -> Design {
  var design = solar_refrigerator()
  (design.clinic.rush_days, design.workshop.rush_days, design.fleet.holding_percent) = (0, 0, 0)
  design
}

// This keeps the example's sites, as a place to start.
pub fn empty_refrigerator() -> Design {
  unit =
    group(0, "Refrigerator", 200, swapping: work(120, [hoist]), opening: work(5, [screwdriver]))
  assembly = Assembly.of([unit]) else panic("one module is an outline")
  Design { ..solar_refrigerator(), assembly, faults: [] }
}

fn solar_assembly() -> Assembly {
  var items: List<Item> = [
    group(0, "Solar refrigerator", 180, swapping: work(120, [hoist]), opening: work(5)),
    group(1, "Control box", 25, swapping: work(30, [screwdriver, meter]), opening: work(10, [
      screwdriver,
    ])),
    group(
      2,
      "Controller",
      14,
      swapping: work(15, [screwdriver]),
      opening: work(15, [screwdriver]),
      kind: :sealed_module,
    ),
    component(3, "Logic board", 85, work(45, [iron])),
    component(3, "Relay", 6, work(5)),
    component(3, "Display", 18, work(10, [screwdriver])),
    component(2, "Fuse", 1.5, work(5)),
    component(2, "Surge arrester", 12, work(10, [screwdriver])),
    group(1, "Cooling unit", 60, swapping: work(240, [wrench, hoist]), opening: work(25, [wrench])),
    group(
      2,
      "Gas circuit",
      70,
      swapping: work(180, [wrench, torch]),
      opening: work(90, [torch]),
      kind: :sealed_module,
    ),
    component(3, "Compressor", 260, work(90, [torch])),
    component(3, "Condenser", 75, work(60, [torch])),
    component(3, "Filter drier", 9, work(30, [torch])),
    component(2, "Compressor drive", 110, work(20, [screwdriver, meter])),
    component(2, "Fan", 16, work(15, [screwdriver])),
    group(1, "Cabinet", 40, swapping: work(420, [wrench, hoist]), opening: work(15)),
    component(2, "Insulated liner", 520, work(600, [wrench, hoist])),
    component(2, "Lid gasket", 14, work(20)),
    component(2, "Sensor", 8, work(15, [screwdriver, meter])),
  ]
  for row, edit item in items { item.id = row + 1 }
  Assembly.of(items) else panic("the example is an outline")
}

fn solar_faults(assembly: Assembly) -> List<Fault> {
  var faults: List<Fault> = [
    fault(assembly, "Lightning surge", 2, ["Logic board", "Fuse", "Surge arrester"]),
    fault(assembly, "Fuse blows", 9, ["Fuse"]),
    fault(assembly, "Relay sticks", 5, ["Relay"]),
    fault(assembly, "Display fades", 3, ["Display"], stops_cooling: false),
    fault(assembly, "Fan seizes", 7, ["Fan"]),
    fault(assembly, "Drive overheats", 2, ["Compressor drive", "Fan"]),
    fault(assembly, "Compressor burns out", 1.2, ["Compressor", "Filter drier"]),
    fault(assembly, "Gas leaks", 1.5, ["Condenser"]),
    fault(assembly, "Sensor drifts", 4, ["Sensor"]),
    fault(assembly, "Gasket splits", 6, ["Lid gasket"], stops_cooling: false),
    fault(assembly, "Flood damage", 0.2, ["Control box", "Cooling unit", "Insulated liner"]),
  ]
  for at, edit listed in faults { listed.id = assembly.items.size + at + 1 }
  faults
}

fn work(minutes: Minutes, take tools: List<Text> = []) -> Work { Work { minutes, tools } }

fn component(level: Size, name: Name, price: Price, swapping: Work) -> Item {
  Item { id: 0, name, level, price, swapping }
}

fn group(
  level: Size,
  name: Name,
  price: Price,
  swapping: Work,
  opening: Work,
  kind: Kind = :module,
) -> Item {
  Item { id: 0, name, level, kind, price, swapping, opening }
}

fn fault(
  assembly: Assembly,
  name: Name,
  rate: Rate,
  broken: [Text],
  stops_cooling: Bool = true,
) -> Fault {
  breaks = assembly.items.filter(item => broken.has(item.name)).map(item => item.id)
  Fault { id: 0, name, breaks, rate, stops_cooling }
}
