// A refrigerator that's small enough to work out by hand.
import ./assembly { Assembly, Item, Work }
import ./design { Design, Fault, Fleet, Site }

pub const fridge = 1
pub const control_box = 2
pub const fuse = 3
pub const board = 4
pub const circuit = 5
pub const compressor = 6

pub fn small_assembly() -> Assembly {
  Assembly.of([
    Item {
      id: fridge,
      name: "Fridge",
      kind: :module,
      price: 500,
      swapping: Work { minutes: 60, tools: ["Trolley"] },
      opening: Work { minutes: 10 },
    },
    Item {
      id: control_box,
      name: "Box",
      level: 1,
      kind: :module,
      price: 20,
      swapping: Work { minutes: 15 },
      opening: Work { minutes: 20, tools: ["Screwdriver"] },
    },
    Item { id: fuse, name: "Fuse", level: 2, price: 2, swapping: Work { minutes: 5 } },
    Item {
      id: board,
      name: "Board",
      level: 2,
      price: 80,
      swapping: Work { minutes: 30, tools: ["Iron"] },
    },
    Item {
      id: circuit,
      name: "Circuit",
      level: 1,
      kind: :sealed_module,
      price: 100,
      swapping: Work { minutes: 120, tools: ["Torch"] },
      opening: Work { minutes: 30 },
    },
    Item {
      id: compressor,
      name: "Compressor",
      level: 2,
      price: 200,
      swapping: Work { minutes: 40 },
    },
  ]) else panic("the rows make an outline")
}

// Gives each name after a dash for each level.
pub fn sketch(assembly: Assembly) -> Text {
  assembly.items.map(item => "-".repeat(item.level) + item.name).join(" ")
}

// A minute without cooling costs 10 cents. A minute's labor costs 10 cents at the clinic, 20 at the
// workshop and a dollar at the factory.
pub fn small_design() -> Design {
  Design {
    assembly: small_assembly(),
    faults: [
      Fault { id: 11, name: "Fuse blows", breaks: [fuse], rate: 20 },
      Fault { id: 12, name: "Lightning", breaks: [fuse, board], rate: 5 },
      Fault { id: 13, name: "Seized", breaks: [compressor], rate: 2 },
      Fault { id: 14, name: "Display dims", breaks: [board], rate: 10, stops_cooling: false },
    ],
    clinic: Site {
      tools: Set<Text>.of(["Screwdriver"]),
      travel_days: 0.5,
      hourly_rate: 6,
      count: 10,
    },
    workshop: Site {
      tools: Set<Text>.of(["Screwdriver", "Iron", "Torch"]),
      travel_cost: 50,
      travel_days: 4,
      hourly_rate: 12,
      count: 2,
      restock_months: 6,
    },
    factory: Site {
      tools: Set<Text>.of(["Screwdriver", "Iron", "Torch", "Trolley"]),
      travel_cost: 400,
      travel_days: 30,
      hourly_rate: 60,
    },
    fleet: Fleet { units: 200, downtime_cost: 144 },
  }
}

// Ticks these parts, and no others.
pub fn with_ticks(design: Design, ids: [Int]) -> Design {
  items = design.assembly.items.map(item => Item { ..item, used_up_by_opening: ids.has(item.id) })
  Design { ..design, assembly: Assembly.of(items) else panic("only ticks changed") }
}

// This has 20 modules of 10 parts, and a fault for each part.
pub fn large_design() -> Design {
  var items: List<Item> = [small_assembly().items[0]], faults = List<Fault>()
  for group in 1..=20 {
    opening = Work { minutes: 10, tools: [if group % 2 == 0 { "Iron" } else { "Screwdriver" }] }
    items.push(Item { id: group * 100, name: "Module {group}", level: 1, kind: :module, opening })
    for id in group * 100 + 1..=group * 100 + 10 {
      items.push(Item { id, name: "Part {id}", level: 2, price: 30 })
      faults.push(Fault { id: id + 50, name: "Fault {id}", breaks: [id], rate: 1 })
    }
  }

  Design { ..small_design(), assembly: Assembly.of(items) else panic("it's an outline"), faults }
}
