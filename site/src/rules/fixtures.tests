// A refrigerator that's small enough to work out by hand.
import ./assembly { Assembly, Item, Work }

pub const fridge = 1
pub const control_box = 2
pub const fuse = 3
pub const board = 4
pub const circuit = 5
pub const compressor = 6

pub fn small_assembly() -> Assembly {
  Assembly.of([
    Item {
      id: fridge,
      name: "Fridge",
      kind: :module,
      price: 500,
      swapping: Work { minutes: 60, tools: ["Trolley"] },
      opening: Work { minutes: 10 },
    },
    Item {
      id: control_box,
      name: "Box",
      level: 1,
      kind: :module,
      price: 20,
      swapping: Work { minutes: 15 },
      opening: Work { minutes: 20, tools: ["Screwdriver"] },
    },
    Item { id: fuse, name: "Fuse", level: 2, price: 2, swapping: Work { minutes: 5 } },
    Item {
      id: board,
      name: "Board",
      level: 2,
      price: 80,
      swapping: Work { minutes: 30, tools: ["Iron"] },
    },
    Item {
      id: circuit,
      name: "Circuit",
      level: 1,
      kind: :sealed_module,
      price: 100,
      swapping: Work { minutes: 120, tools: ["Torch"] },
      opening: Work { minutes: 30 },
    },
    Item {
      id: compressor,
      name: "Compressor",
      level: 2,
      price: 200,
      swapping: Work { minutes: 40 },
    },
  ]) else panic("the rows make an outline")
}

// Gives each name after a dash for each level.
pub fn sketch(assembly: Assembly) -> Text {
  assembly.items.map(item => "-".repeat(item.level) + item.name).join(" ")
}
