// With no part ticked, every figure has to be what it was before there were ticks.
import codec
import random
import sha256
import ./analysis { Analysis }
import ./assembly { Assembly, Item, Kind, Work }
import ./design { Design, Fault, Tier }
import ./fixtures { small_design }
import ./units

const tools: List<Text> = ["Screwdriver", "Iron", "Torch", "Trolley"]

fn drawn_work(edit rng: random.Rng) -> Work {
  minutes = rng.below(2) * 10
  Work { minutes, tools: if rng.below(4) == 0 { [tools[rng.below(4)]] } else { [] } }
}

// Its prices and minutes are few and often 0, so that many repairs tie.
fn drawn_design(edit rng: random.Rng) -> Design {
  var items: List<Item> = [Item { id: 0, name: "Unit", kind: :module }], faults = List<Fault>()
  for id in 1..12 {
    above = items[id - 1]
    deepest = if above.kind == :part { above.level } else { above.level + 1 }
    items.push(Item {
      id,
      name: "Item {id}",
      level: max(1, deepest - rng.below(2)),
      kind: [Kind.part, :part, :module, :module, :sealed_module][rng.below(5)],
      price: units.Usd.units(rng.below(3) * 100),
      swapping: drawn_work(edit rng),
      opening: drawn_work(edit rng),
    })

    faults.push(Fault { id, name: "Fault {id}", breaks: [id, 1 + rng.below(11)], rate: 3 })
  }

  assembly = Assembly.of(items) else panic("no level is too deep")
  var design = Design { ..small_design(), assembly, faults }
  for tier in Tier.all {
    design.site(tier).rush_days = 5
    design.site(tier).packs[rng.below(12)] = rng.below(2)
  }

  design.fleet.holding_percent = 20
  design
}

fn figures_of(design: Design) -> Text {
  found = Analysis.of(design)
  var text = ""
  for outcome in found.outcomes {
    for tier in Tier.all {
      for step in outcome.at(tier)?.steps else [] {
        text.add("{tier.name} {step.action.name} {step.row} {step.bill.total()}\n")
      }
    }
  }

  for kit in found.kits {
    for spare in kit.spares {
      text.add("{kit.tier.name} {spare.quantity} {design.assembly.label_of(spare.item_id)}\n")
    }
  }

  totals = [found.days_without_cooling(), found.dollars(), found.stock_dollars()]
  text + totals.map(total => total.to_fixed(4)).join(" ")
}

// The digest was recorded by running this file on the program as it was before ticks.
test "500 designs with no ticks have the remedies, kits and totals that they had" {
  var rng = random.new(17), all = ""
  for _ in 0..500 { all.add(figures_of(drawn_design(edit rng))) }
  expect (all.lines().size, codec.hex(sha256.sha256(all))[..16]) == (37_496, "16d02c05bff5866e")
}
