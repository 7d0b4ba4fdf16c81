import ./analysis { Analysis }
import ./assembly { Assembly }
import ./design { Fleet, Site }
import ./fixtures { circuit, control_box, fridge, fuse, small_design }
import ./generated { FleetSeed, PackSeeds, fleet_from, with_packs }

fn contents(design: Design) -> List<List<Text>> {
  kits = Analysis.of(design).kits
  kits.map(
    kit => kit.spares.map(spare => "{spare.quantity} {design.assembly.label_of(spare.item_id)}")
  )
}

test "each site stocks what its own repairs use" {
  // A clinic expects 4 fuses and 3 boxes in its year, and a workshop 1 circuit in its six months.
  expect contents(small_design()) == [["6 Box", "8 Fuse"], ["3 Circuit"], []]

  analysis = Analysis.of(small_design())
  expect analysis.kits[0].spares[0].faults == ["Lightning", "Display dims"]
  expect analysis.stock_dollars() == 10.0 * 628.0 + 2.0 * 900.0
}

test "a rare fault still has a spare, and one that never happens doesn't" {
  var design = small_design()
  design.faults[2].rate = 0.01
  expect contents(design)[1] == ["1 Circuit"]
  design.faults[2].rate = 0
  expect contents(design)[1].is_empty()
}

test "a set pack is the quantity, but stocks nothing that no repair there uses" {
  var design = small_design()
  (design.clinic.packs[fuse], design.clinic.packs[circuit]) = (2, 9)
  expect contents(design) == [["6 Box", "2 Fuse"], ["3 Circuit"], []]
}

test "a site with none of a spare replaces its module, and still opens a module that it has none of" {
  var design = small_design()
  design.clinic.packs[fuse] = 0
  expect contents(design) == [["12 Box"], ["3 Circuit"], []]
  design.clinic.packs = Map()
  design.clinic.packs[control_box] = 0
  expect contents(design) == [["8 Fuse"], ["5 Fuse", "12 Board", "3 Circuit"], []]
}

test "quantities match the Poisson distribution, as summed term by term elsewhere" {
  expect enough_for(0.05, 95) == 0 and enough_for(0.06, 95) == 1
  expect enough_for(4.0, 50) == 4 and enough_for(4.0, 95) == 8 and enough_for(10.0, 99) == 18
  expect enough_for(1000.0, 95) == 1052 and enough_for(1_000_000.0, 99) == 1_002_327
}

// The Poisson distribution as a textbook gives it, which is exact enough up to an average of 700.
fn chance_of_at_most(count: Int, average: F64) -> F64 {
  var term = (-average).exp(), chance = 0.0
  for failures in 1..=count + 1 {
    chance += term
    term *= average / F64(failures)
  }

  chance
}

test "each kit has the fewest spares that last at the chosen confidence" (seed: FleetSeed) {
  design = fleet_from(seed)
  (kits, wanted) = (Analysis.of(design).kits, F64(design.fleet.confidence) / 100.0)
  for at, site in [design.clinic, design.workshop, design.factory] {
    for spare in kits[at].spares {
      average = spare.used_a_year / F64(site.count) * (F64(site.restock_months) / 12.0)
      expect chance_of_at_most(spare.quantity, average) >= wanted
      expect spare.quantity == 1 or chance_of_at_most(spare.quantity - 1, average) < wanted
    }
  }
}

test "more failures never need fewer spares" (hundredths: u16, more: u8, confidence: Confidence) {
  expected = F64(hundredths) / 100.0
  expect enough_for(expected, confidence) <= enough_for(expected + F64(more) / 100.0, confidence)
}

// A pack's nth spare is used if there are at least n calls, and every other call finds none.
fn textbook_empty_share(pack: Int, average: F64) -> F64 {
  served = List.filled_by(pack, earlier => 1.0 - chance_of_at_most(earlier, average)).sum()
  (average - served) / average
}

test "each spare's shelf is empty as often as the textbook says" (
  seed: FleetSeed,
  packs: PackSeeds,
) {
  design = with_packs(fleet_from(seed), packs)
  kits = Analysis.of(design).kits
  for at, site in [design.clinic, design.workshop, design.factory] {
    for spare in kits[at].spares {
      average = spare.used_a_year / F64(site.count) * (F64(site.restock_months) / 12.0)
      wanted = spare.used_a_year * textbook_empty_share(spare.quantity, average)
      expect (spare.empty_a_year() - wanted).abs() < 1e-9
    }
  }
}

test "the share that finds the shelf empty is right for the rarest spare and the busiest" {
  // With one on the shelf, half of a tiny average is left. With the average, it's 1 / √(2π × that).
  expect (share_beyond(1, 1e-11) / 5e-12 - 1.0).abs() < 1e-9
  expect share_beyond(1_000_000, 1e6).to_fixed(9) == "0.000398942"
  expect share_beyond(1_000_000, 1e8).to_fixed(9) == "0.990000000"
  expect share_beyond(1_000_000, 0.3) == 0.0
}

test "a larger pack is never empty more often" (hundredths: u16, pack: u16, more: u8) {
  expected = (F64(hundredths) + 1.0) / 100.0
  for size in [Int(pack), Int(pack % 800)] {
    expect 0.0 <= share_beyond(size + more, expected) <= share_beyond(size, expected) <= 1.0
  }
}

test "the largest figures that can be typed don't overflow" {
  var design = small_design(), items = small_design().assembly.items
  for edit item in items {
    (item.price, item.swapping.minutes, item.opening.minutes) = (1_000_000, 10_000, 10_000)
  }

  design.assembly = Assembly.of(items) else panic("only figures changed")
  design.faults[0].rate = 1000
  design.fleet = Fleet {
    units: 1_000_000,
    downtime_cost: 1_000_000,
    confidence: 50,
    holding_percent: 100,
  }

  for tier in Tier.all {
    design.site(tier) = Site {
      tools: small_design().factory.tools,
      travel_cost: 1_000_000,
      travel_days: 1000,
      hourly_rate: 1_000_000,
      restock_months: 120,
      rush_days: 1000,
    }
  }

  // Labor is so dear that every fault takes a whole unit: 10.17 a year for each of a million.
  expect contents(design)[0] == ["101700000 Fridge"]

  // With one in each kit, nearly all of the 10,070,000 repairs that stop the cooling wait 1,000
  // days.
  design.clinic.packs[fridge] = 1
  expect (Analysis.of(design).waiting_days() / 1e6).to_fixed(1) == "10070.0"
}
