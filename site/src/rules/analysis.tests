import ./fixtures { small_design }
import ./generated { FleetSeed, StockSeed, fleet_from, stocked_from }
import ./ideas { Trial, ideas_for, shortlist }

fn ideas_offered(design: Design) -> List<(Text, Int, F64)> {
  analysis = Analysis.of(design)
  trials = ideas_for(design, analysis).filter_map(idea => Trial.of(idea, design, analysis))
  shortlist(trials, analysis).map(trial => (trial.title, trial.rescued, trial.dollars))
}

test "a fault that never happens changes no total, warning, comparison or idea" (
  seed: FleetSeed,
  pick: u8,
) {
  var without = fleet_from(seed)
  without.factory.equip("Lathe", false)
  var design = copy without
  design.faults.push(Fault {
    id: 200,
    name: "Never",
    breaks: [pick % design.assembly.items.size],
    rate: 0,
  })

  (now, before) = (Analysis.of(design), Analysis.of(without))
  expect now.year == before.year and now.kits == before.kits
  expect now.stranded() == before.stranded()
  expect now.is_comparable_with(before) and before.is_comparable_with(now)
  expect ideas_offered(design) == ideas_offered(without)
}

test "a fault that neither design can repair doesn't stop a comparison, whatever its rates" {
  var happens = small_design()
  (happens.workshop.tools, happens.factory.tools) = (Set(), Set())
  var stopped = copy happens
  stopped.faults[2].rate = 0
  expect Analysis.of(stopped).is_comparable_with(Analysis.of(happens))
  expect Analysis.of(happens).is_comparable_with(Analysis.of(stopped))

  // The baseline's totals are still incomplete, beside those of a design that can repair it.
  expect not Analysis.of(small_design()).is_comparable_with(Analysis.of(happens))
}

// Adds up the chance of each way in which a repair's spares can be there or not, but for the one in
// which all are.
fn chance_of_waiting(shares: [F64]) -> F64 {
  List
    .filled_by(1 << shares.size, bits => {
      var chance = 1.0
      for at, share in shares {
        chance *= if (bits >> at) % 2 == 1 { share } else { 1.0 - share }
      }

      chance
    })[1..]
    .sum()
}

fn is_near(found: F64, wanted: F64) -> Bool { (found - wanted).abs() <= 1e-9 * (1.0 + wanted) }

test "the totals are the repairs, plus a rush order whenever a spare is missing, plus holding" (
  seed: FleetSeed,
  stock: StockSeed,
) {
  design = stocked_from(seed, stock)
  found = Analysis.of(design)
  var waiting = 0.0
  for outcome in found.outcomes {
    (tier, repair) = outcome.best() else continue
    if not outcome.fault.stops_cooling or outcome.fault.rate == 0 { continue }
    shares = repair.replaced_rows().map(row => {
      spare = found.kits[Int(tier)].spare(row) else panic("the repair is sent there")
      spare.empty_a_year() / spare.used_a_year
    })

    repairs = F64(outcome.fault.rate.units) / 100.0 * F64(design.fleet.units) / 100.0
    days = repairs * chance_of_waiting(shares) * F64(design.site(tier).rush_days.units) / 100.0
    expect is_near(found.waiting_days_of(outcome.fault.id) else -1.0, days)
    waiting += days
  }

  holding = found.stock_dollars() / 100.0 * F64(stock.holding_percent)
  expect is_near(found.days_without_cooling(), found.year.repair_days + waiting)
  expect is_near(found.dollars(), found.year.repair_dollars + 20.0 * waiting + holding)
}

test "raising a pack of 1 or more changes no remedy, and adds no days" (
  seed: FleetSeed,
  stock: StockSeed,
  more: u8,
) {
  design = stocked_from(seed, stock)
  before = Analysis.of(design)
  for kit in before.kits {
    for spare in kit.spares {
      var raised = copy design
      raised.site(kit.tier).packs[spare.item_id] = spare.quantity + 1 + more
      after = Analysis.of(raised)
      expect after.outcomes == before.outcomes
      expect after.days_without_cooling() <= before.days_without_cooling()
    }
  }
}

test "rush orders and holding change no remedy or kit, and at 0 add nothing to the totals" (
  seed: FleetSeed,
  stock: StockSeed,
) {
  plain = Analysis.of(fleet_from(seed))
  expect plain.days_without_cooling() == plain.year.repair_days
  expect plain.dollars() == plain.year.repair_dollars
  charged = Analysis.of(stocked_from(seed, StockSeed { ..stock, packs: [] }))
  expect charged.outcomes == plain.outcomes and charged.kits == plain.kits
}
