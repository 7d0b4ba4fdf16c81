// What a fault's wait for spares comes to, in terms of the kit at the site that it's sent to.
import ./assembly { Item }
import ./design { Design, Tier }
import ./kit { Kit, Spare }
import ./kit_spec { site_of }
import ./outcome { Outcome }
import ./outcome_spec { failures_a_year, is_sent_to, is_unrepairable, repair_at }
import ./repair { Repair }

// Each repair waits for one of its site's rush orders, unless all of its spares are there.
pub spec fn is_wait_of(days: F64, design: Design, outcome: Outcome, kits: [Kit]) -> Bool {
  if not outcome.fault.stops_cooling or is_unrepairable(outcome) { return identical(days, 0.0) }
  every tier: Tier {
    if is_sent_to(outcome, tier) { identical(days, wait_at(design, outcome, kits, tier)) }
  }
}

spec fn wait_at(design: Design, outcome: Outcome, kits: [Kit], tier: Tier) -> F64 {
  repair = repair_at(outcome, tier) else return 0.0
  kit = kits.get(Int(tier)) else return 0.0
  rush_days = F64(site_of(design, tier).rush_days.units) / 100.0
  any_missing = 1.0 - chance_of_all(kit.spares, design.assembly.items, repair)
  failures_a_year(outcome.fault, design.fleet.units) * rush_days * any_missing
}

// The spares that this repair takes run out independently.
pub spec fn chance_of_all(spares: [Spare], items: [Item], repair: Repair) -> F64 {
  last = spares.last() else return 1.0
  earlier = chance_of_all(spares[..spares.size - 1], items, repair)
  if is_taken(last, items, repair) { earlier * (1.0 - last.empty_share) } else { earlier }
}

pub spec fn is_taken(spare: Spare, items: [Item], repair: Repair) -> Bool {
  any step in repair.steps {
    step.action == :replace and items.get(step.row)?.id == spare.item_id
  }
}
