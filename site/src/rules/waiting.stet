// The days without cooling that are spent waiting for a spare that has run out.
import ./design { Design }
import ./kit { Kit, Spare }
import ./outcome { Outcome }
import ./waiting_spec { chance_of_all, is_taken, is_wait_of }

// Returns one fault's days in a year, over the whole fleet. `kits` has one for each tier.
pub fn days_waiting(design: Design, outcome: Outcome, kits: [Kit]) -> F64 {
  proved require kits.size == 3
  claim is_wait_of(result, design, outcome, kits)

  // Nobody loses cooling to a fault that leaves it on, however bare the shelves are.
  claim if not outcome.fault.stops_cooling { result == 0.0 }

  if not outcome.fault.stops_cooling { return 0.0 }
  (tier, repair) = outcome.best() else return 0.0
  wanted = repair.replaced_rows().map(row => design.assembly.items[row].id)

  // One rush order brings all that's missing.
  var all_there = 1.0
  spares = kits[Int(tier)].spares
  for at, spare in spares {
    invariant identical(all_there, chance_of_all(spares[..at], design.assembly.items, repair))

    prove wanted.has(spare.item_id) == is_taken(spare, design.assembly.items, repair)
    if wanted.has(spare.item_id) { all_there *= 1.0 - spare.empty_share }
  }

  rush_days = F64(design.site(tier).rush_days.units) / 100.0
  outcome.fault.times_a_year(design.fleet.units) * rush_days * (1.0 - all_there)
}
