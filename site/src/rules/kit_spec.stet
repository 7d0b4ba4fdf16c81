// What belongs in a site's kit, in terms of the repairs that are sent there.
import ./design { Design, Site, Tier }
import ./kit { Kit, Spare }
import ./outcome { Outcome }
import ./outcome_spec { failures_a_year, is_sent_to, repair_at }

pub spec fn is_kit_of(kit: Kit, design: Design, outcomes: [Outcome], tier: Tier) -> Bool {
  kit.tier == tier
    and kit.site_count == site_of(design, tier).count
    and are_spares_of(kit.spares, design, outcomes, tier)
    and every spare in kit.spares {
      pack = site_of(design, tier).packs.get(spare.item_id)
      if pack is none { spare.quantity >= 1 } else { pack == spare.quantity }
    }
}

// Every item that's needed has one line, and nothing else has any.
pub spec fn are_spares_of(
  spares: [Spare],
  design: Design,
  outcomes: [Outcome],
  tier: Tier,
) -> Bool {
  items = design.assembly.items
  spares.all_distinct(spare => spare.item_id)
    and (every row in 0..items.size {
      if is_needed(outcomes, tier, row) {
        any spare in spares { spare.item_id == items[row].id }
      }
    })
    and every spare in spares {
      any row in 0..items.size {
        is_needed(outcomes, tier, row) and is_line_for(spare, design, outcomes, tier, row)
      }
    }
}

pub spec fn is_line_for(
  spare: Spare,
  design: Design,
  outcomes: [Outcome],
  tier: Tier,
  row: Int,
) -> Bool {
  is_spare_for(spare, design, row)
    and identical(spare.used_a_year, used_a_year(outcomes, tier, row, design.fleet.units))
}

pub spec fn is_spare_for(spare: Spare, design: Design, row: Int) -> Bool {
  item = design.assembly.items.get(row) else return false
  spare.item_id == item.id and spare.cents_each == design.assembly.spare_prices[row].units
}

pub spec fn is_needed(outcomes: [Outcome], tier: Tier, row: Int) -> Bool {
  any outcome in outcomes { takes_spare(outcome, tier, row) }
}

// The fault does happen, and is sent to this site, whose repair replaces this row.
pub spec fn takes_spare(outcome: Outcome, tier: Tier, row: Int) -> Bool {
  outcome.fault.rate > 0
    and is_sent_to(outcome, tier)
    and repair_at(outcome, tier) is some(repair)
    and any step in repair.steps { step.row == row and step.action == :replace }
}

pub spec fn used_a_year(outcomes: [Outcome], tier: Tier, row: Int, units: Int) -> F64 {
  last = outcomes.last() else return 0.0
  earlier = used_a_year(outcomes[..outcomes.size - 1], tier, row, units)
  if takes_spare(last, tier, row) { earlier + failures_a_year(last.fault, units) } else { earlier }
}

pub spec fn site_of(design: Design, tier: Tier) -> Site {
  match tier {
    :clinic => design.clinic
    :workshop => design.workshop
    :factory => design.factory
  }
}
