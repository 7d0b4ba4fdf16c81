// All that's worked out from a design.
import ./design { Design, Fault, Fleet, Tier }
import ./kit { Kit }
import ./kit_spec { is_kit_of, is_needed, site_of }
import ./outcome { Outcome, Year, outcomes_of }
import ./outcome_spec { days_a_year, dollars_a_year, is_missed, is_outcome_of, misses_no_more }
import ./waiting
import ./waiting_spec { is_wait_of }

// `waits` has the days a year that each outcome's repairs spend waiting for spares.
pub data Analysis {
  outcomes: List<Outcome>,
  year: Year,
  kits: List<Kit>,
  waits: List<F64>,
  fleet: Fleet,
}

pub fn Analysis.of(design: Design) -> Analysis {
  claim result.outcomes.size == design.faults.size
  claim every at, fault in design.faults { is_outcome_of(result.outcomes[at], design, fault) }
  claim identical(result.year.repair_days, days_a_year(result.outcomes, design.fleet.units))
  claim identical(result.year.repair_dollars, dollars_a_year(result.outcomes, design.fleet.units))
  claim result.kits.size == 3 and every tier: Tier {
    is_kit_of(result.kits[Int(tier)], design, result.outcomes, tier)
  }

  claim result.fleet == design.fleet and result.waits.size == design.faults.size
  claim every at, outcome in result.outcomes {
    is_wait_of(result.waits[at], design, outcome, result.kits)
  }

  // No kit has a line with nothing packed, as it would if a repair there needed a pack of 0.
  claim every kit in result.kits {
    every spare in kit.spares { spare.quantity >= 1 }
  }

  outcomes = outcomes_of(design)
  prove every tier: Tier {
    every row, item in design.assembly.items {
      if is_needed(outcomes, tier, row) { site_of(design, tier).packs.get(item.id) != 0 }
    }
  }

  Analysis.from_outcomes(design, outcomes)
}

// A quicker `Analysis.of`, for a design that differs from this analysis's only in the pack of a
// spare that's in the tier's kit. That can change no remedy but one that replaces the spare.
pub fn Analysis.repacked(self, design: Design, tier: Tier, item_id: Int) -> Analysis {
  row = design.assembly.row_of(item_id) else panic("a kit's spares are listed items")
  outcomes = @outcomes.map(outcome => if outcome.at(tier)?.plan.get(row) == :replace {
    Outcome.of(design, outcome.fault)
  } else {
    outcome
  })

  Analysis.from_outcomes(design, outcomes)
}

fn Analysis.from_outcomes(design: Design, take outcomes: List<Outcome>) -> Analysis {
  kits = Tier.all.map(tier => Kit.of(design, outcomes, tier))
  waits = outcomes.map(outcome => waiting.days_waiting(design, outcome, kits))
  Analysis {
    year: Year.of(outcomes, design.fleet.units),
    kits,
    outcomes,
    waits,
    fleet: design.fleet,
  }
}

pub fn Analysis.days_without_cooling(self) -> F64 { @year.repair_days + @waiting_days() }

pub fn Analysis.waiting_days(self) -> F64 { @waits.sum() }

// The whole year's cost.
pub fn Analysis.dollars(self) -> F64 {
  @year.repair_dollars + @waiting_dollars() + @holding_dollars()
}

pub fn Analysis.waiting_dollars(self) -> F64 {
  @waiting_days() * F64(@fleet.downtime_cost.units) / 100.0
}

pub fn Analysis.holding_dollars(self) -> F64 {
  @stock_dollars() * F64(@fleet.holding_percent) / 100.0
}

pub fn Analysis.stock_dollars(self) -> F64 { @kits.sum(kit => kit.dollars_at_all_sites()) }

pub fn Analysis.outcome_of(self, fault_id: Int) -> Outcome? {
  @outcomes.first_where(outcome => outcome.fault.id == fault_id)
}

pub fn Analysis.waiting_days_of(self, fault_id: Int) -> F64? {
  @waits[try @outcomes.find_where(outcome => outcome.fault.id == fault_id)]
}

// The faults that happen, and that no site can repair.
pub fn Analysis.stranded(self) -> List<Fault> {
  claim every fault: Fault {
    result.has(fault) == any outcome in @outcomes { outcome.fault == fault and is_missed(outcome) }
  }

  @outcomes.filter(outcome => outcome.is_stranded()).map(outcome => outcome.fault)
}

// The totals leave out stranded faults, so a change that strands one would look like a saving.
pub fn Analysis.is_comparable_with(self, other: Analysis) -> Bool {
  claim result
    == (misses_no_more(@outcomes, other.outcomes) and misses_no_more(other.outcomes, @outcomes))

  @strands_no_more_than(other) and other.strands_no_more_than(self)
}

// A fault that neither can repair is left out of both, whatever its rate is in each.
fn Analysis.strands_no_more_than(self, other: Analysis) -> Bool {
  claim result == misses_no_more(@outcomes, other.outcomes)

  for outcome in @outcomes {
    if not outcome.is_stranded() { continue }
    if not other.outcomes.any(same => same.fault.id == outcome.fault.id and same.best() is none) {
      return false
    }
  }

  true
}
