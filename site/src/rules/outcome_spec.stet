// Ties the remedies to the design. Each site is named outright, and not looked up as the code does
// it, so a lookup that mixed up two sites would break the claims.
import ./design { Design, Fault, Site, Tier }
import ./outcome { Outcome }
import ./repair { Job, Repair }
import ./repair_spec { as_float, charge_for, is_remedy, total_of }

pub spec fn is_outcome_of(outcome: Outcome, design: Design, fault: Fault) -> Bool {
  outcome.fault == fault
    and is_remedy(job_at(design.clinic, design, fault), outcome.clinic)
    and is_remedy(job_at(design.workshop, design, fault), outcome.workshop)
    and is_remedy(job_at(design.factory, design, fault), outcome.factory)
}

spec fn job_at(site: Site, design: Design, fault: Fault) -> Job {
  Job { assembly: design.assembly, fault, site, downtime_cost: design.fleet.downtime_cost }
}

pub spec fn repair_at(outcome: Outcome, tier: Tier) -> Repair? {
  match tier {
    :clinic => outcome.clinic
    :workshop => outcome.workshop
    :factory => outcome.factory
  }
}

pub spec fn is_unrepairable(outcome: Outcome) -> Bool {
  outcome.clinic is none and outcome.workshop is none and outcome.factory is none
}

// The fault happens, and yet the totals have nothing for it.
pub spec fn is_missed(outcome: Outcome) -> Bool {
  outcome.fault.rate > 0 and is_unrepairable(outcome)
}

// Whatever these totals miss, the others have no repair for either.
pub spec fn misses_no_more(outcomes: [Outcome], others: [Outcome]) -> Bool {
  every outcome in outcomes {
    not is_missed(outcome) or any other in others {
      other.fault.id == outcome.fault.id and is_unrepairable(other)
    }
  }
}

// No other site's repair costs less, and no nearer site's costs the same.
pub spec fn is_sent_to(outcome: Outcome, tier: Tier) -> Bool {
  repair = repair_at(outcome, tier) else return false
  every other: Tier {
    if repair_at(outcome, other) is some(rival) {
      cost_of(repair) < cost_of(rival)
        or (cost_of(repair) == cost_of(rival) and Int(tier) <= Int(other))
    }
  }
}

pub spec fn cost_of(repair: Repair) -> Int {
  total_of(repair.journey) + repair.steps.sum(charge_for)
}

pub spec fn chosen_repair(outcome: Outcome) -> Repair? {
  if is_sent_to(outcome, :clinic) { return outcome.clinic }
  if is_sent_to(outcome, :workshop) { outcome.workshop } else { outcome.factory }
}

// A rate is in hundredths, and is for 100 refrigerators.
pub spec fn failures_a_year(fault: Fault, units: Int) -> F64 {
  as_float(fault.rate.units * units) / 10_000.0
}

// Each fault's days at the site that it's sent to, as often as it happens.
pub spec fn days_a_year(outcomes: [Outcome], units: Int) -> F64 {
  last = outcomes.last() else return 0.0
  earlier = days_a_year(outcomes[..outcomes.size - 1], units)
  repair = chosen_repair(last) else return earlier
  earlier + failures_a_year(last.fault, units) * repair.days_without_cooling
}

pub spec fn dollars_a_year(outcomes: [Outcome], units: Int) -> F64 {
  last = outcomes.last() else return 0.0
  earlier = dollars_a_year(outcomes[..outcomes.size - 1], units)
  repair = chosen_repair(last) else return earlier
  earlier + failures_a_year(last.fault, units) * as_float(cost_of(repair)) / 100.0
}
