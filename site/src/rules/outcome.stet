// What becomes of each fault: its remedy at each site, and the site that it's sent to.
import ./design { Design, Fault, Tier }
import ./outcome_spec {
  chosen_repair, days_a_year, dollars_a_year, is_outcome_of, is_sent_to, repair_at,
}
import ./repair { Job, Repair }

// A site's repair is none if the fault is unrepairable there.
pub data Outcome { fault: Fault, clinic: Repair?, workshop: Repair?, factory: Repair? }

pub fn outcomes_of(design: Design) -> List<Outcome> {
  claim result.size == design.faults.size
  claim every at, fault in design.faults { is_outcome_of(result[at], design, fault) }

  design.faults.map(fault => Outcome.of(design, fault))
}

pub fn Outcome.of(design: Design, fault: Fault) -> Outcome {
  claim is_outcome_of(result, design, fault)

  Outcome {
    fault,
    clinic: Job(design, fault, :clinic).cheapest_repair(),
    workshop: Job(design, fault, :workshop).cheapest_repair(),
    factory: Job(design, fault, :factory).cheapest_repair(),
  }
}

pub fn Outcome.at(self, tier: Tier) -> Repair? {
  claim identical(result, repair_at(self, tier))

  match tier {
    :clinic => @clinic
    :workshop => @workshop
    :factory => @factory
  }
}

// Returns the cheapest site and its repair. A tie goes to the nearer site.
pub fn Outcome.best(self) -> (Tier, Repair)? {
  claim (result is none) == (@clinic is none and @workshop is none and @factory is none)
  claim if result is some((tier, repair)) { identical(repair_at(self, tier), some(repair)) }
  claim every tier: Tier {
    is_sent_to(self, tier) == (result is some((best, _)) and best == tier)
  }

  var best: (Tier, Repair)? = none
  for tier in [Tier.clinic, :workshop, :factory] {
    repair = @at(tier) else continue
    if best is some((_, nearer)) and nearer.cost() <= repair.cost() { continue }
    best = (tier, repair)
  }

  best
}

pub fn Outcome.best_tier(self) -> Tier? {
  claim every tier: Tier { is_sent_to(self, tier) == (result == tier) }

  (try @best()).0
}

// The fault happens, and no site can repair it.
pub fn Outcome.is_stranded(self) -> Bool { @fault.rate > 0 and @best() is none }

// An average year's repairs for the whole fleet, as they're billed. Faults that no site can repair
// are `stranded`. They have no cost or end, so they count only there and in `failures`.
pub data Year {
  failures: F64 = 0.0,
  stranded: F64 = 0.0,
  repairs_by_tier: List<F64> = [0.0, 0.0, 0.0],
  repair_dollars: F64 = 0.0,
  repair_days: F64 = 0.0,
}

pub fn Year.of(outcomes: [Outcome], units: Int) -> Year {
  claim identical(result.repair_days, days_a_year(outcomes, units))
  claim identical(result.repair_dollars, dollars_a_year(outcomes, units))

  var year = Year {}
  for at, outcome in outcomes {
    // Both totals are right for the faults so far.
    invariant identical(year.repair_days, days_a_year(outcomes[..at], units))
    invariant identical(year.repair_dollars, dollars_a_year(outcomes[..at], units))

    times = outcome.fault.times_a_year(units)
    year.failures += times
    if outcome.best() is some((tier, repair)) {
      year.repairs_by_tier[Int(tier)] += times
      year.repair_dollars += times * F64(repair.cost()) / 100.0
      year.repair_days += times * repair.days_without_cooling
    } else {
      year.stranded += times
    }
  }

  year
}
