// Ties the remedies to the design. Each site is named outright, and not looked up as the code does
// it, so a lookup that mixed up two sites would break the claims.
import ./design { Design, Fault, Site, Tier }
import ./outcome { Outcome }
import ./repair { Job, Repair }
import ./repair_spec { is_remedy }

pub spec fn is_outcome_of(outcome: Outcome, design: Design, fault: Fault) -> Bool {
  outcome.fault == fault
    and is_remedy(job_at(design.clinic, design, fault), outcome.clinic)
    and is_remedy(job_at(design.workshop, design, fault), outcome.workshop)
    and is_remedy(job_at(design.factory, design, fault), outcome.factory)
}

spec fn job_at(site: Site, design: Design, fault: Fault) -> Job {
  Job { assembly: design.assembly, fault, site, downtime_cost: design.fleet.downtime_cost }
}

pub spec fn repair_at(outcome: Outcome, tier: Tier) -> Repair? {
  match tier {
    :clinic => outcome.clinic
    :workshop => outcome.workshop
    :factory => outcome.factory
  }
}
