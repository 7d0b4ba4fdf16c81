import ./fixtures { small_design }

fn best_tiers(design: Design) -> List<Tier?> {
  outcomes_of(design).map(outcome => outcome.best_tier())
}

test "each fault goes to its cheapest site" {
  var design = small_design()
  expect best_tiers(design) == [:clinic, :clinic, :workshop, :clinic]

  // A board at the workshop now comes to $102, and a box at the clinic to $104.50.
  design.workshop.travel_cost = 10
  expect best_tiers(design) == [:clinic, :clinic, :workshop, :workshop]
}

test "a tie goes to the nearer site" {
  var design = small_design()
  design.factory = design.workshop
  expect best_tiers(design)[2] == :workshop
}

test "a year weighs each repair by how often it's needed" {
  year = Year.of(outcomes_of(small_design()), 200)
  expect year.failures == 74.0 and year.repairs_by_tier == [70.0, 4.0, 0.0]

  // That's 40 × $81, 10 × $179, 4 × $965 and 20 × $104.50.
  expect year.repair_dollars == 10_980.0

  // The waits come to 41 days, and the work to 2,170 minutes.
  expect year.repair_days.to_fixed(3) == "42.507"
}

test "a fault that no site can repair is counted apart" {
  var design = small_design()
  (design.workshop.tools, design.factory.tools) = (Set(), Set())
  year = Year.of(outcomes_of(design), 200)
  expect best_tiers(design)[2] is none
  expect year.stranded == 4.0 and year.failures == 74.0 and year.repair_dollars == 7120.0
}
