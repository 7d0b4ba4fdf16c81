import ./fixtures { small_design }
import ./generated { FleetSeed, fleet_from }
import ./ideas { Trial, ideas_for, shortlist }

fn ideas_offered(design: Design) -> List<(Text, Int, F64)> {
  analysis = Analysis.of(design)
  trials = ideas_for(design).filter_map(idea => Trial.of(idea, design, analysis))
  shortlist(trials, analysis).map(trial => (trial.title, trial.rescued, trial.dollars))
}

test "a fault that never happens changes no total, warning, comparison or idea" (
  seed: FleetSeed,
  pick: u8,
) {
  var without = fleet_from(seed)
  without.factory.equip("Lathe", false)
  var design = copy without
  design.faults.push(Fault {
    id: 200,
    name: "Never",
    breaks: [pick % design.assembly.items.size],
    rate: 0,
  })

  (now, before) = (Analysis.of(design), Analysis.of(without))
  expect now.year == before.year and now.kits == before.kits
  expect now.stranded() == before.stranded()
  expect now.is_comparable_with(before) and before.is_comparable_with(now)
  expect ideas_offered(design) == ideas_offered(without)
}

test "a fault that neither design can repair doesn't stop a comparison, whatever its rates" {
  var happens = small_design()
  (happens.workshop.tools, happens.factory.tools) = (Set(), Set())
  var stopped = copy happens
  stopped.faults[2].rate = 0
  expect Analysis.of(stopped).is_comparable_with(Analysis.of(happens))
  expect Analysis.of(happens).is_comparable_with(Analysis.of(stopped))

  // The baseline's totals are still incomplete, beside those of a design that can repair it.
  expect not Analysis.of(small_design()).is_comparable_with(Analysis.of(happens))
}
