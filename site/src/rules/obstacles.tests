import ../wording
import ./fixtures { with_ticks }
import ./generated { PackSeeds, RowSeed, design_from, variants_of, with_packs }

test "there are obstacles just when there's no repair" (
  unit: RowSeed,
  rest: List<RowSeed>,
  packs: PackSeeds,
) {
  for design in variants_of(design_from(unit, rest), packs) {
    job = Job(design, design.faults[0], :clinic)
    expect to_any_repair(job).is_empty() == (job.cheapest_repair() is not none)
  }
}

test "if packs are what stop a repair, a reason names one of 0" (
  unit: RowSeed,
  rest: List<RowSeed>,
  packs: PackSeeds,
) {
  plain = design_from(unit, rest)
  design = with_packs(plain, packs)
  job = Job(design, design.faults[0], :clinic)
  reasons = to_any_repair(job).flat_map(found => match found {
    :uses_up(_, _, to_replacing) => to_replacing
    else => [found]
  })

  named = design.assembly.items.filter(item => reasons.has(:not_stocked(item.name)))
  expect named.all(item => design.clinic.packs.get(item.id) == 0)
  if job.cheapest_repair() is none
      and Job(plain, plain.faults[0], :clinic).cheapest_repair() is not none {
    expect not named.is_empty()
  }
}

// Few drawn designs are held up by a tick alone, so this tries a tick and a pack of 0 on each part.
test "if a ticked part is what stops a repair, a reason names it" (
  unit: RowSeed,
  rest: List<RowSeed>,
  packs: PackSeeds,
) {
  plain = with_packs(with_ticks(design_from(unit, rest), []), packs)
  for part in plain.assembly.items.filter(item => item.kind == :part) {
    var unticked = copy plain
    (unticked.clinic.packs[0], unticked.clinic.packs[part.id]) = (0, 0)
    unticked.clinic.equip("Lathe", true)
    design = with_ticks(unticked, [part.id])
    job = Job(design, design.faults[0], :clinic)
    reasons = to_any_repair(job).map(wording.obstacle)
    expect reasons.is_empty() == (job.cheapest_repair() is not none)
    if Job(unticked, design.faults[0], :clinic).cheapest_repair() is not none {
      expect reasons.any(reason => reason.ends_with("{part.name} is not stocked here."))
        == (job.cheapest_repair() is none)
    }
  }
}
