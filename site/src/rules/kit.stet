// The spares that each site keeps, for the faults that are sent to it.
import ./design { Design, Tier }
import ./kit_spec { are_spares_of, is_kit_of, is_line_for, is_needed, is_spare_for, takes_spare }
import ./outcome_spec { failures_a_year }
import ./outcome { Outcome }
import ./units { Confidence, Id }

// `quantity` is for one site, and `used_a_year` for all the sites of its tier.
// `empty_share` is the share of those calls that find the shelf empty.
pub data Spare {
  key item_id: Id,
  cents_each: Int,
  used_a_year: F64 = 0.0,
  quantity: Int = 0,
  empty_share: F64 = 0.0,
  faults: List<Text> = [],
}

pub fn Spare.dollars(self) -> F64 { F64(@cents_each) * F64(@quantity) / 100.0 }

pub fn Spare.empty_a_year(self) -> F64 { @used_a_year * @empty_share }

pub data Kit { key tier: Tier, site_count: Int, spares: List<Spare> }

pub fn Kit.dollars(self) -> F64 { @spares.sum(spare => spare.dollars()) }

pub fn Kit.dollars_at_all_sites(self) -> F64 { @dollars() * F64(@site_count) }

pub fn Kit.spare(self, item_id: Int) -> Spare? {
  @spares.first_where(spare => spare.item_id == item_id)
}

pub fn Kit.quantity_of(self, item_id: Int) -> Int { @spare(item_id)?.quantity else 0 }

pub fn Kit.of(design: Design, outcomes: [Outcome], tier: Tier) -> Kit {
  claim is_kit_of(result, design, outcomes, tier)

  site = design.site(tier)
  var spares = spares_used(design, outcomes, tier)
  for edit spare in spares {
    expected = spare.used_a_year * F64(site.restock_months) / 12.0 / F64(site.count)

    // A site that makes a repair keeps its spare, however rare the fault.
    spare.quantity = if site.packs.get(spare.item_id) is some(pack) {
      pack
    } else {
      max(1, enough_for(expected, design.fleet.confidence))
    }

    spare.empty_share = share_beyond(spare.quantity, expected)
  }

  Kit { tier, site_count: site.count, spares }
}

// The spares come in the outline's order. A fault that never happens needs none.
fn spares_used(design: Design, outcomes: [Outcome], tier: Tier) -> List<Spare> {
  claim are_spares_of(result, design, outcomes, tier)

  (items, prices) = (design.assembly.items, design.assembly.spare_prices)
  var spares = List.filled_by(items.size, row => Spare {
    item_id: items[row].id,
    cents_each: prices[row].units,
  })

  for at, outcome in outcomes {
    invariant spares.size == items.size
    invariant every row in 0..items.size {
      is_line_for(spares[row], design, outcomes[..at], tier, row)
    }

    invariant every row in 0..items.size {
      spares[row].faults.is_empty() != is_needed(outcomes[..at], tier, row)
    }

    (best_tier, repair) = outcome.best() else continue
    if best_tier != tier or outcome.fault.rate == 0 { continue }
    rows = repair.replaced_rows()
    spec before = spares
    prove every row in 0..items.size { rows.has(row) == takes_spare(outcome, tier, row) }
    for done, row in rows {
      invariant spares.size == items.size
      invariant every other in 0..items.size {
        is_spare_for(spares[other], design, other)
          and if rows[..done].has(other) {
            not spares[other].faults.is_empty()
              and identical(
                spares[other].used_a_year,
                before[other].used_a_year + failures_a_year(outcome.fault, design.fleet.units),
              )
          } else {
            identical(spares[other], before[other])
          }
      }

      spares[row].used_a_year += outcome.fault.times_a_year(design.fleet.units)
      spares[row].faults.push(outcome.fault.name)
    }
  }

  spares.filter(spare => not spare.faults.is_empty())
}

// How likely each number of failures is, from `fewest` on, if they come at random and average
// `expected`. That's the Poisson distribution. The chance of no failures is too small for a float
// once about 700 are expected. So this weighs only the counts near the average, each against the
// first of them.
fn likely_counts(expected: F64) -> (Int, List<F64>) {
  reach = 8.0 * expected.sqrt() + 20.0
  fewest = max(0.0, expected - reach).to_int() else panic("a fleet's size is limited")
  var weights: List<F64> = [1.0]
  while F64(fewest + weights.size) < expected + reach {
    weights.push(weights[weights.size - 1] * expected / F64(fewest + weights.size))
  }

  (fewest, weights)
}

// Returns the fewest spares that are enough, `confidence` times in 100, for failures that come at
// random and average `expected`.
fn enough_for(expected: F64, confidence: Confidence) -> Int {
  (fewest, weights) = likely_counts(expected)
  var uncovered = weights.sum() * F64(confidence) / 100.0
  for extra, weight in weights {
    uncovered -= weight
    if uncovered <= 0.0 { return fewest + extra }
  }

  panic("the confidence is under 100%")
}

// Returns the expected calls beyond the pack, over all that are expected. Both are summed from the
// same weights, so that rounding can't take the share outside 0 to 1, or raise it with the pack.
fn share_beyond(pack: Int, expected: F64) -> F64 {
  (fewest, weights) = likely_counts(expected)
  var beyond = 0.0, all = 0.0
  for extra, weight in weights {
    beyond += F64(max(0, fewest + extra - pack)) * weight
    all += F64(fewest + extra) * weight
  }

  beyond / all
}
