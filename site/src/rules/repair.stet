// The cheapest permitted repair of one fault at one site, and its bill.
import ./assembly { Assembly }
import ./design { Design, Fault, Site, Tier }
import ./repair_proof { agrees, is_tree_of, stands_for }
import ./repair_spec {
  charge_for, total_of, does_no_harm, is_remedy, days_lost, minutes_for, lists_each_once, price,
  price_of_row, takes_only_stock, renews_what_it_spoils, does_nothing_needless, holds_damage,
}
import ./search { Action, Node }
import ./search_proof { is_damaged }
import ./units { Price, Usd }

const minutes_per_hour = 60
const minutes_per_day = 1440

pub data Job { assembly: read Assembly, fault: read Fault, site: read Site, downtime_cost: Price }

pub fn Job.new(design: Design, fault: Fault, tier: Tier) -> Job {
  Job {
    assembly: design.assembly,
    fault,
    site: design.site(tier),
    downtime_cost: design.fleet.downtime_cost,
  }
}

// Each amount is in cents. Every line is rounded by itself, so that a bill adds up as it's shown.
pub data Bill { parts: Int = 0, labor: Int = 0, travel: Int = 0, downtime: Int = 0 }

pub fn Bill.total(self) -> Int { @parts + @labor + @travel + @downtime }

// Opening or replacing the item in one row of the assembly.
pub data Step { row: Size, action: Action, minutes: Int, bill: Bill }

// `plan` has an action for every row, and `steps` has those that are work.
// `journey` is the part of the bill that's run up before any work starts.
pub type Repair {
  pub readonly plan: List<Action>,
  pub readonly steps: List<Step>,
  pub readonly journey: Bill,
  pub readonly days_without_cooling: F64,
}
  claim @steps.all_distinct(step => step.row)

pub fn Repair.cost(self) -> Int {
  claim result == total_of(@journey) + @steps.sum(charge_for)

  var cost = @journey.total()
  for step in @steps { cost += step.bill.total() }
  cost
}

pub fn Repair.bill(self) -> Bill {
  claim total_of(result) == total_of(@journey) + @steps.sum(charge_for)

  Bill {
    parts: @journey.parts + @steps.sum(step => step.bill.parts),
    labor: @journey.labor + @steps.sum(step => step.bill.labor),
    travel: @journey.travel + @steps.sum(step => step.bill.travel),
    downtime: @journey.downtime + @steps.sum(step => step.bill.downtime),
  }
}

pub fn Repair.replaced_rows(self) -> List<Size> {
  claim every row: Size {
    result.has(row) == any step in @steps { step.row == row and step.action == :replace }
  }

  claim result.all_distinct(row => row)

  @steps.filter(step => step.action == :replace).map(step => step.row)
}

// Returns none if the fault is unrepairable at this site.
pub fn Job.cheapest_repair(self) -> Repair? {
  claim is_remedy(self, result)
  claim if result is some(repair) { does_no_harm(@assembly.items, repair.steps) }
  claim if result is some(repair) { takes_only_stock(self, repair.steps) }
  claim if result is some(repair) { renews_what_it_spoils(@assembly.items, repair.steps) }
  claim if result is some(repair) { does_nothing_needless(self, repair.plan) }

  nodes = @nodes()
  prove every other: List<Action> { agrees(self, nodes, other) } by {
    repair_proof.plan_agrees(self, nodes, other)
  }

  plan = try search.cheapest_plan(nodes)
  prove every row in 0..nodes.size { not is_damaged(nodes, row) or holds_damage(self, row) } by {
    repair_proof.damage_is_inside(self, nodes, row, row + 1)
  }

  steps = @steps_of(plan)
  Repair { journey: @journey(), days_without_cooling: @days_without_cooling(steps), plan, steps }
}

fn Job.nodes(self) -> List<Node> { List.filled_by(@assembly.items.size, row => @node(row)) }

fn Job.node(self, row: Size) -> Node {
  claim stands_for(result, self, row)

  item = @assembly.items[row]
  can_open = item.kind == :module and @site.can_do(item.opening)
  can_replace = @site.can_do(item.swapping) and @site.may_stock(item.id)
  Node {
    parent: @assembly.parents[row],
    is_broken: @fault.breaks.has(item.id),
    is_used_up: item.used_up_by_opening,
    to_open: if can_open { @step(row, :open).bill.total() } else { none },
    to_replace: if can_replace { @step(row, :replace).bill.total() } else { none },
  }
}

fn Job.steps_of(self, plan: [Action]) -> List<Step> {
  claim lists_each_once(result, plan)
  claim every row, action in plan {
    if action == :replace {
      result.count(step => step.row == row and step.action == :replace) == 1
    }
  }

  claim result.sum(charge_for) == price(self, plan, plan.size)
  claim every step in result { step.minutes == minutes_for(@assembly.items, step) }

  var steps = List<Step>()
  for row, action in plan {
    if action != :leave { steps.push(@step(row, action)) }
  }

  steps
}

fn Job.step(self, row: Size, action: Action) -> Step {
  require action != :leave
  claim result.row == row and result.action == action
  claim charge_for(result) == price_of_row(self, row, action)

  item = @assembly.items[row]
  minutes = if action == :open { item.opening.minutes } else { item.swapping.minutes }
  bill = Bill {
    parts: if action == :open { 0 } else { @assembly.spare_prices[row].units },
    labor: share(@site.hourly_rate, minutes, minutes_per_hour),
    downtime: share(@daily_loss(), minutes, minutes_per_day),
  }

  Step { row, action, minutes, bill }
}

fn Job.journey(self) -> Bill {
  Bill {
    travel: @site.travel_cost.units,
    downtime: share(@daily_loss(), @site.travel_days.units, 100),
  }
}

fn Job.daily_loss(self) -> Usd {
  if @fault.stops_cooling { @downtime_cost } else { 0 }
}

fn Job.days_without_cooling(self, steps: [Step]) -> F64 {
  proved require every step in steps { step.minutes == minutes_for(@assembly.items, step) }
  claim identical(result, days_lost(self, steps))

  // A warm refrigerator is never shown as cold again before its repair could have begun. The
  // millionth of a day is for rounding.
  claim if @fault.stops_cooling { result >= F64(@site.travel_days.units) / 100.0 - 1e-6 }

  if not @fault.stops_cooling { return 0.0 }
  F64(@site.travel_days.units) / 100.0 + F64(steps.sum(step => step.minutes)) / F64(minutes_per_day)
}

// Returns so many parts of an amount, to the nearest cent.
fn share(amount: Usd, parts: Int, whole: Int) -> Int { (amount.units * parts + whole / 2) / whole }
