// The rules of a repair, in terms of the outline that the engineer sees. They share no code with
// the search or the bill, so a slip in either can't change them too.
import ./assembly { Item, Work, is_parent }
import ./repair { Bill, Job, Repair, Step }
import ./search { Action }

// If anything is permitted then there's a repair, and nothing that's permitted costs less.
pub spec fn is_remedy(job: Job, found: Repair?) -> Bool {
  (if found is some(repair) { is_repair(job, repair) } else { true })
    and every other: List<Action> {
      if is_permitted(job, other) {
        found is some(repair)
          and price(job, repair.plan, repair.plan.size) <= price(job, other, other.size)
      }
    }
}

// The plan is permitted, and the steps, the bill and the days without cooling are that plan's.
pub spec fn is_repair(job: Job, repair: Repair) -> Bool {
  is_permitted(job, repair.plan)
    and lists_each_once(repair.steps, repair.plan)
    and total_of(repair.journey) == price_of_journey(job)
    and repair.steps.sum(charge_for) == price(job, repair.plan, repair.plan.size)
    and identical(repair.days_without_cooling, days_lost(job, repair.steps))
}

// The site's travel and wait, and then the minutes that the outline gives for each step.
pub spec fn days_lost(job: Job, steps: [Step]) -> F64 {
  minutes = steps.sum(step => minutes_for(job.assembly.items, step))
  days = F64(job.site.travel_days.units) / 100.0 + as_float(minutes) / 1440.0
  if job.fault.stops_cooling { days } else { 0.0 }
}

pub spec fn minutes_for(items: [Item], step: Step) -> Int {
  item = items.get(step.row) else return 0
  match step.action {
    :leave => 0
    :open => item.opening.minutes
    :replace => item.swapping.minutes
  }
}

// No row after `outer`, down to `row`, comes back out to `outer`'s level.
pub spec fn is_inside(items: [Item], row: Int, outer: Int) -> Bool {
  0 <= outer < row < items.size
    and every later in outer + 1..=row { items[later].level > items[outer].level }
}

pub spec fn is_permitted(job: Job, plan: [Action]) -> Bool {
  items = job.assembly.items
  plan.size == items.size and every row in 0..items.size {
    may_do(job, items[row], plan[row])
      and (plan[row] == :leave or is_uncovered(items, plan, row))
      and (not job.fault.breaks.has(items[row].id) or is_new(items, plan, row))
      and (not is_used_up(items, plan, row) or plan[row] == :replace)
  }
}

// The part is ticked, and the plan opens the module that directly holds it.
pub spec fn is_used_up(items: [Item], plan: [Action], row: Int) -> Bool {
  any module in 0..row {
    is_parent(items, module, row) and items[row].used_up_by_opening and plan.get(module) == :open
  }
}

pub spec fn may_do(job: Job, item: Item, action: Action) -> Bool {
  match action {
    :leave => true
    :open => item.kind == :module and has_tools(job, item.opening)
    :replace => has_tools(job, item.swapping) and job.site.packs.get(item.id) != 0
  }
}

spec fn has_tools(job: Job, work: Work) -> Bool {
  every tool in work.tools { job.site.tools.has(tool) }
}

pub spec fn is_uncovered(items: [Item], plan: [Action], row: Int) -> Bool {
  every outer in 0..row { not is_inside(items, row, outer) or plan.get(outer) == :open }
}

pub spec fn is_new(items: [Item], plan: [Action], row: Int) -> Bool {
  plan.get(row) == :replace
    or any outer in 0..row { is_inside(items, row, outer) and plan.get(outer) == :replace }
}

// The steps are the plan's actions in the outline's order, so no cover is on the bill twice.
pub spec fn lists_each_once(steps: [Step], plan: [Action]) -> Bool {
  (every step in steps { step.action != :leave and plan.get(step.row) == step.action })
    and steps.size == plan.count(action => action != :leave)
    and every later in 0..steps.size {
      every earlier in 0..later { steps[earlier].row < steps[later].row }
    }
}

// Nobody is sent inside a sealed module, or made to work inside one that's replaced anyway.
pub spec fn does_no_harm(items: [Item], steps: [Step]) -> Bool {
  every step in steps {
    every outer in 0..items.size {
      if is_inside(items, step.row, outer) {
        items[outer].kind != :sealed_module
          and every other in steps { other.row != outer or other.action != :replace }
      }
    }
  }
}

// Nobody is sent to fit a spare that the engineer has said the site won't have.
pub spec fn takes_only_stock(job: Job, steps: [Step]) -> Bool {
  every step in steps {
    if step.action == :replace and job.assembly.items.get(step.row) is some(item) {
      job.site.packs.get(item.id) != 0
    }
  }
}

// No cover goes back on over a part that taking it off has spoiled, and none is fitted twice.
pub spec fn renews_what_it_spoils(items: [Item], steps: [Step]) -> Bool {
  every cover in steps {
    every row, part in items {
      if cover.action == :open and part.used_up_by_opening and is_parent(items, cover.row, row) {
        steps.count(step => step.row == row and step.action == :replace) == 1
      }
    }
  }
}

// Nobody works on an item unless the fault breaks it or something in it, or else it's a ticked part
// whose own module is open anyway. So a tick never sends anyone into a module.
pub spec fn does_nothing_needless(job: Job, plan: [Action]) -> Bool {
  items = job.assembly.items
  every row in 0..plan.size {
    plan[row] == :leave or is_used_up(items, plan, row) or holds_damage(job, row)
  }
}

pub spec fn holds_damage(job: Job, row: Int) -> Bool {
  items = job.assembly.items
  any inner in 0..items.size {
    job.fault.breaks.has(items[inner].id) and (inner == row or is_inside(items, inner, row))
  }
}

// What the first `count` rows of a plan cost, in cents.
pub spec fn price(job: Job, plan: [Action], count: Int) -> Int {
  if not 0 < count <= plan.size { return 0 }
  price(job, plan, count - 1) + price_of_row(job, count - 1, plan[count - 1])
}

pub spec fn price_of_row(job: Job, row: Int, action: Action) -> Int {
  item = job.assembly.items.get(row) else return 0
  match action {
    :leave => 0
    :open => price_of_time(job, item.opening.minutes)
    :replace =>
      (job.assembly.spare_prices.get(row)?.units else 0) + price_of_time(job, item.swapping.minutes)
  }
}

spec fn price_of_time(job: Job, minutes: Int) -> Int {
  labor = (job.site.hourly_rate.units * minutes + 30) / 60
  downtime = (job.downtime_cost.units * minutes + 720) / 1440
  if job.fault.stops_cooling { labor + downtime } else { labor }
}

pub spec fn price_of_journey(job: Job) -> Int {
  downtime = (job.downtime_cost.units * job.site.travel_days.units + 50) / 100
  job.site.travel_cost.units + (if job.fault.stops_cooling { downtime } else { 0 })
}

pub spec fn total_of(bill: Bill) -> Int { bill.parts + bill.labor + bill.travel + bill.downtime }

pub spec fn charge_for(step: Step) -> Int { total_of(step.bill) }

// A proof's numbers have no limit. Code that met one beyond an Int would panic, and give no answer.
pub spec fn as_float(number: Int) -> F64 { F64(max(Int.min_value(), min(number, Int.max_value()))) }
