// Shows that the tree which is searched says just what the rules of a repair do.
import ./design { Site }
import ./repair { Job, Repair }
import ./repair_spec {
  holds_damage, is_new, is_permitted, is_remedy, is_uncovered, may_do, price, price_of_row,
}
import ./search { Action, Node }
import ./search_proof { has_damage }
import ./search_spec { is_exposed, is_renewed, spent, works }
import ./units { Id }

pub spec fn stands_for(node: Node, job: Job, row: Int) -> Bool {
  item = job.assembly.items.get(row) else return false
  node.parent == job.assembly.parents[row]
    and node.is_broken == job.fault.breaks.has(item.id)
    and node.is_used_up == item.used_up_by_opening
    and (node.to_open is not none) == may_do(job, item, :open)
    and (node.to_replace is not none) == may_do(job, item, :replace)
    and (if node.to_open is some(cost) { cost == price_of_row(job, row, :open) } else { true })
    and (if node.to_replace is some(cost) {
      cost == price_of_row(job, row, :replace)
    } else {
      true
    })
}

pub spec fn is_tree_of(nodes: [Node], job: Job) -> Bool {
  nodes.size == job.assembly.items.size
    and every row in 0..nodes.size { stands_for(nodes[row], job, row) }
}

proof fn row_agrees(job: Job, nodes: [Node], plan: [Action], row: Int) {
  require is_tree_of(nodes, job) and plan.size == nodes.size and 0 <= row < nodes.size
  decreases row

  spec items = job.assembly.items
  claim is_renewed(nodes, plan, row) == is_new(items, plan, row)
  claim if is_uncovered(items, plan, row) { is_exposed(nodes, plan, row) }
  claim if works(nodes, plan) and plan[row] != :leave { is_uncovered(items, plan, row) }

  if row > 0 { row_agrees(job, nodes, plan, nodes[row].parent) }
}

pub spec fn agrees(job: Job, nodes: [Node], plan: [Action]) -> Bool {
  works(nodes, plan) == is_permitted(job, plan)
    and (not works(nodes, plan) or spent(nodes, plan, nodes.size) == price(job, plan, plan.size))
}

pub proof fn plan_agrees(job: Job, nodes: [Node], plan: [Action]) {
  require is_tree_of(nodes, job)
  claim agrees(job, nodes, plan)

  if plan.size == nodes.size {
    items = job.assembly.items
    prove every row in 0..nodes.size {
      is_renewed(nodes, plan, row) == is_new(items, plan, row)
        and (is_exposed(nodes, plan, row) or not is_uncovered(items, plan, row))
        and (is_uncovered(items, plan, row) or plan[row] == :leave or not works(nodes, plan))
    } by {
      row_agrees(job, nodes, plan, row)
    }
  }
}

// Damage that the search finds under a node is a broken item in that module.
pub proof fn damage_is_inside(job: Job, nodes: [Node], outer: Int, from: Int) {
  require is_tree_of(nodes, job) and 0 <= outer < from <= nodes.size
  decreases nodes.size - from
  claim if has_damage(nodes, outer, from) { holds_damage(job, outer) }

  if from < nodes.size {
    damage_is_inside(job, nodes, outer, from + 1)
    damage_is_inside(job, nodes, from, from + 1)
  }
}

// Packs above 0 have no say in a remedy. If two jobs differ only in those, the same repairs are
// permitted at the same prices, and so whatever is a remedy for one is a remedy for the other.
pub proof fn only_packs_of_0_matter(job: Job, other: Job, found: Repair?) {
  require identical(other.assembly, job.assembly) and other.fault == job.fault
  require other.downtime_cost == job.downtime_cost
  require identical(other.site, Site { ..job.site, packs: other.site.packs })
  require every id: Id {
    (other.site.packs.get(id) == 0) == (job.site.packs.get(id) == 0)
  }

  claim is_remedy(other, found) == is_remedy(job, found)

  prove every plan: List<Action> {
    is_permitted(other, plan) == is_permitted(job, plan)
      and price(other, plan, plan.size) == price(job, plan, plan.size)
  }
}
