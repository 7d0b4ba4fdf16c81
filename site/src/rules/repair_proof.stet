// Shows that the tree which is searched says just what the rules of a repair do.
import ./repair { Job }
import ./repair_spec { is_new, is_permitted, is_uncovered, may_do, price, price_of_row }
import ./search { Action, Node }
import ./search_spec { is_exposed, is_renewed, spent, works }

pub spec fn stands_for(node: Node, job: Job, row: Int) -> Bool {
  item = job.assembly.items.get(row) else return false
  node.parent == job.assembly.parents[row]
    and node.is_broken == job.fault.breaks.has(item.id)
    and (node.to_open is not none) == may_do(job, item, :open)
    and (node.to_replace is not none) == may_do(job, item, :replace)
    and (if node.to_open is some(cost) { cost == price_of_row(job, row, :open) } else { true })
    and (if node.to_replace is some(cost) {
      cost == price_of_row(job, row, :replace)
    } else {
      true
    })
}

pub spec fn is_tree_of(nodes: [Node], job: Job) -> Bool {
  nodes.size == job.assembly.items.size
    and every row in 0..nodes.size { stands_for(nodes[row], job, row) }
}

proof fn row_agrees(job: Job, nodes: [Node], plan: [Action], row: Int) {
  require is_tree_of(nodes, job) and plan.size == nodes.size and 0 <= row < nodes.size
  decreases row

  spec items = job.assembly.items
  claim is_renewed(nodes, plan, row) == is_new(items, plan, row)
  claim if is_uncovered(items, plan, row) { is_exposed(nodes, plan, row) }
  claim if works(nodes, plan) and plan[row] != :leave { is_uncovered(items, plan, row) }

  if row > 0 { row_agrees(job, nodes, plan, nodes[row].parent) }
}

pub spec fn agrees(job: Job, nodes: [Node], plan: [Action]) -> Bool {
  works(nodes, plan) == is_permitted(job, plan)
    and (not works(nodes, plan) or spent(nodes, plan, nodes.size) == price(job, plan, plan.size))
}

pub proof fn plan_agrees(job: Job, nodes: [Node], plan: [Action]) {
  require is_tree_of(nodes, job)
  claim agrees(job, nodes, plan)

  if plan.size == nodes.size {
    items = job.assembly.items
    prove every row in 0..nodes.size {
      is_renewed(nodes, plan, row) == is_new(items, plan, row)
        and (is_exposed(nodes, plan, row) or not is_uncovered(items, plan, row))
        and (is_uncovered(items, plan, row) or plan[row] == :leave or not works(nodes, plan))
    } by {
      row_agrees(job, nodes, plan, row)
    }
  }
}
