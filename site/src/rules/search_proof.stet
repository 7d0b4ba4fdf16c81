// Why the search's plan is the cheapest. `least` gives each node a price. No plan that works can
// beat the root's, and a plan that takes the best choice at each exposed node meets it.
import ./search { Action, Node }
import ./search_spec { cost_of, is_exposed, is_renewed, is_tree, spent, works }

spec fn plus(first: Int?, second: Int?) -> Int? { (try first) + (try second) }

// Whether anything is broken in or under those of `outer`'s children that are at `from` or later.
pub spec fn has_damage(nodes: [Node], outer: Int, from: Int) -> Bool {
  decreases max(0, nodes.size - from)

  if not 1 <= from < nodes.size { return false }
  has_damage(nodes, outer, from + 1)
    or (nodes[from].parent == outer
      and (nodes[from].is_broken or has_damage(nodes, from, from + 1)))
}

// The sum of `least` over the same children.
pub spec fn least_inside(nodes: [Node], outer: Int, from: Int) -> Int? {
  decreases (max(0, nodes.size - from), 1)

  if not 1 <= from < nodes.size { return 0 }
  rest = least_inside(nodes, outer, from + 1)
  if nodes[from].parent == outer { plus(rest, least(nodes, from)) } else { rest }
}

pub spec fn least(nodes: [Node], row: Int) -> Int? {
  decreases (max(0, nodes.size - row), 0)

  if not 0 <= row < nodes.size or not needs_work(nodes, row) { return 0 }
  node = nodes[row]
  if node.is_broken or node.is_used_up { return node.to_replace }
  by_opening = plus(node.to_open, least_inside(nodes, row, row + 1)) else return node.to_replace
  min(by_opening, node.to_replace else by_opening)
}

// Whether the node can't be left alone once it's exposed.
spec fn needs_work(nodes: [Node], row: Int) -> Bool {
  nodes[row].is_used_up or is_damaged(nodes, row)
}

pub spec fn is_damaged(nodes: [Node], row: Int) -> Bool {
  nodes[row].is_broken or has_damage(nodes, row, row + 1)
}

// The least that a node can come to, once this action has been chosen for it.
spec fn least_after(nodes: [Node], row: Int, action: Action) -> Int? {
  own = cost_of(nodes[row], action)
  if action == :open { plus(own, least_inside(nodes, row, row + 1)) } else { own }
}

pub spec fn is_best_choice(nodes: [Node], row: Int, action: Action) -> Bool {
  least_after(nodes, row, action) == least(nodes, row)
    and (action != :leave) == needs_work(nodes, row)
    and (action == :replace or not (nodes[row].is_broken or nodes[row].is_used_up))
}

pub spec fn chooses_best(nodes: [Node], plan: [Action]) -> Bool {
  every row in 0..plan.size {
    if is_exposed(nodes, plan, row) {
      is_best_choice(nodes, row, plan[row])
    } else {
      plan[row] == :leave
    }
  }
}

// What's still to be paid, from the row `from` on, inside the covers that the first `count` rows
// open.
spec fn owed(nodes: [Node], plan: [Action], count: Int, from: Int) -> Int {
  if not 0 < count <= plan.size { return 0 }
  last = if plan[count - 1] == :open { least_inside(nodes, count - 1, from) else 0 } else { 0 }
  owed(nodes, plan, count - 1, from) + last
}

spec fn opens_only_mendable(nodes: [Node], plan: [Action]) -> Bool {
  every row in 0..nodes.size {
    plan[row] != :open or least_inside(nodes, row, row + 1) is not none
  }
}

// What holds of all of a node's children holds of the later ones, and the other way for damage.
proof fn later_children(nodes: [Node], outer: Int, from: Int, later: Int) {
  require 1 <= from <= later
  decreases later - from
  claim if least_inside(nodes, outer, from) is not none {
    least_inside(nodes, outer, later) is not none
  }

  claim if has_damage(nodes, outer, later) { has_damage(nodes, outer, from) }

  if from < later { later_children(nodes, outer, from + 1, later) }
}

proof fn owed_for_row(nodes: [Node], plan: [Action], count: Int, row: Int) {
  require is_tree(nodes) and plan.size == nodes.size and opens_only_mendable(nodes, plan)
  require 0 <= count <= row and 1 <= row < nodes.size

  spec is_due = nodes[row].parent < count and is_exposed(nodes, plan, row)
  claim owed(nodes, plan, count, row)
    == owed(nodes, plan, count, row + 1) + (if is_due { least(nodes, row) else 0 } else { 0 })

  if count > 0 {
    owed_for_row(nodes, plan, count - 1, row)
    later_children(nodes, count - 1, count, row)
  }
}

proof fn nothing_owed_at_end(nodes: [Node], plan: [Action], count: Int) {
  claim owed(nodes, plan, count, nodes.size) == 0

  if count > 0 { nothing_owed_at_end(nodes, plan, count - 1) }
}

// How much more than its least the plan commits to at one row.
spec fn waste(nodes: [Node], plan: [Action], row: Int) -> Int {
  due = if is_exposed(nodes, plan, row) { least(nodes, row) else 0 } else { 0 }
  (least_after(nodes, row, plan[row]) else 0) - due
}

// What's spent and what's owed come to the root's least, plus any waste so far.
proof fn balance(nodes: [Node], plan: [Action], count: Int) {
  require is_tree(nodes) and works(nodes, plan) and opens_only_mendable(nodes, plan)
  require 1 <= count <= nodes.size

  spec excess =
    spent(nodes, plan, count) + owed(nodes, plan, count, count) - (least(nodes, 0) else 0)
  claim if (every row in 0..nodes.size { waste(nodes, plan, row) >= 0 }) { excess >= 0 }
  claim if (every row in 0..nodes.size { waste(nodes, plan, row) == 0 }) { excess == 0 }

  if count > 1 {
    balance(nodes, plan, count - 1)
    owed_for_row(nodes, plan, count - 1, count - 1)
  }
}

proof fn opened_is_not_renewed(nodes: [Node], plan: [Action], row: Int) {
  require is_tree(nodes) and works(nodes, plan) and 0 <= row < nodes.size
  decreases row
  claim if plan[row] == :open { not is_renewed(nodes, plan, row) }

  if row > 0 { opened_is_not_renewed(nodes, plan, nodes[row].parent) }
}

// A plan that works has to open whatever holds damage, unless it renews it.
proof fn damage_is_reached(nodes: [Node], plan: [Action], outer: Int, from: Int) {
  require is_tree(nodes) and works(nodes, plan) and 0 <= outer < from <= nodes.size
  decreases nodes.size - from
  claim (least_inside(nodes, outer, from) else 0) >= 0
  claim if not is_renewed(nodes, plan, outer) {
    if plan[outer] == :open {
      least_inside(nodes, outer, from) is not none
    } else {
      not has_damage(nodes, outer, from)
    }
  }

  if from < nodes.size {
    damage_is_reached(nodes, plan, outer, from + 1)
    damage_is_reached(nodes, plan, from, from + 1)
  }
}

proof fn no_row_is_cheaper(nodes: [Node], plan: [Action], row: Int) {
  require is_tree(nodes) and works(nodes, plan) and 0 <= row < nodes.size
  claim waste(nodes, plan, row) >= 0
  claim plan[row] != :open or least_inside(nodes, row, row + 1) is not none

  if row > 0 { opened_is_not_renewed(nodes, plan, nodes[row].parent) }
  damage_is_reached(nodes, plan, row, row + 1)
}

pub proof fn no_plan_is_cheaper(nodes: [Node], plan: [Action]) {
  require is_tree(nodes)
  claim if works(nodes, plan) {
    least(nodes, 0) is some(cost) and cost <= spent(nodes, plan, nodes.size)
  }

  if works(nodes, plan) {
    prove every row in 0..nodes.size {
      waste(nodes, plan, row) >= 0
        and (plan[row] != :open or least_inside(nodes, row, row + 1) is not none)
    } by {
      no_row_is_cheaper(nodes, plan, row)
    }

    damage_is_reached(nodes, plan, 0, 1)
    balance(nodes, plan, nodes.size)
    nothing_owed_at_end(nodes, plan, nodes.size)
  }
}

// The best choices only expose what can be mended, and leave no damage behind a closed cover.
proof fn best_row_works(nodes: [Node], plan: [Action], row: Int) {
  require is_tree(nodes) and plan.size == nodes.size and chooses_best(nodes, plan)
  require least(nodes, 0) is not none and 0 <= row < nodes.size
  decreases row
  claim least_after(nodes, row, plan[row]) is not none
  claim if is_damaged(nodes, row) { plan[row] == :open or is_renewed(nodes, plan, row) }

  if row > 0 {
    parent = nodes[row].parent
    best_row_works(nodes, plan, parent)
    later_children(nodes, parent, parent + 1, row)
  }
}

pub proof fn best_plan_costs_least(nodes: [Node], plan: [Action]) {
  require is_tree(nodes) and plan.size == nodes.size and chooses_best(nodes, plan)
  require least(nodes, 0) is not none
  claim works(nodes, plan) and least(nodes, 0) == spent(nodes, plan, nodes.size)

  prove every row in 0..nodes.size {
    least_after(nodes, row, plan[row]) is not none
      and (not nodes[row].is_broken or is_renewed(nodes, plan, row))
  } by {
    best_row_works(nodes, plan, row)
  }

  balance(nodes, plan, nodes.size)
  nothing_owed_at_end(nodes, plan, nodes.size)
}
