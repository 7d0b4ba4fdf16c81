// Finds the cheapest way to renew every broken node of a tree. A plan gives each node one action,
// so a cover that several broken parts share can only be paid for once.
import ./search_proof { chooses_best, has_damage, is_damaged, least_inside }
import ./search_spec { is_tree, spent, works }

pub type Action = leave | open | replace
pub type Cost = Int where it >= 0

// A cost is none if that action isn't allowed. Node 0 is the root, and its parent is ignored.
// A node that `is_used_up` has to be replaced if its parent is opened, but is no reason to open it.
pub data Node {
  parent: Size,
  is_broken: Bool,
  is_used_up: Bool = false,
  to_open: Cost?,
  to_replace: Cost?,
}

// What's inside a node. `cost` is the least that puts all of it right once the node is open, or
// none if nothing can.
data Contents { has_damage: Bool = false, cost: Int? = 0 }

// Returns an action for each node, or none if no plan works. Parents come before their children.
pub fn cheapest_plan(nodes: [Node]) -> List<Action>? {
  proved require is_tree(nodes)
  claim if result is some(found) { works(nodes, found) }
  claim every other: List<Action> {
    if works(nodes, other) {
      result is some(found) and spent(nodes, found, nodes.size) <= spent(nodes, other, nodes.size)
    }
  }

  claim if result is some(found) {
    every row, node in nodes {
      found[row] == :leave or node.is_used_up or is_damaged(nodes, row)
    }
  }

  prove every other: List<Action> {
    if works(nodes, other) {
      search_proof.least(nodes, 0) is some(cost) and cost <= spent(nodes, other, nodes.size)
    }
  } by {
    search_proof.no_plan_is_cheaper(nodes, other)
  }

  contents = survey(nodes)
  if best_choice(nodes[0], contents[0]).1 is none { return none }

  var plan = List<Action>()
  for row, node in nodes {
    invariant plan.size == row and chooses_best(nodes, plan)

    is_exposed = row == 0 or plan[node.parent] == :open
    plan.push(if is_exposed { best_choice(node, contents[row]).0 } else { :leave })
  }

  proof search_proof.best_plan_costs_least(nodes, plan)
  plan
}

// Works from the last row to the first, so a node's contents are known when its turn comes.
fn survey(nodes: [Node]) -> List<Contents> {
  proved require is_tree(nodes)
  claim result.size == nodes.size
  claim every row in 0..nodes.size { describes(result[row], nodes, row, row + 1) }

  var contents = List.filled(nodes.size, Contents {})
  for row in reverse 1..nodes.size {
    invariant every outer in 0..nodes.size {
      describes(contents[outer], nodes, outer, max(row, outer + 1))
    }

    (_, cost) = best_choice(nodes[row], contents[row])
    siblings = contents[nodes[row].parent]
    contents[nodes[row].parent] = Contents {
      has_damage: siblings.has_damage or nodes[row].is_broken or contents[row].has_damage,
      cost: both(siblings.cost, cost),
    }
  }

  contents
}

spec fn describes(contents: Contents, nodes: [Node], outer: Int, from: Int) -> Bool {
  contents.has_damage == has_damage(nodes, outer, from)
    and contents.cost == least_inside(nodes, outer, from)
}

// A tie goes to opening, since that takes the smaller spares.
fn best_choice(node: Node, contents: Contents) -> (Action, Int?) {
  if node.is_broken or node.is_used_up { return (:replace, node.to_replace) }
  if not contents.has_damage { return (:leave, 0) }

  by_opening = both(node.to_open, contents.cost) else return (:replace, node.to_replace)
  if node.to_replace is some(whole) and whole < by_opening { return (:replace, whole) }
  (:open, by_opening)
}

fn both(first: Int?, second: Int?) -> Int? { (try first) + (try second) }
