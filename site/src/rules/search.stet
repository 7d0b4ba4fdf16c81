// Finds the cheapest way to renew every broken node of a tree. A plan gives each node one action,
// so a cover that several broken parts share can only be paid for once.

pub type Action = leave | open | replace

// A cost is none if that action isn't allowed. Node 0 is the root, and its parent is ignored.
pub data Node { parent: Size, is_broken: Bool, to_open: Int?, to_replace: Int? }

// What's inside a node. `cost` is the least that puts all of it right, or none if nothing can.
pub data Contents { has_damage: Bool = false, cost: Int? = 0 }

// Returns an action for each node, or none if no plan works. Parents come before their children.
pub fn cheapest_plan(nodes: [Node]) -> List<Action>? {
  contents = survey(nodes)
  if best_choice(nodes[0], contents[0]).1 is none { return none }

  var plan = List<Action>()
  for row, node in nodes {
    is_exposed = row == 0 or plan[node.parent] == :open
    plan.push(if is_exposed { best_choice(node, contents[row]).0 } else { :leave })
  }

  plan
}

// Works from the last row to the first, so a node's contents are known when its turn comes.
fn survey(nodes: [Node]) -> List<Contents> {
  var contents = List.filled(nodes.size, Contents {})
  for row in reverse 1..nodes.size {
    (action, cost) = best_choice(nodes[row], contents[row])
    siblings = contents[nodes[row].parent]
    contents[nodes[row].parent] = Contents {
      has_damage: siblings.has_damage or action != :leave,
      cost: both(siblings.cost, cost),
    }
  }

  contents
}

// A tie goes to opening, since that takes the smaller spares.
fn best_choice(node: Node, contents: Contents) -> (Action, Int?) {
  if node.is_broken { return (:replace, node.to_replace) }
  if not contents.has_damage { return (:leave, 0) }

  by_opening = both(node.to_open, contents.cost) else return (:replace, node.to_replace)
  if node.to_replace is some(whole) and whole < by_opening { return (:replace, whole) }
  (:open, by_opening)
}

fn both(first: Int?, second: Int?) -> Int? { (try first) + (try second) }
