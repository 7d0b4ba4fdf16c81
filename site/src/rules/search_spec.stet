// What it means for a plan to work, and what it costs. Nothing here knows how the search goes.
import ./search { Action, Node }

pub spec fn is_tree(nodes: [Node]) -> Bool {
  nodes.size >= 1 and every row in 1..nodes.size { nodes[row].parent < row }
}

pub spec fn cost_of(node: Node, action: Action) -> Int? {
  match action {
    :leave => 0
    :open => node.to_open
    :replace => node.to_replace
  }
}

pub spec fn is_exposed(nodes: [Node], plan: [Action], row: Int) -> Bool {
  row == 0 or (nodes.get(row) is some(node) and plan.get(node.parent) == :open)
}

// The node is replaced, or something that holds it is.
pub spec fn is_renewed(nodes: [Node], plan: [Action], row: Int) -> Bool {
  decreases max(0, row)

  if not (0 <= row < nodes.size and row < plan.size) { return false }
  parent = nodes[row].parent
  plan[row] == :replace or (parent < row and is_renewed(nodes, plan, parent))
}

// Each action is allowed and within reach, and everything that's broken or used up is renewed.
pub spec fn works(nodes: [Node], plan: [Action]) -> Bool {
  plan.size == nodes.size and every row in 0..nodes.size {
    cost_of(nodes[row], plan[row]) is not none
      and (plan[row] == :leave or is_exposed(nodes, plan, row))
      and (not nodes[row].is_broken or is_renewed(nodes, plan, row))
      and (not nodes[row].is_used_up or plan[row] == :replace or not is_exposed(nodes, plan, row))
  }
}

// What the plan spends on its first `count` rows.
pub spec fn spent(nodes: [Node], plan: [Action], count: Int) -> Int {
  if not (0 < count <= nodes.size and count <= plan.size) { return 0 }
  spent(nodes, plan, count - 1) + (cost_of(nodes[count - 1], plan[count - 1]) else 0)
}
