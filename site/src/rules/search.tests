fn cover(parent: Size, to_open: Cost?, to_replace: Cost?) -> Node {
  Node { parent, is_broken: false, to_open, to_replace }
}

fn broken(parent: Size, to_replace: Cost?) -> Node {
  Node { parent, is_broken: true, to_open: none, to_replace }
}

test "two parts share the cost of their cover" {
  // Paying for the cover twice would make 26, and the whole would win.
  expect cheapest_plan([cover(0, 10, 20), broken(0, 3), broken(0, 3)])
    == [:open, :replace, :replace]
}

test "a module wins once its parts cost more, and loses a tie" {
  expect cheapest_plan([cover(0, 10, 20), broken(0, 5), broken(0, 6)]) == [:replace, :leave, :leave]
  expect cheapest_plan([cover(0, 10, 20), broken(0, 5), broken(0, 5)])
    == [:open, :replace, :replace]
}

test "a part that can't be reached or replaced goes with its module" {
  expect cheapest_plan([cover(0, 1, 99), cover(0, none, 50), broken(1, 1)])
    == [:open, :replace, :leave]
  expect cheapest_plan([cover(0, 1, 99), cover(0, 1, 50), broken(1, none)])
    == [:open, :replace, :leave]
}

test "there's no plan if one broken part is out of reach" {
  expect cheapest_plan([cover(0, 1, none), broken(0, 1), broken(0, none)]) is none
}

test "what isn't broken is left alone, even if it's free" {
  expect cheapest_plan([cover(0, 0, 9), cover(0, 0, 0), broken(0, 1)]) == [:open, :leave, :replace]
}

fn used_up(parent: Size, to_replace: Cost?) -> Node {
  Node { parent, is_broken: false, is_used_up: true, to_open: none, to_replace }
}

test "what opening uses up counts against opening, and can rule it out" {
  expect cheapest_plan([cover(0, 10, 20), broken(0, 5), used_up(0, 5)])
    == [:open, :replace, :replace]
  for gasket in [used_up(0, 6), used_up(0, none)] {
    expect cheapest_plan([cover(0, 10, 20), broken(0, 5), gasket]) == [:replace, :leave, :leave]
  }
}

test "what's used up is no reason to open its cover, and no obstacle while that's shut" {
  for gasket in [used_up(1, 0), used_up(1, none)] {
    expect cheapest_plan([cover(0, 0, 9), cover(0, 0, 0), gasket, broken(0, 1)])
      == [:open, :leave, :leave, :replace]
  }
}
