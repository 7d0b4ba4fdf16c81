import ./fixtures { control_box, fridge, fuse, small_assembly }

fn modules_at(levels: [Size]) -> List<Item> {
  List.filled_by(levels.size, row => Item { id: row, name: "M", level: levels[row], kind: :module })
}

test "each row is inside the nearest one above it with a lower level" {
  assembly = small_assembly()
  expect assembly.parents == [0, 0, 1, 1, 0, 4]
  expect assembly.children_of(0) == [1, 4] and assembly.children_of(2).is_empty()
  expect assembly.parent_of(fuse)?.id == control_box and assembly.parent_of(fridge) is none
}

test "a module costs its housing and all that's in it" {
  expect small_assembly().spare_prices == [902, 102, 2, 80, 300, 200]
}

test "a price that includes the contents is taken as it is" {
  var items = small_assembly().items
  items[1].price_includes_contents = true
  assembly = Assembly.of(items) else panic("only a price changed")
  expect assembly.spare_prices == [820, 20, 2, 80, 300, 200]
}

test "rows that don't make one unit are refused" {
  expect Assembly.of(modules_at([0, 1, 2, 1])) is not none
  expect Assembly.of([]) is none
  expect Assembly.of(modules_at([1, 2])) is none
  expect Assembly.of(modules_at([0, 1, 0])) is none
  expect Assembly.of(modules_at([0, 2])) is none
}

test "nothing can be inside a part, and no two rows share an id" {
  var nested = modules_at([0, 1, 2]), twins = modules_at([0, 1, 1])
  nested[1].kind = :part
  twins[2].id = twins[1].id
  expect Assembly.of(nested) is none and Assembly.of(twins) is none
}
