// A refrigerator as an indented bill of materials. Each row has a level, and is inside the nearest
// row above it that has a lower one, so nothing can be inside itself.
import json { Json }
import ./units { Id, Minutes, Name, Price, Usd }

pub type Kind = part | module | sealed_module
pub Kind is Json

pub data Work { minutes: Minutes = 0, tools: List<Text> = [] }
pub Work is Json

pub data Item {
  key id: Id,
  name: Name,
  level: Size = 0,
  kind: Kind = :part,
  // A module's price is for its housing alone, unless it includes the contents.
  price: Price = 0,
  price_includes_contents: Bool = false,
  // Taking the item out and fitting a new one, once it can be reached.
  swapping: Work = Work {},
  // Taking a module's cover off, and putting it back.
  opening: Work = Work {},
}

pub Item is Json

// Row 0 is the whole unit, and is listed as its own parent.
pub type Assembly {
  pub readonly items: List<Item>,
  pub readonly parents: List<Size>,
  pub readonly spare_prices: List<Usd>,
}
  claim @items.size >= 1 and @parents.size == @items.size
  claim every row in 1..@items.size { is_parent(@items, @parents[row], row) }

pub spec fn is_parent(items: [Item], parent: Int, row: Int) -> Bool {
  0 <= parent < row < items.size
    and items[parent].level < items[row].level
    and every between in parent + 1..row { items[between].level >= items[row].level }
}

// Returns none unless the rows make one unit, with nothing inside a part and no id used twice.
pub fn Assembly.of(take items: List<Item>) -> Assembly? {
  claim if result is some(assembly) { assembly.items == items }

  unit = try items.first()
  if unit.level != 0 or unit.kind == :part { return none }
  if Set.of(items.map(item => item.id)).size != items.size { return none }

  var parents: List<Size> = [0]
  for row in 1..items.size {
    level = items[row].level
    parent = try items[..row].find_last_where(above => above.level < level)
    if items[parent].kind == :part or items[parent].level != level - 1 { return none }
    parents.push(parent)
  }

  spare_prices = roll_up_prices(items, parents)
  Assembly { items, parents, spare_prices }
}

fn roll_up_prices(items: [Item], parents: [Size]) -> List<Usd> {
  var prices = items.map(item => Usd.units(item.price.units))
  for row in reverse 1..items.size {
    parent = parents[row]
    if not items[parent].price_includes_contents { prices[parent] += prices[row] }
  }

  prices
}

// Only the rows are saved, and loading checks them again.
pub Assembly is StandIn {
  fn stand_in(self) -> List<Item> { @items }

  fn from_stand_in(take items: List<Item>) -> Assembly? { Assembly.of(items) }
}

pub fn Assembly.row_of(self, id: Int) -> Size? { @items.find_where(item => item.id == id) }

pub fn Assembly.item(self, id: Int) -> Item? { @items[try @row_of(id)] }

// Returns none for the whole unit.
pub fn Assembly.parent_of(self, id: Int) -> Item? {
  row = try @row_of(id)
  if row == 0 { none } else { @items[@parents[row]] }
}

// Returns the first row after this one that isn't inside it.
pub fn Assembly.end_of(self, row: Size) -> Size {
  for later in row + 1..@items.size {
    if @items[later].level <= @items[row].level { return later }
  }

  @items.size
}

pub fn Assembly.children_of(self, row: Size) -> List<Size> {
  var children = List<Size>()
  for inner in row + 1..@end_of(row) {
    if @parents[inner] == row { children.push(inner) }
  }

  children
}

// Every tool that the work on some item needs, in alphabetical order.
pub fn Assembly.tools(self) -> List<Text> {
  var tools = List<Text>()
  for item in @items {
    for tool in item.swapping.tools + item.opening.tools {
      if not tools.has(tool) { tools.push(tool) }
    }
  }

  tools.sorted_by(tool => tool.lower_ascii())
}
