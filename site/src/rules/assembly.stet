// A refrigerator as an indented bill of materials. Each row has a level, and is inside the nearest
// row above it that has a lower one, so nothing can be inside itself.
import json { Json }
import ./units { Id, Minutes, Name, Price, Usd }

pub type Kind = part | module | sealed_module
pub Kind is Json

pub data Work { minutes: Minutes = 0, tools: List<Text> = [] }
pub Work is Json

pub data Item {
  key id: Id,
  name: Name,
  level: Size = 0,
  kind: Kind = :part,
  // A module's price is for its housing alone, unless it includes the contents.
  price: Price = 0,
  price_includes_contents: Bool = false,
  // Taking the item out and fitting a new one, once it can be reached.
  swapping: Work = Work {},
  // Taking a module's cover off, and putting it back.
  opening: Work = Work {},
  // The engineer's tick: the part is replaced whenever the module directly holding it is opened.
  used_up_by_opening: Bool = false,
} where kind == :part or not used_up_by_opening, "only a part can be used up by opening its module"

pub Item is Json

// Row 0 is the whole unit, and is listed as its own parent.
pub type Assembly {
  pub readonly items: List<Item>,
  pub readonly parents: List<Size>,
  pub readonly spare_prices: List<Usd>,
}
  claim @items.size >= 1 and @parents.size == @items.size
  claim is_nested(@items) and has_own_ids(@items)
  claim every row in 1..@items.size { is_parent(@items, @parents[row], row) }
  claim are_prices_of(@spare_prices, @items)

// One module holds all the rest, and a row is deeper than the last only by being its first item.
pub spec fn is_nested(items: [Item]) -> Bool {
  items.size >= 1
    and items[0].level == 0
    and items[0].kind != :part
    and every row in 1..items.size { may_follow(items[row - 1], items[row].level) }
}

pub spec fn may_follow(above: Item, level: Int) -> Bool {
  1 <= level <= above.level or (level == above.level + 1 and above.kind != :part)
}

pub spec fn has_own_ids(items: [Item]) -> Bool { items.all_distinct(item => item.id) }

pub spec fn is_parent(items: [Item], parent: Int, row: Int) -> Bool {
  0 <= parent < row < items.size
    and items[parent].level < items[row].level
    and every between in parent + 1..row { items[between].level >= items[row].level }
}

// A spare costs its own price, plus the spares directly inside it unless that price includes them.
pub spec fn are_prices_of(prices: [Usd], items: [Item]) -> Bool {
  prices.size == items.size and every row in 0..items.size {
    prices[row].units == items[row].price.units + added_for_contents(prices, items, row, row + 1)
  }
}

// What the rows from `from` on add to the price of `outer`, in cents.
spec fn added_for_contents(prices: [Usd], items: [Item], outer: Int, from: Int) -> Int {
  decreases max(0, prices.size - from)

  if not 0 <= from < prices.size { return 0 }
  is_added = is_parent(items, outer, from) and not items[outer].price_includes_contents
  (if is_added { prices[from].units } else { 0 })
    + added_for_contents(prices, items, outer, from + 1)
}

pub spec fn added(assembly: Assembly, outer: Int, from: Int) -> Int {
  added_for_contents(assembly.spare_prices, assembly.items, outer, from)
}

// Buying a module is never a cheap way to get what's in it, unless the engineer fixed its price.
pub proof fn module_is_no_bargain(assembly: Assembly, outer: Int, inner: Int) {
  spec (items, prices) = (assembly.items, assembly.spare_prices)

  require is_parent(items, outer, inner) and not items[outer].price_includes_contents

  claim prices[outer].units >= items[outer].price.units + prices[inner].units

  contents_only_add(prices, items, outer, outer + 1)
}

proof fn contents_only_add(prices: [Usd], items: [Item], outer: Int, from: Int) {
  require are_prices_of(prices, items) and 0 <= outer < from <= items.size
  decreases items.size - from

  spec added = added_for_contents(prices, items, outer, from)
  claim added >= 0
  claim every inner in from..items.size {
    if is_parent(items, outer, inner) and not items[outer].price_includes_contents {
      added >= prices[inner].units
    }
  }

  if from < items.size {
    contents_only_add(prices, items, outer, from + 1)
    contents_only_add(prices, items, from, from + 1)
  }
}

// Returns none unless the rows make one unit, with nothing inside a part and no id used twice.
pub fn Assembly.of(take items: List<Item>) -> Assembly? {
  claim (result is not none) == (is_nested(items) and has_own_ids(items))
  claim if result is some(assembly) { assembly.items == items }

  unit = try items.first()
  if unit.level != 0 or unit.kind == :part { return none }
  if Set.of(items.map(item => item.id)).size != items.size { return none }

  var parents: List<Size> = [0]
  for row in 1..items.size {
    level = items[row].level
    parent = try items[..row].find_last_where(above => above.level < level)
    if items[parent].kind == :part or items[parent].level != level - 1 { return none }
    parents.push(parent)
  }

  spare_prices = roll_up_prices(items, parents)
  Assembly { items, parents, spare_prices }
}

fn roll_up_prices(items: [Item], parents: [Size]) -> List<Usd> {
  proved require items.size >= 1 and parents.size == items.size
  proved require every row in 1..items.size { is_parent(items, parents[row], row) }
  claim are_prices_of(result, items)

  var prices = items.map(item => Usd.units(item.price.units))
  for row in reverse 1..items.size {
    invariant every outer in 0..items.size {
      prices[outer].units
        == items[outer].price.units + added_for_contents(prices, items, outer, max(row, outer + 1))
    }

    parent = parents[row]
    if not items[parent].price_includes_contents { prices[parent] += prices[row] }
  }

  prices
}

// Only the rows are saved, and loading checks them again.
pub Assembly is StandIn {
  fn stand_in(self) -> List<Item> { @items }

  fn from_stand_in(take items: List<Item>) -> Assembly? { Assembly.of(items) }
}

pub fn Assembly.row_of(self, id: Int) -> Size? { @items.find_where(item => item.id == id) }

pub fn Assembly.item(self, id: Int) -> Item? { @items[try @row_of(id)] }

// Returns none for the whole unit.
pub fn Assembly.parent_of(self, id: Int) -> Item? {
  row = try @row_of(id)
  if row == 0 { none } else { @items[@parents[row]] }
}

// An item's name. If others have that too, its modules tell it apart, as in "Pin in Left door".
pub fn Assembly.label_of(self, id: Int) -> Text {
  var row = @row_of(id) else panic("the id is one of this assembly's")
  var label = @name_among_siblings(row)
  while row > 0 and @items.count(item => item.name == @items[row].name) > 1 {
    row = @parents[row]
    label.add(" in {@name_among_siblings(row)}")
  }

  label
}

// Labels an item of an earlier outline as it's labeled now, unless it has been renamed or removed.
// Otherwise one item could look like two, when all that changed was another's name or place.
pub fn Assembly.label_from(self, earlier: Assembly, id: Int) -> Text {
  if @item(id)?.name == earlier.item(id)?.name { @label_of(id) } else { earlier.label_of(id) }
}

// Items of one name in one module are numbered from the top.
fn Assembly.name_among_siblings(self, row: Size) -> Text {
  name = @items[row].name
  twins = @children_of(@parents[row]).filter(other => @items[other].name == name)
  if twins.size > 1 and twins.find(row) is some(at) { "{name} #{at + 1}" } else { name }
}

pub spec fn ends_at(items: [Item], row: Int, end: Int) -> Bool {
  0 <= row < end <= items.size
    and (end == items.size or items[end].level <= items[row].level)
    and every inner in row + 1..end { items[inner].level > items[row].level }
}

// Returns the first row after this one that isn't inside it.
pub fn Assembly.end_of(self, row: Size) -> Size {
  claim if row < @items.size { ends_at(@items, row, result) }

  for later in row + 1..@items.size {
    if @items[later].level <= @items[row].level { return later }
  }

  @items.size
}

pub fn Assembly.children_of(self, row: Size) -> List<Size> {
  claim every inner: Size { result.has(inner) == is_parent(@items, row, inner) }

  var children = List<Size>()
  for inner in row + 1..@end_of(row) {
    if @parents[inner] == row { children.push(inner) }
  }

  children
}

// Every tool that the work on some item needs, in alphabetical order.
pub fn Assembly.tools(self) -> List<Text> {
  tool_list(@items.flat_map(item => item.swapping.tools + item.opening.tools))
}

// Returns each of these once, in alphabetical order.
pub fn tool_list(names: [Text]) -> List<Text> {
  var tools = List<Text>()
  for name in names {
    if not tools.has(name) { tools.push(name) }
  }

  tools.sorted_by(tool => tool.lower_ascii())
}
