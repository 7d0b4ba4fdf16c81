// Shows that changing the fixed prices carries an item's price through every module around it. The
// induction goes from the last row to the first, so a module's contents are done before it.
import ./assembly { Assembly, Item, added, is_parent }
import ./edits_proof { Move, fits, is_made_by, moved_row_has_parent, row_after, row_before }
import ./edits_spec { cents_gained, prices_follow }
import ./repair_spec { is_inside }

// `item` is the row `was`, with its price changed if that's fixed.
pub spec fn is_repriced(item: Item, before: Assembly, was: Int, row: Int, target: Int) -> Bool {
  earlier = before.items.get(was) else return false
  gain = if earlier.price_includes_contents { cents_gained(before, was, row, target) } else { 0 }
  item.price.units == earlier.price.units + gain
    and item == Item { ..earlier, level: item.level, price: item.price }
}

pub spec fn is_priced_move(before: Assembly, after: Assembly, move: Move) -> Bool {
  fits(before.items, move)
    and is_made_by(before.items, after.items, move)
    and every now, item in after.items {
      is_repriced(item, before, row_before(move, now), move.row, move.target)
    }
}

pub proof fn prices_are_sound(before: Assembly, after: Assembly, move: Move) {
  require is_priced_move(before, after, move)
  claim prices_follow(before, after, move.row, move.target)
  claim after.spare_prices[0] == before.spare_prices[0]

  later_rows_follow(before, after, move, 0)
  prove row_before(move, 0) == 0
}

spec fn follows(before: Assembly, after: Assembly, move: Move, now: Int) -> Bool {
  was = row_before(move, now)
  (after.spare_prices.get(now)?.units else 0)
    == (before.spare_prices.get(was)?.units else 0)
      + cents_gained(before, was, move.row, move.target)
}

proof fn later_rows_follow(before: Assembly, after: Assembly, move: Move, now: Int) {
  require is_priced_move(before, after, move) and 0 <= now <= after.items.size
  decreases after.items.size - now
  claim every later in now..after.items.size { follows(before, after, move, later) }

  if now < after.items.size {
    later_rows_follow(before, after, move, now + 1)
    row_follows(before, after, move, now)
  }
}

proof fn row_follows(before: Assembly, after: Assembly, move: Move, now: Int) {
  require is_priced_move(before, after, move) and 0 <= now < after.items.size
  require every later in now + 1..after.items.size { follows(before, after, move, later) }
  claim follows(before, after, move, now)

  was = row_before(move, now)
  adds_only_later_rows(before, was, 0)
  adds_only_later_rows(after, now, 0)
  if not before.items[was].price_includes_contents {
    transfer = transfer_in(before, move, was)
    prove every inner in 0..after.items.size {
      is_share_moved(before, after, move, now, inner, transfer)
    } by {
      share_follows(before, after, move, now, inner)
    }

    sum_follows(before, after, move, now, transfer)
  }
}

proof fn adds_only_later_rows(assembly: Assembly, outer: Int, from: Int) {
  require 0 <= outer < assembly.items.size and 0 <= from <= assembly.items.size
  decreases assembly.items.size - from
  claim if from <= outer {
    added(assembly, outer, from) == added(assembly, outer, outer + 1)
  }

  claim if assembly.items[outer].price_includes_contents { added(assembly, outer, from) == 0 }

  if from < assembly.items.size { adds_only_later_rows(assembly, outer, from + 1) }
}

// Among one module's own items, the row `from` loses `cents` and the row `to` gains them. Either
// is -1 if there's no such row.
spec data Transfer { from: Int, to: Int, cents: Int }

spec fn transfer_in(before: Assembly, move: Move, outer: Int) -> Transfer {
  Transfer {
    from: child_toward(before, outer, move.row),
    to: if outer == move.target { move.row } else { child_toward(before, outer, move.target) },
    cents: before.spare_prices.get(move.row)?.units else 0,
  }
}

// What the rows from `first` on gain between them.
spec fn gained_from(transfer: Transfer, first: Int) -> Int {
  (if first <= transfer.to { transfer.cents } else { 0 })
    - (if first <= transfer.from { transfer.cents } else { 0 })
}

// The row directly in `outer` that's `inner` or holds it.
spec fn child_toward(assembly: Assembly, outer: Int, inner: Int) -> Int {
  decreases max(0, inner)
  claim -1 <= result < assembly.items.size
  claim (result >= 0) == is_inside(assembly.items, inner, outer)
  claim every child in 0..assembly.items.size {
    (result == child)
      == (is_parent(assembly.items, outer, child)
        and (child == inner or is_inside(assembly.items, inner, child)))
  }

  if not 0 < inner < assembly.items.size { return -1 }
  parent = assembly.parents[inner]
  if parent == outer { inner } else { child_toward(assembly, outer, parent) }
}

// What one row adds to a module whose price isn't fixed.
spec fn share(assembly: Assembly, outer: Int, inner: Int) -> Int {
  if is_parent(assembly.items, outer, inner) { assembly.spare_prices[inner].units } else { 0 }
}

spec fn is_share_moved(
  before: Assembly,
  after: Assembly,
  move: Move,
  outer: Int,
  inner: Int,
  transfer: Transfer,
) -> Bool {
  was = row_before(move, inner)
  share(after, outer, inner)
    == share(before, row_before(move, outer), was)
      + gained_from(transfer, was)
      - gained_from(transfer, was + 1)
}

proof fn share_follows(before: Assembly, after: Assembly, move: Move, outer: Int, inner: Int) {
  require is_priced_move(before, after, move)
  require 0 <= outer < after.items.size and 0 <= inner < after.items.size
  require inner <= outer or follows(before, after, move, inner)
  claim is_share_moved(
    before,
    after,
    move,
    outer,
    inner,
    transfer_in(before, move, row_before(move, outer)),
  )

  was = row_before(move, inner)
  if was > 0 {
    moved_row_has_parent(before.items, after.items, move, before.parents[was], was)
    holder = if was == move.row { move.target } else { before.parents[was] }
    prove is_parent(after.items, outer, inner) == (row_before(move, outer) == holder)
  }
}

// A move swaps two runs of rows, so a sum over them all is made of four runs that keep their order.
proof fn sum_follows(
  before: Assembly,
  after: Assembly,
  move: Move,
  outer: Int,
  transfer: Transfer,
) {
  spec (size, was) = (after.items.size, row_before(move, outer))

  require is_priced_move(before, after, move) and 0 <= outer < size
  require not after.items[outer].price_includes_contents
  require every inner in 0..size { is_share_moved(before, after, move, outer, inner, transfer) }

  claim added(after, outer, 0)
    == added(before, was, 0) + gained_from(transfer, 0) - gained_from(transfer, size)

  (low, high) = (min(move.row, move.place), max(move.end, move.place))
  split = if move.place <= move.row { move.row } else { move.end }
  run_follows(before, after, move, outer, transfer, 0, 0, low)
  run_follows(before, after, move, outer, transfer, low, split, high - split)
  run_follows(before, after, move, outer, transfer, low + high - split, low, split - low)
  run_follows(before, after, move, outer, transfer, high, high, size - high)
}

// The `count` rows from `now` on were the rows from `was` on.
proof fn run_follows(
  before: Assembly,
  after: Assembly,
  move: Move,
  outer: Int,
  transfer: Transfer,
  now: Int,
  was: Int,
  count: Int,
) {
  spec (size, module) = (after.items.size, row_before(move, outer))

  require before.items.size == size and 0 <= outer < size and 0 <= module < size
  require 0 <= count and 0 <= now <= size - count and 0 <= was <= size - count
  require not after.items[outer].price_includes_contents
    and not before.items[module].price_includes_contents
  require every inner in now..now + count {
    row_before(move, inner) == was + inner - now
      and is_share_moved(before, after, move, outer, inner, transfer)
  }

  decreases count

  claim added(after, outer, now) - added(after, outer, now + count)
    == added(before, module, was)
      - added(before, module, was + count)
      + gained_from(transfer, was)
      - gained_from(transfer, was + count)

  if count > 0 {
    run_follows(before, after, move, outer, transfer, now + 1, was + 1, count - 1)
  }
}
