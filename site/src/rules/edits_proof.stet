// Shows that cutting and joining the rows does to the tree just what an edit says.
import ./assembly { Item, ends_at, has_own_ids, is_nested, is_parent, may_follow }
import ./edits_spec { holds, is_moved, is_parent_without, unplaced }

// The rows from `row` up to `end` go into the module at `target`, just before the row `place`.
pub spec data Move { row: Int, end: Int, target: Int, place: Int }

pub spec fn fits(items: [Item], move: Move) -> Bool {
  0 < move.row
    and ends_at(items, move.row, move.end)
    and 0 <= move.target < move.place <= items.size
    and not move.row <= move.target < move.end
    and not move.row < move.place < move.end
    and items[move.target].kind != :part
    and (move.place == items.size or items[move.place].level <= items[move.target].level + 1)
    and every inner in move.target + 1..move.place { items[inner].level > items[move.target].level }
}

pub spec fn row_before(move: Move, now: Int) -> Int {
  size = move.end - move.row
  start = if move.place <= move.row { move.place } else { move.place - size }
  if start <= now < start + size { return move.row + now - start }
  if start + size <= now < move.end { return now - size }
  if move.row <= now < start { now + size } else { now }
}

pub spec fn row_after(move: Move, was: Int) -> Int {
  size = move.end - move.row
  start = if move.place <= move.row { move.place } else { move.place - size }
  if move.row <= was < move.end { return start + was - move.row }
  if move.place <= was < move.row { return was + size }
  if move.end <= was < move.place { was - size } else { was }
}

spec fn comes_from(item: Item, before: [Item], was: Int, move: Move) -> Bool {
  if not (0 <= was < before.size
      and 0 <= move.row < before.size
      and 0 <= move.target < before.size) {
    return false
  }

  shift = if move.row <= was < move.end {
    before[move.target].level + 1 - before[move.row].level
  } else {
    0
  }

  item.id == before[was].id
    and item.kind == before[was].kind
    and item.level == before[was].level + shift
}

pub spec fn is_made_by(before: [Item], after: [Item], move: Move) -> Bool {
  after.size == before.size
    and every now in 0..after.size { comes_from(after[now], before, row_before(move, now), move) }
}

pub proof fn moved_row_has_parent(
  before: [Item],
  after: [Item],
  move: Move,
  parent: Int,
  row: Int,
) {
  require is_nested(before) and fits(before, move) and is_made_by(before, after, move)
  require is_parent(before, parent, row)

  spec holder = if row == move.row { move.target } else { parent }
  claim holds(after, before[holder].id, before[row].id)
  claim is_parent(after, row_after(move, holder), row_after(move, row))

  prove row_before(move, row_after(move, row)) == row
  prove is_parent(after, row_after(move, holder), row_after(move, row))
}

pub proof fn move_is_sound(before: [Item], after: [Item], move: Move) {
  require is_nested(before) and has_own_ids(before)
  require fits(before, move) and is_made_by(before, after, move)
  claim is_nested(after) and has_own_ids(after)
  claim is_moved(before, after, before[move.row].id, before[move.target].id)

  prove every row in 0..before.size {
    every parent in 0..row {
      if is_parent(before, parent, row) {
        holds(after, before[if row == move.row { move.target } else { parent }].id, before[row].id)
      }
    }
  } by {
    moved_row_has_parent(before, after, move, parent, row)
  }
}

// The row `gone` is cut out, and the rows after it up to `end` come out one level.
pub spec fn is_cut(before: [Item], after: [Item], gone: Int, end: Int) -> Bool {
  0 < gone
    and ends_at(before, gone, end)
    and after.size == before.size - 1
    and every now in 0..after.size {
      was = before[if now < gone { now } else { now + 1 }]
      after[now].id == was.id
        and after[now].kind == was.kind
        and after[now].level == was.level - (if gone <= now < end - 1 { 1 } else { 0 })
    }
}

pub proof fn cut_row_has_parent(
  before: [Item],
  after: [Item],
  gone: Int,
  end: Int,
  parent: Int,
  row: Int,
) {
  require is_nested(before) and is_cut(before, after, gone, end)
  require is_parent_without(before, parent, row, gone)
  claim holds(after, before[parent].id, before[row].id)

  prove is_parent(
    after,
    if parent < gone { parent } else { parent - 1 },
    if row < gone { row } else { row - 1 },
  )
}
