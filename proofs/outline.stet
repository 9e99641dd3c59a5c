// The lemmas that outline.stet's claims need.

part of outline

proof fn each_block_obeys(entries: [Entry], wanted: Block, ids: [Size], limits: Limits) {
  claim if obeys_rules(entries, ids, limits) and has_block(entries, wanted) {
    may_fold(ids, wanted.start, wanted.unit, wanted.count, limits)
  }

  prove every entry in entries {
    if entry is :block(block)
        and obeys_rules(block.body, ids, limits)
        and has_block(block.body, wanted) {
      may_fold(ids, wanted.start, wanted.unit, wanted.count, limits)
    }
  } by {
    if entry is :block(inner) { each_block_obeys(inner.body, wanted, ids, limits) }
  }
}

// Entries that tile a range lie within it, and each one ends before any later one starts.
proof fn tiles_are_in_order(entries: [Entry], start: Int, end: Int) {
  require tiles(entries, start, end)
  claim every j in 0..entries.size {
    every i in 0..j { end_of(entries[i]) <= start_of(entries[j]) }
  }

  claim every entry in entries { start <= start_of(entry) < end_of(entry) <= end }
}

// Each position is in one of the entries.
proof fn tiles_hold(entries: [Entry], start: Int, end: Int, position: Int) {
  require tiles(entries, start, end), start <= position < end
  claim any entry in entries { holds(entry, position) }
  decreases entries.size

  last = entries.size - 1
  if position < start_of(entries[last]) {
    tiles_hold(entries[..last], start, start_of(entries[last]), position)
  }
}

// It doesn't matter that `line_of` takes the first entry that holds a position, as only one does.
proof fn line_is_in_holder(entries: [Entry], start: Int, end: Int, index: Int, position: Int) {
  require tiles(entries, start, end), 0 <= index < entries.size, holds(entries[index], position)
  claim line_of(entries, position) == match entries[index] {
    :item(_) => position
    :block(block) => line_of(block.body, in_first_repetition(block, position))
  }

  tiles_are_in_order(entries, start, end)
}

proof fn same_place_in_earlier_repetition(block: Block, position: Int) {
  require position >= block.start
  claim if position < block.start + block.unit {
    in_first_repetition(block, position) == position
  } else {
    in_first_repetition(block, position) == in_first_repetition(block, position - block.unit)
  }
}

// Each position is shown by a line that the outline really has, and not by a later one.
pub proof fn position_has_a_line(entries: [Entry], start: Int, end: Int, position: Int) {
  require tiles(entries, start, end), start <= position < end
  claim has_line(entries, line_of(entries, position))
  claim start <= line_of(entries, position) <= position

  tiles_hold(entries, start, end, position)
  tiles_are_in_order(entries, start, end)
  if entries.find_where(entry => holds(entry, position)) is some(index)
      and entries[index] is :block(block) {
    position_has_a_line(
      block.body,
      block.start,
      block.start + block.unit,
      in_first_repetition(block, position),
    )
  }
}

// Each line shows its own item.
pub proof fn line_shows_itself(entries: [Entry], start: Int, end: Int, line: Int) {
  require tiles(entries, start, end), has_line(entries, line)
  claim start <= line < end and line_of(entries, line) == line

  tiles_are_in_order(entries, start, end)
  prove every i, entry in entries {
    if entry is :block(block) and has_line(block.body, line) {
      start <= line < end and line_of(entries, line) == line
    }
  } by {
    if entry is :block(inner) {
      line_shows_itself(inner.body, inner.start, inner.start + inner.unit, line)
      same_place_in_earlier_repetition(inner, line)
      line_is_in_holder(entries, start, end, i, line)
    }
  }

  prove every i, entry in entries {
    if entry is :item(at) and at == line { line_of(entries, line) == line }
  } by {
    line_is_in_holder(entries, start, end, i, line)
  }
}
