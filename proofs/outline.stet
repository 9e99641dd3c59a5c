// The lemmas that outline.stet's claims need.

part of outline

proof fn each_block_obeys(entries: [Entry], wanted: Block, ids: [Size], limits: Limits) {
  claim if obeys_rules(entries, ids, limits) and has_block(entries, wanted) {
    may_fold(ids, wanted.start, wanted.unit, wanted.count, limits)
  }

  prove every entry in entries {
    if entry is :block(block)
        and obeys_rules(block.body, ids, limits)
        and has_block(block.body, wanted) {
      may_fold(ids, wanted.start, wanted.unit, wanted.count, limits)
    }
  } by {
    if entry is :block(inner) { each_block_obeys(inner.body, wanted, ids, limits) }
  }
}

// Entries that tile a range lie within it, and each one ends before any later one starts.
pub proof fn tiles_are_in_order(entries: [Entry], start: Int, end: Int) {
  require tiles(entries, start, end)
  claim every j in 0..entries.size {
    every i in 0..j { end_of(entries[i]) <= start_of(entries[j]) }
  }

  claim every entry in entries { start <= start_of(entry) < end_of(entry) <= end }
}

// Each position is in one of the entries.
pub proof fn tiles_hold(entries: [Entry], start: Int, end: Int, position: Int) {
  require tiles(entries, start, end), start <= position < end
  claim any entry in entries { holds(entry, position) }
  decreases entries.size

  last = entries.size - 1
  if position < start_of(entries[last]) {
    tiles_hold(entries[..last], start, start_of(entries[last]), position)
  }
}

// It doesn't matter that `line_of` takes the first entry that holds a position, as only one does.
proof fn line_is_in_holder(entries: [Entry], start: Int, end: Int, index: Int, position: Int) {
  require tiles(entries, start, end), 0 <= index < entries.size, holds(entries[index], position)
  claim line_of(entries, position) == match entries[index] {
    :item(_) => position
    :block(block) => line_of(block.body, in_first_repetition(block, position))
  }

  tiles_are_in_order(entries, start, end)
}

proof fn same_place_in_earlier_repetition(block: Block, position: Int) {
  require position >= block.start
  claim if position < block.start + block.unit {
    in_first_repetition(block, position) == position
  } else {
    in_first_repetition(block, position) == in_first_repetition(block, position - block.unit)
  }
}

// Each position is shown by a line that the outline really has, and not by a later one.
pub proof fn position_has_a_line(entries: [Entry], start: Int, end: Int, position: Int) {
  require tiles(entries, start, end), start <= position < end
  claim has_line(entries, line_of(entries, position))
  claim start <= line_of(entries, position) <= position

  tiles_hold(entries, start, end, position)
  tiles_are_in_order(entries, start, end)
  if entries.find_where(entry => holds(entry, position)) is some(index)
      and entries[index] is :block(block) {
    position_has_a_line(
      block.body,
      block.start,
      block.start + block.unit,
      in_first_repetition(block, position),
    )
  }
}

// Each line shows its own item.
pub proof fn line_shows_itself(entries: [Entry], start: Int, end: Int, line: Int) {
  require tiles(entries, start, end), has_line(entries, line)
  claim start <= line < end and line_of(entries, line) == line

  tiles_are_in_order(entries, start, end)
  prove every i, entry in entries {
    if entry is :block(block) and has_line(block.body, line) {
      start <= line < end and line_of(entries, line) == line
    }
  } by {
    if entry is :block(inner) {
      line_shows_itself(inner.body, inner.start, inner.start + inner.unit, line)
      line_is_in_holder(entries, start, end, i, line)
    }
  }
}

// No position outside an entry is shown by one of its lines.
proof fn line_stays_in_entry(entries: [Entry], start: Int, end: Int, index: Int, position: Int) {
  require tiles(entries, start, end), 0 <= index < entries.size, holds(entries[index], position)
  claim every other in start..end {
    if line_of(entries, other) == line_of(entries, position) { holds(entries[index], other) }
  } by {
    tiles_are_in_order(entries, start, end)
    holder_has_the_line(entries, start, end, index, position)
  }
}

proof fn holder_has_the_line(entries: [Entry], start: Int, end: Int, index: Int, position: Int) {
  require tiles(entries, start, end), 0 <= index < entries.size, holds(entries[index], position)
  claim holds(entries[index], line_of(entries, position))

  line_is_in_holder(entries, start, end, index, position)
  if entries[index] is :block(block) {
    position_has_a_line(
      block.body,
      block.start,
      block.start + block.unit,
      in_first_repetition(block, position),
    )
  }
}

// Whether `positions` has, in order, just those before `end` whose places are among `in_first`.
spec fn lists_places(positions: [Size], block: Block, in_first: [Size], end: Int) -> Bool {
  is_rising(positions, block.start, end)
    and (every at in positions { has_position(in_first, in_first_repetition(block, at)) })
    and every at in block.start..end {
      if has_position(in_first, in_first_repetition(block, at)) { has_position(positions, at) }
    }
}

spec fn has_greedy_bodies(entries: [Entry], ids: [Size], limits: Limits) -> Bool {
  every entry in entries {
    if entry is :block(block) {
      is_greedy(block.body, ids, block.start, block.start + block.unit, limits)
        and has_greedy_bodies(block.body, ids, limits)
    }
  }
}

proof fn each_body_is_greedy(entries: [Entry], wanted: Block, ids: [Size], limits: Limits) {
  require has_greedy_bodies(entries, ids, limits), has_block(entries, wanted)
  claim is_greedy(wanted.body, ids, wanted.start, wanted.start + wanted.unit, limits)

  prove every entry in entries {
    if entry is :block(block) and has_block(block.body, wanted) {
      is_greedy(wanted.body, ids, wanted.start, wanted.start + wanted.unit, limits)
    }
  } by {
    if entry is :block(inner) { each_body_is_greedy(inner.body, wanted, ids, limits) }
  }
}

// Whether the entries have a block for a repeat that was found in a slice starting at `offset`.
spec fn has_repeat(entries: [Entry], repeat: Repeat, offset: Int) -> Bool {
  any entry in entries {
    entry is :block(block)
      and block.start == offset + repeat.start
      and block.unit == repeat.unit
      and block.count == repeat.count
  }
}

proof fn blocks_are_greedy(
  entries: [Entry],
  repeats: [Repeat],
  ids: [Size],
  start: Int,
  end: Int,
  limits: Limits,
) {
  require 0 <= start <= end <= ids.size
  require every repeat in repeats { has_repeat(entries, repeat, start) }
  require every rival: Repeat {
    if could_fold(ids[start..end], rival, limits) { is_settled(repeats, rival) }
  }

  claim is_greedy(entries, ids, start, end, limits)

  prove every rival: Repeat {
    if could_fold(ids, rival, limits) and start <= rival.start and choice.end_of(rival) <= end {
      any entry in entries { entry is :block(block) and prevails(repeat_of(block), rival) }
    }
  } by {
    prove is_settled(repeats, Repeat { ..rival, start: rival.start - start })
  }
}

// What may be folded in a slice may be folded in the whole list, so the check never refuses it.
proof fn may_fold_in_whole(ids: [Size], start: Int, end: Int, repeat: Repeat, limits: Limits) {
  require 0 <= start <= end <= ids.size
  require may_fold(ids[start..end], repeat.start, repeat.unit, repeat.count, limits)
  claim may_fold(ids, start + repeat.start, repeat.unit, repeat.count, limits)
}

spec fn is_tiled(entries: [Entry]) -> Bool {
  entries.is_empty() or tiles(entries, start_of(entries[0]), end_of(entries[entries.size - 1]))
}

// A limit on how deep blocks can nest in some entries, as a body is at most half of its block.
spec fn max_nesting(entries: [Entry]) -> Int {
  if entries.is_empty() { return 0 }
  max(end_of(entries[entries.size - 1]) - start_of(entries[0]), 0).bit_width()
}

proof fn body_nests_less(entries: [Entry], block: Block) {
  require is_tiled(entries), any entry in entries { entry == :block(block) }
  claim is_tiled(block.body) and max_nesting(block.body) < max_nesting(entries)

  tiles_are_in_order(entries, start_of(entries[0]), end_of(entries[entries.size - 1]))
}
