// The outline that folding gives. It holds positions in the caller's list, and no items.

part proofs/outline

import ./choice { choose_repeats, could_fold, is_settled, prevails }
import ./rendering { Writer, default_margin, is_margin }
import ./rules { Limits, Repeat, has_period, is_foldable, may_fold }

// A single item, by its position, or a counted block.
pub type Entry = item(Size) | block(Block)

// `count` repetitions of `unit` items, back to back from position `start`. `body` is the outline of
// the first repetition.
pub type Block {
  pub readonly start: Size,
  pub readonly unit: Size,
  pub readonly count: Size,
  pub readonly body: List<Entry>,
}
  claim @unit >= 1 and @count >= 2 and tiles(@body, @start, @start + @unit)
  claim @start + @unit * @count <= Size.largest()

// The outline of a list that has `size` items.
pub type Outline { pub readonly size: Size, pub readonly entries: List<Entry> }
  claim tiles(@entries, 0, @size)

Block is Equal
Outline is Equal

// The position of an entry's first item.
pub fn Entry.start(self) -> Size {
  claim result == start_of(self)

  match self {
    :item(at) => at
    :block(block) => block.start
  }
}

// The position after an entry's last item.
pub fn Entry.end(self) -> Size {
  claim result == end_of(self)

  match self {
    :item(at) => at + 1
    :block(block) => block.end()
  }
}

// The position after the last repetition.
pub fn Block.end(self) -> Size {
  claim result == end_of(:block(self))

  @start + @unit * @count
}

// Returns the outline of one repetition, counting from 0, as a viewer needs when a fold is opened.
// It's the body, with that repetition's positions.
pub fn Block.repetition(self, index: Size) -> List<Entry> {
  require index < @count
  claim is_moved(result, @body, index * @unit)
  claim tiles(result, @start + index * @unit, @start + (index + 1) * @unit)

  shifted(@body, index * @unit)
}

fn shifted(entries: [Entry], distance: Size) -> List<Entry> {
  proved require every entry in entries { end_of(entry) + distance <= Size.largest() }
  proved require is_tiled(entries)
  claim is_moved(result, entries, distance)
  decreases max_nesting(entries)

  var moved = List<Entry>()
  for entry in entries {
    match entry {
      :item(at) => moved.push(:item(at + distance))
      :block(block) => {
        proof tiles_are_in_order(block.body, block.start, block.start + block.unit)
        proof body_nests_less(entries, block)
        body = shifted(block.body, distance)
        moved.push(:block(Block { ..block, start: block.start + distance, body }))
      }
    }
  }

  moved
}

// Returns the outline of some ids, in which equal ids stand for items that may be folded together.
pub fn outline_of(ids: [Size], limits: Limits) -> Outline {
  claim result.size == ids.size and obeys_rules(result.entries, ids, limits)
  claim every block: Block {
    if has_block(result.entries, block) {
      may_fold(ids, block.start, block.unit, block.count, limits)
    }
  } by {
    each_block_obeys(result.entries, block, ids, limits)
  }

  claim is_greedy(result.entries, ids, 0, ids.size, limits)
  claim every block: Block {
    if has_block(result.entries, block) {
      is_greedy(block.body, ids, block.start, block.start + block.unit, limits)
    }
  } by {
    each_body_is_greedy(result.entries, block, ids, limits)
  }

  Outline { size: ids.size, entries: entries_of(ids, 0, ids.size, limits) }
}

// A body is at most half as long as its block, so all the searches inside blocks together take no
// longer than the first one.
fn entries_of(ids: [Size], start: Size, end: Size, limits: Limits) -> List<Entry> {
  proved require start <= end <= ids.size
  claim tiles(result, start, end) and obeys_rules(result, ids, limits)
  claim is_greedy(result, ids, start, end, limits) and has_greedy_bodies(result, ids, limits)
  claim terminates
  claim never panics except ["deep recursion"]
  decreases (end - start).bit_width()

  repeats = choose_repeats(ids[start..end], limits)
  var entries = List<Entry>(), next = start
  for done, chosen in repeats {
    invariant tiles(entries, start, next) and obeys_rules(entries, ids, limits)
    invariant has_greedy_bodies(entries, ids, limits)
    invariant next == if done == 0 { start } else { start + choice.end_of(repeats[done - 1]) }

    proof may_fold_in_whole(ids, start, end, chosen, limits)
    repeat = Repeat { ..chosen, start: start + chosen.start }
    if repeat.start < next or repeat.end() > end or not is_foldable(ids, repeat, limits) {
      panic("the search chose a repeat that can't be folded")
    }

    add_items(edit entries, next, repeat.start)

    // allow(deep-input): each level is at most half as long as the one above
    body = entries_of(ids, repeat.start, repeat.start + repeat.unit, limits)
    entries.push(:block(Block {
      start: repeat.start,
      unit: repeat.unit,
      count: repeat.count,
      body,
    }))

    next = repeat.end()
  }

  add_items(edit entries, next, end)
  proof blocks_are_greedy(entries, repeats, ids, start, end, limits)
  entries
}

fn add_items(edit entries: List<Entry>, start: Size, end: Size) {
  proved require start <= end
  claim entries.size == old entries.size + end - start
  claim every i, entry in entries {
    if i < old entries.size {
      entry == (old entries)[i]
    } else {
      entry is :item(at) and at == start + i - old entries.size
    }
  }

  for at in start..end { entries.push(:item(at)) }
}

// Writes every block out in full. For each original position, the result has the position of the
// item that the outline shows in its place, which has the same key.
pub fn Outline.expand(self) -> List<Size> {
  claim result.size == @size
  claim every at, line in result { line == line_of(@entries, at) }
  claim every ids: [Size], limits: Limits {
    if obeys_rules(@entries, ids, limits) { stands_for(result, ids) }
  }

  var shown = List<Size>()
  add_expansion(edit shown, @entries)
  shown
}

fn add_expansion(edit shown: List<Size>, entries: [Entry]) {
  spec end = if entries.is_empty() { (old shown).size } else { end_of(entries[entries.size - 1]) }
  proved require tiles(entries, shown.size, end)
  claim shown.size == end and (old shown).is_prefix_of(shown)
  claim every at in old shown.size..end { shown[at] == line_of(entries, at) }
  claim every ids: [Size], limits: Limits {
    if obeys_rules(entries, ids, limits) and stands_for(old shown, ids) { stands_for(shown, ids) }
  }

  decreases max_nesting(entries)

  for i, entry in entries {
    invariant shown.size == if i == 0 { old shown.size } else { end_of(entries[i - 1]) }

    match entry {
      :item(at) => shown.push(at)
      :block(block) => {
        add_expansion(edit shown, block.body)
        repeat_last(edit shown, block.unit, block.end())
        prove every at in block.start..shown.size {
          shown[at] == line_of(block.body, in_first_repetition(block, at))
        } by {
          same_place_in_earlier_repetition(block, at)
        }
      }
    }

    prove every at in start_of(entry)..shown.size { shown[at] == line_of(entries, at) } by {
      line_is_in_holder(entries, old shown.size, end, i, at)
    }
  }
}

// Repeats the last `unit` positions until there are `end` in all.
fn repeat_last(edit shown: List<Size>, unit: Size, end: Size) {
  proved require 1 <= unit <= shown.size <= end
  claim shown.size == end and (old shown).is_prefix_of(shown)
  claim every at in old shown.size..end { shown[at] == shown[at - unit] }
  claim every ids: [Size] {
    if has_period(ids, old shown.size - unit, end, unit) and stands_for(old shown, ids) {
      stands_for(shown, ids)
    }
  }

  for at in shown.size..end { shown.push(shown[at - unit]) }
}

// Returns, in order, every original position that's shown by the same line as `position`. For an
// item in a block, that's one in each repetition of each block around it.
pub fn Outline.positions_of(self, position: Size) -> List<Size> {
  require position < @size
  claim lists_line(result, @entries, 0, @size, line_of(@entries, position))

  positions_in(@entries, position)
}

fn positions_in(entries: [Entry], position: Size) -> List<Size> {
  proved require not entries.is_empty()
  spec start = start_of(entries[0])
  spec end = end_of(entries[entries.size - 1])
  proved require tiles(entries, start, end) and start <= position < end <= Size.largest()
  claim lists_line(result, entries, start, end, line_of(entries, position))
  decreases max_nesting(entries)

  proof tiles_are_in_order(entries, start, end)
  holder = entries.partition_point(entry => entry.end() <= position)
  proof line_stays_in_entry(entries, start, end, holder, position)
  :block(block) = entries[holder] else return [position]
  in_first = positions_in(block.body, block.start + (position - block.start) % block.unit)
  prove every at in block.start..end_of(entries[holder]) {
    line_of(entries, at) == line_of(block.body, in_first_repetition(block, at))
  }

  in_every_repetition(block, in_first)
}

// Returns the positions that have the same places as `in_first`, in each of a block's repetitions.
fn in_every_repetition(block: Block, in_first: [Size]) -> List<Size> {
  proved require is_rising(in_first, block.start, block.start + block.unit)
  claim lists_places(result, block, in_first, block.start + block.unit * block.count)

  var positions = List<Size>()
  for index in 0..block.count {
    spec earlier = positions
    for done, at in in_first {
      invariant positions.size == earlier.size + done and earlier.is_prefix_of(positions)
      invariant every i in earlier.size..positions.size {
        positions[i] == in_first[i - earlier.size] + index * block.unit
      }

      positions.push(at + index * block.unit)
    }
  }

  positions
}

pub fn count_exact_lines(entries: [Entry]) -> Int {
  claim result == spec_exact_lines(entries)

  entries.sum(entry => if entry is :block(block) { 1 + count_exact_lines(block.body) } else { 1 })
}

// Returns the outline as text, with a line for each item and each block's count. `label` gives the
// text of the item at a position. A label of several lines has each of them indented, and a line
// that begins with a bar gets a backslash, so that it isn't taken for a part of the block above it.
//
// A line gets `margin` once for each block that it's inside. That can be any text that isn't empty
// and has no line feed. A line that begins with it is escaped only where it would join a fold.
// Escapes are decided as if color codes weren't there.
pub fn Outline.render(self, label: fn(Size) -> Text, margin: Str = default_margin) -> Text {
  require is_margin(margin)

  var writer = Writer.new(margin)
  write_entries(edit writer, @entries, label)
  writer.into_text()
}

fn write_entries(edit writer: Writer, entries: [Entry], label: fn(Size) -> Text) {
  proved require is_tiled(entries)
  claim terminates
  decreases max_nesting(entries)

  for entry in entries {
    match entry {
      :item(at) => writer.add_label(label(at))
      :block(block) => {
        writer.open_block(block.count, block.count)
        proof body_nests_less(entries, block)
        write_entries(edit writer, block.body, label)
        writer.close_block()
      }
    }
  }
}

// The claims above are written in terms of these definitions.

pub spec fn start_of(entry: Entry) -> Int {
  match entry {
    :item(at) => at
    :block(block) => block.start
  }
}

pub spec fn end_of(entry: Entry) -> Int {
  match entry {
    :item(at) => at + 1
    :block(block) => block.start + block.unit * block.count
  }
}

// Whether the entries cover `start..end` in order, with no gap and no overlap.
pub spec fn tiles(entries: [Entry], start: Int, end: Int) -> Bool {
  if entries.is_empty() { return start == end }
  start_of(entries[0]) == start
    and end_of(entries[entries.size - 1]) == end
    and every i in 1..entries.size { start_of(entries[i]) == end_of(entries[i - 1]) }
}

pub spec fn holds(entry: Entry, position: Int) -> Bool {
  start_of(entry) <= position < end_of(entry)
}

// A line is named by the position of its item. This is whether the entries have it, at any depth.
pub spec fn has_line(entries: [Entry], line: Int) -> Bool {
  any entry in entries {
    match entry {
      :item(at) => at == line
      :block(block) => has_line(block.body, line)
    }
  }
}

// The line that shows a position. In a block, that's the line of the same place in its body.
pub spec fn line_of(entries: [Entry], position: Int) -> Int {
  index = entries.find_where(entry => holds(entry, position)) else return -1
  match entries[index] {
    :item(at) => at
    :block(block) => line_of(block.body, in_first_repetition(block, position))
  }
}

pub spec fn in_first_repetition(block: Block, position: Int) -> Int {
  block.start + (position - block.start) % block.unit
}

// Whether `positions` has just those in `start..end` that a line shows, once each and in order.
pub spec fn lists_line(
  positions: [Size],
  entries: [Entry],
  start: Int,
  end: Int,
  line: Int,
) -> Bool {
  is_rising(positions, start, end)
    and (every at in positions { line_of(entries, at) == line })
    and every at in start..end {
      if line_of(entries, at) == line { has_position(positions, at) }
    }
}

pub spec fn is_rising(positions: [Size], start: Int, end: Int) -> Bool {
  (every at in positions { start <= at < end })
    and every i in 1..positions.size { positions[i - 1] < positions[i] }
}

pub spec fn has_position(positions: [Size], wanted: Int) -> Bool {
  any at in positions { at == wanted }
}

// Whether `moved` is the same entries, at every depth, but `distance` positions further on.
pub spec fn is_moved(moved: [Entry], entries: [Entry], distance: Int) -> Bool {
  moved.size == entries.size and every i, entry in entries {
    match entry {
      :item(at) => moved[i] is :item(moved_at) and moved_at == at + distance
      :block(block) => moved[i] is :block(moved_block)
        and moved_block.start == block.start + distance
        and moved_block.unit == block.unit
        and moved_block.count == block.count
        and is_moved(moved_block.body, block.body, distance)
    }
  }
}

// Whether every block, at any depth, is one that may be folded.
pub spec fn obeys_rules(entries: [Entry], ids: [Size], limits: Limits) -> Bool {
  every entry in entries {
    if entry is :block(block) {
      may_fold(ids, block.start, block.unit, block.count, limits)
        and obeys_rules(block.body, ids, limits)
    }
  }
}

// Whether each repeat in `start..end` that could be folded overlaps one of the entries' own blocks,
// which ranks at least as high.
pub spec fn is_greedy(entries: [Entry], ids: [Size], start: Int, end: Int, limits: Limits) -> Bool {
  every rival: Repeat {
    if could_fold(ids, rival, limits) and start <= rival.start and choice.end_of(rival) <= end {
      any entry in entries { entry is :block(block) and prevails(repeat_of(block), rival) }
    }
  }
}

pub spec fn repeat_of(block: Block) -> Repeat {
  Repeat { start: block.start, unit: block.unit, count: block.count }
}

// Whether each position is shown by itself, or by an earlier one that has the same id.
pub spec fn stands_for(shown: [Size], ids: [Size]) -> Bool {
  every at, first in shown { first <= at and ids.get(first) == ids.get(at) }
}

// Whether a block is among the entries, at any depth.
pub spec fn has_block(entries: [Entry], wanted: Block) -> Bool {
  any entry in entries {
    entry is :block(block) and (block == wanted or has_block(block.body, wanted))
  }
}

// An item takes one line, and a block takes one for its count plus those of its body.
pub spec fn spec_exact_lines(entries: [Entry]) -> Int {
  entries.sum(entry => if entry is :block(block) { 1 + spec_exact_lines(block.body) } else { 1 })
}
