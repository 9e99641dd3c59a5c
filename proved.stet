// The package's rules, in terms of a caller's items and keys. Users can't import this file.
// README.md names the claim behind each of its promises. Those that are here come in this order:
// 1. Exact folding.
// 2. Any exact outline.
// 3. Loose folding.
// 4. Any loose outline.
// 5. Views.
// 6. Rendering.

part proofs/proved

import ./loose_outline { spec_loose_lines }
import ./loose_rules { obeys_rules, same_lines }
import ./outline { has_block, has_line, line_of, tiles }
import ./refold {
  Block, BlockView, Entry, EntryView, Limit, LooseBlock, LooseEntry, LooseOutline, Outline, fold,
  fold_loosely,
}
import ./rules { Limits, Repeat }

// `fold` is generic, so it's proved for an item that can have any key and any importance.
pub data Item { key: Text, is_important: Bool }

// 1. Exact folding.

pub fn fold_items(items: [Item], max_block: Limit, min_count: Limit) -> Outline {
  // It always returns, unless the stack runs out. Each level of recursion halves the items, as
  // its `decreases` proves.
  claim terminates
  claim never panics except ["deep recursion"]

  // Every item belongs to exactly one entry, in order.
  claim result.size == items.size and tiles(result.entries, 0, items.size)

  // Expanding the outline gives back the keys.
  claim if result.expand() returns expanded {
    expanded.size == items.size
      and every at, shown in expanded { shown <= at and items[shown].key == items[at].key }
  }

  // No important item is in a block.
  claim every block: Block {
    if has_block(result.entries, block) {
      every at in block.start..block.start + block.unit * block.count { not items[at].is_important }
    }
  }

  // A block is within the limits, and its count and one repetition take fewer lines than its items.
  claim every block: Block {
    if has_block(result.entries, block) {
      block.unit <= max_block
        and block.count >= min_count
        and 1 + block.unit < block.unit * block.count
    }
  }

  // A block's keys repeat, and its unit isn't a repetition of a shorter one.
  claim every block: Block {
    if has_block(result.entries, block) {
      keys_repeat(items, block.start, block.unit * block.count, block.unit)
        and every shorter in 1..block.unit {
          block.unit % shorter != 0 or not keys_repeat(items, block.start, block.unit, shorter)
        }
    }
  }

  // The repeats that save the most lines are folded first, and none is left over: in the whole
  // list, and inside each block at any depth.
  claim folds_best_first(result.entries, items, 0, items.size, Limits { max_block, min_count })
  claim every block: Block {
    if has_block(result.entries, block) {
      folds_best_first(block.body, items, block.start, block.start + block.unit, Limits {
        max_block,
        min_count,
      })
    }
  }

  fold(items, item => item.key, max_block, min_count, item => item.is_important)
}

pub data HasNoKey {}

// The key of an important item is never asked for, so a `key` that fails on one does no harm.
pub fn fold_with_partial_key(items: [Item], max_block: Limit, min_count: Limit) -> Outline
    fails HasNoKey {
  claim never fails

  fold(items, ordinary_key, max_block, min_count, item => item.is_important)
}

fn ordinary_key(item: Item) -> Text {
  if item.is_important { fail HasNoKey {} }
  item.key
}

// Whether the `size` items from `start` have the same `unit` keys over and over.
spec fn keys_repeat(items: [Item], start: Size, size: Int, unit: Int) -> Bool {
  unit >= 1
    and start + size <= items.size
    and every at in start + unit..start + size { items[at].key == items[at - unit].key }
}

// Whether each repeat in `start..end` that could be folded shares an item with one of these
// entries that's a block and saves more lines, or saves as many and starts no later. A repeat that
// was folded is its own such block.
spec fn folds_best_first(
  entries: [Entry],
  items: [Item],
  start: Int,
  end: Int,
  limits: Limits,
) -> Bool {
  every repeat: Repeat {
    if start <= repeat.start
        and repeat.start + repeat.unit * repeat.count <= end
        and could_be_folded(items, repeat, limits) {
      any entry in entries { entry is :block(block) and displaces(block, repeat) }
    }
  }
}

spec fn could_be_folded(items: [Item], repeat: Repeat, limits: Limits) -> Bool {
  size = repeat.unit * repeat.count
  keys_repeat(items, repeat.start, size, repeat.unit)
    and (every at in repeat.start..repeat.start + size { not items[at].is_important })
    and repeat.unit <= limits.max_block
    and repeat.count >= limits.min_count
    and lines_saved(repeat.unit, repeat.count) >= 1
}

spec fn displaces(block: Block, repeat: Repeat) -> Bool {
  lead = lines_saved(block.unit, block.count) - lines_saved(repeat.unit, repeat.count)
  block.start < repeat.start + repeat.unit * repeat.count
    and repeat.start < block.start + block.unit * block.count
    and (lead > 0 or (lead == 0 and block.start <= repeat.start))
}

spec fn lines_saved(unit: Int, count: Int) -> Int { unit * count - (1 + unit) }

// 2. Any exact outline, however it was made.

pub fn expand_outline(folded: Outline) -> List<Size> {
  claim terminates
  claim never panics except ["deep recursion"]

  // Expanding an outline gives only its own lines, and gives each one in its own place.
  claim every line in result { has_line(folded.entries, line) }
  claim every line: Size {
    if has_line(folded.entries, line) { result.get(line) == line }
  } by {
    outline.line_shows_itself(folded.entries, 0, folded.size, line)
  }

  prove every at in 0..folded.size { has_line(folded.entries, line_of(folded.entries, at)) } by {
    outline.position_has_a_line(folded.entries, 0, folded.size, at)
  }

  folded.expand()
}

pub fn positions_on_line(folded: Outline, position: Size) -> List<Size> {
  require position < folded.size
  claim terminates
  claim never panics except ["deep recursion"]

  // The positions on a line are just those that expand to it, once each and in order.
  claim every i in 1..result.size { result[i - 1] < result[i] }
  claim if folded.expand() returns expanded {
    every at: Size {
      result.has(at) == (at < folded.size and expanded[at] == expanded[position])
    }
  }

  folded.positions_of(position)
}

// Does what a viewer would to get to an item: it opens the repetition that has it, and so on down.
pub fn open_down_to(folded: Outline, position: Size) -> Entry {
  require position < folded.size

  // That reaches every item.
  claim result is :item(at) and at == position
  claim terminates
  claim never panics except ["deep recursion"]

  var entries = folded.entries
  spec var start = 0
  spec var end = folded.size
  loop {
    invariant tiles(entries, start, end) and start <= position < end
    decreases end - start

    proof outline.tiles_hold(entries, start, end, position)
    proof outline.tiles_are_in_order(entries, start, end)
    holder = entries.find_where(entry => entry.start() <= position < entry.end())
      else panic("no entry has the position")
    :block(block) = entries[holder] else return entries[holder]
    index = (position - block.start) / block.unit
    spec start = block.start + index * block.unit
    spec end = block.start + (index + 1) * block.unit
    entries = block.repetition(index)
  }
}

// 3. Loose folding.

// These hold because `fold_loosely` checks its answer, and would panic at a wrong one. Its own
// claim, that it never has more lines than `fold`, is proved for these items too.
pub fn fold_items_loosely(items: [Item], max_block: Limit, min_count: Limit) -> LooseOutline {
  // Expanding the outline gives back the keys.
  claim if result.expand() returns expanded {
    expanded.size == items.size
      and every at, shown in expanded { items[shown].key == items[at].key }
  }

  // No important item is in a block.
  claim every entry in result.entries {
    if entry is :block(_) {
      every at in loose_outline.start_of(entry)..loose_outline.end_of(entry) {
        not items[at].is_important
      }
    }
  }

  // Each block, at any depth, has enough rounds, takes fewer lines than the items that it stands
  // for, and isn't a repetition of fewer lines.
  claim are_worth_having(result.entries, items, min_count)

  folded = fold_loosely(items, item => item.key, max_block, min_count, item => item.is_important)
  prove every ids: [Size] {
    if are_ids_of(ids, items) and obeys_rules(folded.entries, ids, min_count) {
      are_worth_having(folded.entries, items, min_count)
    }
  } by {
    rules_hold_of_keys(folded.entries, ids, items, min_count)
  }

  prove every index, entry in folded.entries {
    every at in loose_outline.start_of(entry)..loose_outline.end_of(entry) {
      every line: Size {
        if entry is :block(_) and folded.shows(line, at) {
          at < items.size and not items[at].is_important
        }
      }
    }
  } by {
    folded.shares_line(index, line, at)
    folded.shows_inside(line, at)
  }

  proof folded.shows_all()
  folded
}

spec fn are_worth_having(entries: [LooseEntry], items: [Item], min_count: Int) -> Bool {
  every entry in entries {
    if entry is :block(block) {
      block.round_count() >= max(min_count, 2)
        and 1 + spec_loose_lines(block.body) < block.runs.sum(run => run.end - run.start)
        and (every unit in 1..block.body.size {
          block.body.size % unit != 0
            or not read_alike(block.body[..block.body.size - unit], block.body[unit..], items)
        })
        and are_worth_having(block.body, items, min_count)
    }
  }
}

// Whether two lists of lines have the same keys, counts and ranges, and no important item.
spec fn read_alike(these: [LooseEntry], those: [LooseEntry], items: [Item]) -> Bool {
  these.size == those.size and every i, entry in these {
    match entry {
      :item(at) => those[i] is :item(other) and are_alike(items, at, other)
      :block(block) => those[i] is :block(other)
        and block.low == other.low
        and block.high == other.high
        and read_alike(block.body, other.body, items)
    }
  }
}

spec fn are_alike(items: [Item], a: Size, b: Size) -> Bool {
  max(a, b) < items.size
    and items[a].key == items[b].key
    and not items[a].is_important
    and not items[b].is_important
}

// 4. Any loose outline, however it was made.

pub fn expand_loose_outline(folded: LooseOutline) -> List<Size> {
  claim terminates
  claim never panics except ["deep recursion"]

  // Each item belongs to just one line, which is the one that expanding gives.
  claim result.size == folded.size
  claim every at in 0..folded.size {
    every line: Size { folded.shows(line, at) == (line == result[at]) }
  } by {
    folded.shows_once(line, result[at], at)
  }

  folded.expand()
}

pub fn positions_on_loose_line(folded: LooseOutline, position: Size) -> List<Size> {
  require position < folded.size
  claim terminates
  claim never panics except ["deep recursion"]

  // The positions on a line are just those that expand to it, once each and in order.
  claim every i in 1..result.size { result[i - 1] < result[i] }
  claim if folded.expand() returns expanded {
    every at: Size {
      result.has(at) == (at < folded.size and expanded[at] == expanded[position])
    }
  }

  positions = folded.positions_of(position)
  prove every at: Size {
    if folded.shows(positions[0], at) { at < folded.size }
  } by {
    folded.shows_inside(positions[0], at)
  }

  prove every at: Size {
    every line: Size {
      if folded.shows(positions[0], at) and folded.shows(line, at) { line == positions[0] }
    }
  } by {
    folded.shows_once(line, positions[0], at)
  }

  positions
}

// Does what a viewer would to get to an item: it opens the round that has it, and so on down.
pub fn open_loose_down_to(folded: LooseOutline, position: Size) -> LooseEntry {
  require position < folded.size

  // That reaches every item.
  claim result is :item(at) and at == position
  claim terminates
  claim never panics except ["deep recursion"]

  proof folded.is_tiled()
  var entries = folded.entries
  spec var start = 0
  spec var end = folded.size
  loop {
    invariant loose_outline.tiles(entries, start, end) and start <= position < end
    decreases spec_loose_lines(entries)

    proof loose_outline.tiles_hold(entries, start, end, position)
    holder = entries.find_where(entry => entry.start() <= position < entry.end())
      else panic("no entry has the position")
    :block(block) = entries[holder] else return entries[holder]
    index = round_with(block, position)
    spec start = block.round_start(index)
    spec end = block.round_end(index)
    proof loose_outline.body_has_fewer_lines(entries, holder)
    opened = block.round(index)
    proof loose_outline.narrowing_keeps_lines(opened, block, index, index + 1)
    entries = opened
  }
}

fn round_with(block: LooseBlock, position: Size) -> Size {
  proved require block.runs[0].start <= position < block.runs[0].end
  claim result < block.round_count()
  claim block.round_start(result) <= position < block.round_end(result)

  proof block.rounds_cover(position)
  for index in 0..block.round_count() {
    opened = block.round(index)
    if opened[0].start() <= position < opened[opened.size - 1].end() { return index }
  }

  panic("no round has the position")
}

// 5. Views.

// A view opens to views of what its block opens to. views.stet claims that an outline starts with
// views of its entries, and that a view gives each of its entry's facts.
pub fn open_view(viewed: BlockView, block: LooseBlock, index: Size) -> List<EntryView> {
  require index < viewed.round_count()
  claim if viewed.is_view_of(block) and block.round(index) returns opened {
    loose_outline.are_views_of(result, opened)
  }

  viewed.round(index)
}

pub fn read_views(folded: LooseOutline, viewed: BlockView, index: Size) {
  claim terminates
  claim never panics

  _ = (folded.views(), viewed.runs(), viewed.low(), viewed.high(), viewed.body())
  if index < viewed.round_count() { _ = viewed.round(index) }
}

// 6. Rendering.

// Neither kind of outline panics as it's rendered, with no margin or with one that's allowed. A
// caller's own proof that it doesn't panic may rest on this.
pub fn render_both(exact: Outline, loose: LooseOutline, label: Str, margin: Str) {
  require not margin.is_empty() and not margin.has('\n')
  claim never panics except ["deep recursion"]

  _ = exact.render(_ => label)
  _ = loose.render(_ => label)
  _ = exact.render(_ => label, margin)
  _ = loose.render(_ => label, margin)
}
