// The package's rules, in terms of a caller's items and keys. Users can't import this file.

import ./outline { has_block, has_line, line_of, line_shows_itself, position_has_a_line, tiles }
import ./refold { Block, Limit, Outline, fold }

// `fold` is generic, so it's proved for an item that can have any key and any importance.
pub data Item { key: Text, is_important: Bool }

pub fn fold_items(items: [Item], max_block: Limit, min_count: Limit) -> Outline {
  // Every item belongs to exactly one entry, in order.
  claim result.size == items.size and tiles(result.entries, 0, items.size)

  // Expanding the outline gives back the keys.
  claim if result.expand() returns expanded {
    expanded.size == items.size
      and every at, shown in expanded { shown <= at and items[shown].key == items[at].key }
  }

  // No important item is in a block.
  claim every block: Block {
    if has_block(result.entries, block) {
      every at in block.start..block.start + block.unit * block.count { not items[at].is_important }
    }
  }

  // A block is within the limits, and its count and one repetition take fewer lines than its items.
  claim every block: Block {
    if has_block(result.entries, block) {
      block.unit <= max_block
        and block.count >= min_count
        and 1 + block.unit < block.unit * block.count
    }
  }

  // A block's keys repeat, and its unit isn't a repetition of a shorter one.
  claim every block: Block {
    if has_block(result.entries, block) {
      keys_repeat(items, block.start, block.unit * block.count, block.unit)
        and every shorter in 1..block.unit {
          block.unit % shorter != 0 or not keys_repeat(items, block.start, block.unit, shorter)
        }
    }
  }

  fold(items, item => item.key, max_block, min_count, item => item.is_important)
}

// This holds of any outline, however it was made.
pub fn expand_outline(outline: Outline) -> List<Size> {
  // Expanding an outline gives only its own lines, and gives each one in its own place.
  claim every line in result { has_line(outline.entries, line) }
  claim every line: Size {
    if has_line(outline.entries, line) { result.get(line) == line }
  } by {
    line_shows_itself(outline.entries, 0, outline.size, line)
  }

  prove every at in 0..outline.size { has_line(outline.entries, line_of(outline.entries, at)) } by {
    position_has_a_line(outline.entries, 0, outline.size, at)
  }

  outline.expand()
}

pub fn positions_on_line(outline: Outline, position: Size) -> List<Size> {
  require position < outline.size

  // The positions on a line are just those that expand to it, once each and in order.
  claim every i in 1..result.size { result[i - 1] < result[i] }
  claim if outline.expand() returns expanded {
    every at: Size {
      result.has(at) == (at < outline.size and expanded[at] == expanded[position])
    }
  }

  outline.positions_of(position)
}

pub data HasNoKey {}

// The key of an important item is never asked for, so a `key` that fails on one does no harm.
pub fn fold_with_partial_key(items: [Item], max_block: Limit, min_count: Limit) -> Outline
    fails HasNoKey {
  claim never fails

  fold(items, ordinary_key, max_block, min_count, item => item.is_important)
}

fn ordinary_key(item: Item) -> Text {
  if item.is_important { fail HasNoKey {} }
  item.key
}

// Whether the `size` items from `start` have the same `unit` keys over and over.
spec fn keys_repeat(items: [Item], start: Size, size: Int, unit: Int) -> Bool {
  unit >= 1
    and start + size <= items.size
    and every at in start + unit..start + size { items[at].key == items[at - unit].key }
}
