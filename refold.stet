// Folds back-to-back repetitions in a list into nested, counted blocks, so that a runaway trace
// becomes a short outline.

pub module

import ./loose
import ./loose_outline
import ./loose_parts
import ./outline
import ./rules { Limits }

pub type Outline = outline.Outline
pub type Entry = outline.Entry
pub type Block = outline.Block

pub type LooseOutline = loose_outline.LooseOutline
pub type LooseEntry = loose_outline.LooseEntry
pub type LooseBlock = loose_outline.LooseBlock
pub type LoopRun = loose_outline.LoopRun
pub type EntryView = loose_outline.EntryView
pub type BlockView = loose_outline.BlockView

// Any Int from 0 up.
pub type Limit = rules.Limit

// Returns the outline of `items`. Two items are the same if their keys are equal.
//
// A block has at most `max_block` items and at least `min_count` repetitions, and takes fewer lines
// than they would. The repeats that save the most lines are folded first, and then each block is
// searched for more. It takes O(n log n) time, even if `max_block` is `items.size`.
//
// An item for which `is_important` returns true is never in a block, so it splits any repeat that
// it's part of. Its key isn't asked for.
pub fn fold<T, K: Key + Copy, E>(
  items: [T],
  key: fn(T) -> K fails E,
  max_block: Limit,
  min_count: Limit = 2,
  is_important: fn(T) -> Bool = is_never_important,
) -> Outline fails E {
  outline.outline_of(ids_of(items, key, is_important), Limits { max_block, min_count })
}

// Like `fold`, but a loop's rounds match even if the loops inside them ran different numbers of
// times. The shortest rounds are folded first, and `max_block` limits the items that a round shows,
// counting each inner block's contents once. No part of the outline has more lines than `fold`'s.
pub fn fold_loosely<T, K: Key + Copy, E>(
  items: [T],
  key: fn(T) -> K fails E,
  max_block: Limit,
  min_count: Limit = 2,
  is_important: fn(T) -> Bool = is_never_important,
) -> LooseOutline fails E {
  claim if succeeds and fold(items, key, max_block, min_count, is_important) returns exact {
    loose_outline.spec_loose_lines(result.entries) <= outline.spec_exact_lines(exact.entries)
      and loose_parts.is_nowhere_longer(result.entries, exact.entries)
  } by {
    if succeeds and fold(items, key, max_block, min_count, is_important) returns exact {
      loose_parts.whole_is_no_longer(result, exact)
    }
  }

  loose.loose_outline_of(ids_of(items, key, is_important), Limits { max_block, min_count })
}

// The default for `is_important`.
pub fn is_never_important<T>(_item: T) -> Bool { false }

// Numbers each item by the position of the first one with its key, so that the search only has to
// compare integers. An important item shares its number with no other, so it can't repeat.
fn ids_of<T, K: Key + Copy, E>(
  items: [T],
  key: fn(T) -> K fails E,
  is_important: fn(T) -> Bool,
) -> List<Size> fails E {
  claim if succeeds { result.size == items.size }
  claim if succeeds {
    every a in 0..items.size {
      every b in 0..a {
        (result[a] == result[b])
          == (not is_important(items[a])
            and not is_important(items[b])
            and key(items[a]) == key(items[b]))
      }
    }
  }

  var first_with = Map<K, Size>(), ids = List<Size>()
  for at, item in items {
    invariant ids.size == at
    invariant every known, first in first_with {
      first < at and not is_important(items[first]) and key(items[first]) == known
    }

    invariant every i, id in ids {
      if is_important(items[i]) { id == i } else { first_with.get(key(items[i])) == id }
    }

    ids.push(if is_important(item) { at } else { first_with.get_or_insert(key(item), at) })
  }

  ids
}
