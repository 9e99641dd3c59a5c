// Folds back-to-back repetitions in a list into nested, counted blocks, so that a runaway trace
// becomes a short outline.

pub module

import ./choice { Limits }
import ./outline

pub type Outline = outline.Outline
pub type Entry = outline.Entry
pub type Block = outline.Block

pub type Limit = Int where it >= 0

// Returns the outline of `items`. Two items are the same if their keys are equal.
//
// A block has at most `max_block` items and at least `min_count` repetitions, and takes fewer lines
// than they would. The repeats that save the most lines are folded first, and then each block is
// searched for more. It takes O(n log n) time, even if `max_block` is `items.size`.
pub fn fold<T, K: Key + Copy, E>(
  items: [T],
  key: fn(T) -> K fails E,
  max_block: Limit,
  min_count: Limit = 2,
) -> Outline fails E {
  outline.outline_of(ids_of(items, key), Limits { max_block, min_count })
}

// Numbers each item by the position of the first one with its key, so that the search only has to
// compare integers.
fn ids_of<T, K: Key + Copy, E>(items: [T], key: fn(T) -> K fails E) -> List<Size> fails E {
  var first_with = Map<K, Size>(), ids = List<Size>()
  for at, item in items { ids.push(first_with.get_or_insert(key(item), at)) }
  ids
}
