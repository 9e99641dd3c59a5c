// The outline that folding gives. It holds positions in the caller's list, and no items.

import ./choice { Limits, choose_repeats }

// A single item, by its position, or a counted block.
pub type Entry = item(Size) | block(Block)

// `count` repetitions of `unit` items, back to back from position `start`. `body` is the outline of
// the first repetition.
pub type Block {
  pub readonly start: Size,
  pub readonly unit: Size,
  pub readonly count: Size,
  pub readonly body: List<Entry>,
}

// The outline of a list that has `size` items.
pub type Outline { pub readonly size: Size, pub readonly entries: List<Entry> }

Block is Equal
Outline is Equal

// The position after the last repetition.
pub fn Block.end(self) -> Size { @start + @unit * @count }

// Returns the outline of some ids, in which equal ids stand for items that may be folded together.
pub fn outline_of(ids: [Size], limits: Limits) -> Outline {
  Outline { size: ids.size, entries: entries_of(ids, 0, ids.size, limits) }
}

// A body is at most half as long as its block, so this recursion is shallow, and all the searches
// inside blocks take no longer than the first one.
fn entries_of(ids: [Size], start: Size, end: Size, limits: Limits) -> List<Entry> {
  var entries = List<Entry>(), next = start
  for repeat in choose_repeats(ids[start..end], limits) {
    first = start + repeat.start
    for at in next..first { entries.push(:item(at)) }
    body = entries_of(ids, first, first + repeat.unit, limits)
    entries.push(:block(Block { start: first, unit: repeat.unit, count: repeat.count, body }))
    next = start + repeat.end()
  }

  for at in next..end { entries.push(:item(at)) }
  entries
}

// Writes every block out in full. For each original position, the result has the position of the
// item that the outline shows in its place, which has the same key.
pub fn Outline.expand(self) -> List<Size> {
  var shown = List<Size>()
  add_expansion(edit shown, @entries)
  shown
}

fn add_expansion(edit shown: List<Size>, entries: [Entry]) {
  for entry in entries {
    match entry {
      :item(at) => shown.push(at)
      :block(block) => {
        add_expansion(edit shown, block.body)
        for at in block.start + block.unit..block.end() { shown.push(shown[at - block.unit]) }
      }
    }
  }
}
