// Folds a million items loosely, with no limit on a block's size: loops whose counts vary, and then
// the shapes that are hard for exact folding. work.sh counts the work on the loops.

import random
import refold { EntryView, LooseOutline }
import ./large { check_outline }

pub type Shape = waits | nested_waits | interrupted | branching

// These take more than n log n.
pub type SlowShape = overlapping | many_lengths | deep | restarts | two_halves

fn items_of(shape: Shape, size: Size) -> List<Int> {
  var items = List<Int>(), rng = random.new(1), round = 0
  while items.size < size {
    match shape {
      :waits => items.append(waiting(3 + rng.below(6)))
      :nested_waits => {
        items.push(3)
        for _ in 0..=rng.below(4) { items.append(waiting(1 + rng.below(8))) }
      }

      // The last two leave many lines, so every length up to half of those has to be tried.
      :interrupted => {
        items.append(waiting(3 + rng.below(6)))
        if rng.below(4) == 0 { items.push(3 + round) }
      }
      :branching => items.append(waiting(3 + rng.below(6)) + [3 + rng.below(4)])
    }

    round += 1
  }

  items.truncate(size)
  items
}

fn waiting(count: Int) -> List<Int> { [0] + List.filled(count, 1) + [2] }

// Ten keys, of which three in the given half are repeated. Which three follows a sequence in which
// nothing is ever repeated back to back, so these rounds have the same keys but never join.
fn overlapping(round: Int, half: Int) -> List<Int> {
  keys = List.filled_by(10, key => key)
  from = 5 * half + 1 + Int(u64(round + 1).count_ones()) % 2 - Int(u64(round).count_ones()) % 2
  keys[..from + 3] + keys[from..]
}

pub fn slow_items_of(shape: SlowShape, size: Size) -> List<Int> {
  var items = List<Int>(), rng = random.new(1), round = 0
  while items.size < size {
    match shape {
      // These nearly repeat at every scale, which takes n log² n.
      :overlapping => items.append(overlapping(round, 0))

      // Each length folds something, and moves all that's after it.
      :many_lengths => items.append(List.filled_by(round, at => items.size + at).repeat(2))

      // `a a a b a b c a b c d` and so on, where each loop holds the one before.
      :deep => items.append(List.filled_by(max(round, 1), at => at))

      // At a million items, each attempt takes from 1 to 1,000 steps.
      :restarts => items.append(List.filled_by(1 + rng.below(size.isqrt()), at => at))

      // The worst case. Any round in one half could join any in the other, but for the ten items
      // between them. So a tenth of all lengths have a long stretch that nearly matches.
      :two_halves => {
        if round == size / 26 { items.append(List.filled_by(10, at => 10 + at)) }
        items.append(overlapping(round, if round < size / 26 { 0 } else { 1 }))
      }
    }

    round += 1
  }

  items.truncate(size)
  items
}

// What work.sh measures.
pub fn fold_shape(shape: Shape, size: Size) -> Size {
  refold.fold_loosely(items_of(shape, size), item => item, max_block: size).size
}

// What opening.sh measures.
pub fn fold_and_open(items: [Int], should_open: Bool) -> Size {
  outline = refold.fold_loosely(items, item => item, max_block: items.size)
  if should_open { open_all(outline.views(), 0) } else { outline.size }
}

// Opens every round, depth first, and returns the position after the last item. It panics unless
// the items come in order from `start`.
fn open_all(entries: [EntryView], start: Size) -> Size {
  var next = start
  for entry in entries {
    if entry.start() != next { panic("an entry opens out of order") }
    if entry is :block(block) {
      // allow(may-not-terminate): a round has fewer lines than its block
      for index in 0..block.round_count() { next = open_all(block.round(index), next) }
    } else {
      next += 1
    }
  }

  next
}

pub fn check(name: Str, items: [Int]) {
  began = Clock.monotonic()
  outline = refold.fold_loosely(items, item => item, max_block: items.size)
  elapsed = Clock.monotonic() - began
  if last_item(outline) != items.size - 1 { panic("{name} opens wrongly") }
  if open_all(outline.views(), 0) != items.size { panic("{name} doesn't open to every item") }
  check_outline(name, items, elapsed, outline.expand(), outline.positions_of(0), margin => {
    outline.render(at => "{items[at]}", margin)
  })
}

// Opens the last round of the last block, all the way down.
fn last_item(outline: LooseOutline) -> Size {
  var entries = outline.entries
  while entries[entries.size - 1] is :block(block) {
    entries = block.round(block.round_count() - 1)
  }

  entries[entries.size - 1].start()
}

fn main() {
  for shape in Shape.all { check(shape.name, items_of(shape, 1_000_000)) }
  for shape in SlowShape.all {
    // slow/worst_case.stet has that one at full size.
    size = if shape is :two_halves { 250_000 } else { 1_000_000 }
    check(shape.name, slow_items_of(shape, size))
  }

  for shape in large.Shape.all { check(shape.name, large.items_of(shape, 1_000_000)) }
}
